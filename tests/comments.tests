import interpolated { Comment, Pair, Parser, Syntax, Unclosed }
import ./helpers { parts_of, span, usual_style }

fn parser() -> Parser {
  comments: List<Comment> = [
    :line("//"),
    :block(Pair { open: "/*", close: "*/" }),
    :nesting_block(Pair { open: "(*", close: "*)" }),
  ]

  Parser.new(Syntax { styles: [usual_style()], comments })
}

test "a brace or quote in a comment doesn't count" {
  expression = each(`a /* }" */`, `/* /* */ a`, `/*/ } */`, `(* (* } *) " *) a`, "a // }\"\r\n")
  expect parts_of(parser(), `"${` + expression + `}"`) == ["hole({expression})"]
}

test "a comment's marker is plain text in a string" {
  expect parts_of(parser(), `"// ${"/*"} (*"`) == ["// ", `hole("/*")`, " (*"]
}

test "a block comment that never ends is reported" {
  expect parser().parse(`"${(* (* *) }"`, 0) fails :unclosed(Unclosed {
    opener: span(3, 5),
    expected: "*)",
    stopped_at: 14,
    hole: span(1, 3),
  })
}

test "a line comment that hides the hole's end leaves the hole unclosed" {
  expect parser().parse(`"${a // }"`, 0) fails :unclosed(Unclosed {
    opener: span(1, 3),
    expected: "}",
    stopped_at: 10,
    hole: span(1, 3),
  })
}
