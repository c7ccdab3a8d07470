import interpolated { Comment, Pair, Parser, Syntax, Unclosed }
import ./helpers { parts_of, span, usual_style }

fn with_comments(comments: List<Comment>) -> Parser {
  Parser.new(Syntax { styles: [usual_style()], comments })
}

fn parser() -> Parser {
  with_comments([
    :line("//"),
    :block(Pair { open: "/*", close: "*/" }),
    :nesting_block(Pair { open: "(*", close: "*)" }),
  ])
}

test "a brace or quote in a comment doesn't count" {
  expression = each(`a /* }" */`, `/* /* */ a`, `/*/ } */`, `(* (* } *) " *) a`, "a // }\"\r\n")
  expect parts_of(parser(), `"${` + expression + `}"`) == ["hole({expression})"]
}

test "a comment's marker is plain text in a string" {
  expect parts_of(parser(), `"// ${"/*"} (*"`) == ["// ", `hole("/*")`, " (*"]
}

test "a block comment that never ends is reported" {
  expect parser().parse(`"${(* (* *) }"`, 0) fails :unclosed(Unclosed {
    opener: span(3, 5),
    expected: "*)",
    stopped_at: 14,
    hole: span(1, 3),
  })
}

test "a line comment that hides the hole's end leaves the hole unclosed" {
  expect parser().parse(`"${a // }"`, 0) fails :unclosed(Unclosed {
    opener: span(1, 3),
    expected: "}",
    stopped_at: 10,
    hole: span(1, 3),
  })
}

test "a comment's marker can't have a second meaning" {
  expect with_comments([:line(`"`)]) fails :ambiguous_marker(`"`)
  expect with_comments([:nesting_block(Pair { open: "#", close: "#" })]) fails :ambiguous_marker(
    "#"
  )
}
