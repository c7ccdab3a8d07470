import interpolated { Lines, Parser, Style }
import ./helpers { origins, parser_of, parts_of, span, style_with_hole }

fn parser(lines: Lines = :margin) -> Parser {
  parser_of([Style { ..style_with_hole("$(", ")"), open: "<<", close: ">>", lines }])
}

fn parts(source: Str) -> List<Text> { parts_of(parser(), source) }

test parts {
  "<<\n  a\n    b \n  >>"       => ["a\n  b "]
  "<< \t\r\n\ta\r\n\tb\r\n\t>>" => ["a\nb"]
  "<<\n  a\n>>"                 => ["  a"]
  "<<\n\n  a\n\n  >>"           => ["\na\n"]
  "<<\n  >>"                    => []
  "<<\n\n  >>"                  => []
  "<<  >>"                      => ["  "]
  "<< a\n  b\n  >>"             => [" a\nb"]
}

test "the closing quote sets a margin only if it's alone on its line" {
  expect parser().parse("<<\n  a\n  >>", 0).margin == span(7, 9)
  expect parser().parse("<<\n  a\n>>", 0).margin == span(7, 7)
  expect parser().parse(each("<<>>", "<< >>", "<<\n  a >>", "<<\n $(\n) >>"), 0).margin is none
  expect parts("<<\n  a\n  b>>") == ["  a\n  b"]
}

test "an escaped tab or space survives a margin of the same" {
  expect parts("<<\n\t\\ta\n\t\\t\n\t>>") == ["\ta\n\t"]
  expect parts("<<\n \\x20a\n >>") == [" a"]
}

test "an escaped tab isn't part of a margin" {
  expect parts("<<\n\\ta\n\t>>") == ["missing_margin()", "\ta"]
  expect parts("<<\n\ta\n\\t>>") == ["\ta\n\t"]
}

test "an escaped line break doesn't start a line" {
  expect parts("<<\\n  a\\n  b\\n\n  >>") == ["\n  a\n  b\n"]
}

test "a joined line loses its margin too" {
  expect parts("<<\\\n  a \\\n   b\\\r\n  >>") == ["a  b"]
}

test "a blank line needs no margin, but keeps what goes beyond one" {
  expect parts("<<\n\n \n\t\t\t\n  \n   \n  >>") == ["\n\n\n\n "]
}

test "every line that lacks the margin is reported" {
  source = "<<\n a\n\t\tb\n$(c)\n  \\q\n\\\n  >>"
  expect parts(source) == [
    "missing_margin( )",
    "a\n",
    "missing_margin(\t\t)",
    "b\n",
    "missing_margin()",
    "hole(c)",
    "\n",
    `unknown_escape(\q)`,
    "\n",
    "missing_margin()",
  ]
}

test "the lines inside a hole are left alone, and a nested literal has its own margin" {
  source = "<<\n  $(<<\n b\n >>\n)  a\n  >>"
  expect parts(source) == ["hole(<<\n b\n >>\n)", "  a"]
  expect parser().parse(source, 7).plain_text() == "b"
}

test "characters map to their source across a margin" {
  source = "<<\n  a\r\n   \\té\n  >>"
  expect origins(parser(), source) == ["a", "\r\n", " ", `\t`, "é"]

  [:text(piece)] = parser().parse(source, 0).parts else panic("it's all text")
  expect piece.source_of(2) == span(10, 11)
}

test "a verbatim style has no margin" {
  source = "<<\n  a\n  >>"
  expect parts_of(parser(:verbatim), source) == ["\n  a\n  "]
  expect parser(:verbatim).parse(source, 0).margin is none
}
