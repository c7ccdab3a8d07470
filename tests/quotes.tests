import interpolated { Parser, Style, Unclosed }
import ./helpers { origins, outline, parser_of, parts_of, span }

fn parser() -> Parser {
  parser_of([
    Style { open: `"`, close: `"` },
    Style { open: `"""`, close: `"""`, lines: :verbatim },
    Style { open: `r#"`, close: `"#` },
    Style { open: "«", close: "»" },
  ])
}

test "a literal is read from the middle of a source" {
  source = `é = "tea" + "milk"`
  literal = parser().parse(source, 5)
  expect literal.span == span(5, 10) and literal.style == 0
  expect outline(literal, source) == ["tea"]
}

test "an empty literal has no parts" {
  expect parts_of(parser(), each(`""`, `""""""`, "«»")).is_empty()
}

test "the longest opening quote wins" {
  expect parser().parse(`"""a"b"""`, 0).style == 1
  expect parts_of(parser(), `"""a"b""c"""`) == [`a"b""c`]
}

test "a raw string keeps backslashes, and quotes that don't close it" {
  expect parts_of(parser(), `r#"\n "{x}" \"#`) == [`\n "{x}" \`]
}

test "a character that shares its first byte with a quote is plain text" {
  expect origins(parser(), "«©«£»") == ["©", "«", "£"]
}

test "LF and CR LF both decode to LF, and a lone CR is kept" {
  source = "\"\"\"a\r\n b\nc\r\"\"\""
  expect parts_of(parser(), source) == ["a\n b\nc\r"]
  expect origins(parser(), source) == ["a", "\r\n", " ", "b", "\n", "c", "\r"]
}

test "a single-line literal is cut off by the end of its line or of the source" {
  source = each("\"ab", "\"ab\n\"", "\"ab\r\n\"")
  unclosed = Unclosed { opener: span(0, 1), expected: `"`, stopped_at: 3, hole: none }
  expect parser().parse(source, 0) fails :unclosed(unclosed)
}

test "an offset that isn't at an opening quote is refused" {
  source = "x«»"
  at = each(Int.min_value(), -1, 0, 2, 3, 5, 6, Int.max_value())
  expect parser().opens_at(source, 1) and not parser().opens_at(source, at)
  expect parser().parse(source, at) fails :no_opening_quote(at)
}

test "a syntax with no styles is accepted, and opens nothing" {
  empty = parser_of([])
  expect not empty.opens_at(`"a"`, 0)
  expect empty.parse(`"a"`, 0) fails :no_opening_quote(0)
  expect empty.parse_forgiving(`"a"`, 0) fails :no_opening_quote(0)
}
