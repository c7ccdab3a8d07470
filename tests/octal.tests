import interpolated { Escape, Parser, common_escapes }
import ./helpers { located_parts, with_escapes }

fn parts(source: Str) -> List<Text> { located_parts(with_escapes(common_escapes()), source) }

test "a zero and an octal digit are an unknown escape, and what follows is read as usual" {
  expect parts(`"\033[0m"`) == ["unknown_escape 1..4", "3[0m"]
  expect parts(`"\07"`) == ["unknown_escape 1..4"]
  expect parts(`"\00\q\01${x}"`)
    == ["unknown_escape 1..4", "unknown_escape 4..6", "unknown_escape 6..9", "hole 9..13 of 11..12"]
}

test parts {
  `"\0"`    => ["\0"]
  `"\08"`   => ["\u{0}8"]
  `"\x001"` => ["\u{0}1"]
  `"\\012"` => [`\012`]
}

fn with_terminal_escape(marker: Str) -> Parser {
  with_escapes(common_escapes() + [Escape { marker, meaning: :char('\u{1b}') }])
}

test "an author's longer marker wins, even if it's only one digit longer" {
  expect located_parts(with_terminal_escape(`\033`), `"\033[\034"`)
    == ["\u{1b}[", "unknown_escape 6..9", "4"]
  expect located_parts(with_terminal_escape(`\03`), `"\034"`) == ["\u{1b}4"]
}

test "an author's own escape for NUL can have digits after it" {
  own = with_escapes([Escape { marker: `\0`, meaning: :char('\0') }])
  expect located_parts(own, `"\012"`) == ["\u{0}12"]
}

// This uses no model, which could share a wrong rule with the parser.
test "no octal escape passes for good text" {
  parser = with_escapes(common_escapes())
  width = each(1, 2, 3)
  for number in 0..512 {
    escape = `\` + number.to_radix(8, width)
    if escape == `\0` { continue }  // It's a NUL, in octal too.

    literal = parser.parse("\"a{escape}b\"", 0)
    mistakes = literal.mistakes().map(mistake => (mistake.problem, mistake.span.start))
    expect (escape, mistakes) == (escape, [(:unknown_escape, 2)])
  }
}
