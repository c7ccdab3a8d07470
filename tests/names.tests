import interpolated { CharRange, Pair, Parser, Style, Syntax, common_escapes }
import ./helpers { parts_of, span }

const accented = CharRange { first: '\u{c0}', last: '\u{10ffff}' }

fn only(char: Char) -> CharRange { CharRange { first: char, last: char } }

fn syntax(name_characters: List<CharRange>) -> Syntax {
  holes: List<Pair> = [Pair { open: `${`, close: "}" }]
  Syntax {
    styles: [
      Style { open: `"`, close: `"`, escapes: common_escapes(), holes },
      Style { open: `r"`, close: `"` },
      Style { open: "'", close: "'" },
    ],
    name_characters,
  }
}

fn with_names(ranges: List<CharRange>) -> Parser { Parser.new(syntax(ranges)) }

test "the end of a name that isn't ASCII isn't a raw string's prefix" {
  parser = with_names([accented])
  joined = parser.parse(`"${für"\"}"}"`, 0)
  expect joined.span.end == 14 and joined.expressions() == [span(3, 12)]

  apart = parser.parse(`"${ü r"\"}"`, 0)
  expect apart.span.end == 12 and apart.expressions() == [span(3, 10)]
}

test "names are ASCII unless the syntax lists more" {
  expect with_names([]).parse(`"${für"\"}"}"`, 0).span.end == 12
}

test "a quote that a name can have only opens a string at the start of a word" {
  parser = with_names([only('\'')])
  expect parts_of(parser, `"${x'} and ${y'}"`) == ["hole(x')", " and ", "hole(y')"]
  expect parts_of(parser, `"${f x' '}'}"`) == ["hole(f x' '}')"]
}
