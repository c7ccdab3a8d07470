import interpolated { CharRange, Escape, Pair, Parser, Style, Syntax, SyntaxError, common_escapes }
import ./helpers { parser_of, usual_style, with_escapes }

// The proofs say that these are refused, but not which reason is given.
test "no hole, bracket, comment or escape can have a marker that could be taken for layout" {
  marker = each("", " #", "\t#", "\n", "#\n#", "#\r")
  pair = each(Pair { open: marker, close: ";" }, Pair { open: ";", close: marker })
  syntax = each(
    Syntax { styles: [Style { ..usual_style(), holes: [pair] }] },
    Syntax {
      styles: [Style { ..usual_style(), escapes: [Escape { marker, meaning: :line_join }] }],
    },
    Syntax {
      styles: [
        Style { ..usual_style(), escapes: [Escape { marker: "&", meaning: :hex_until(marker) }] },
      ],
    },
    Syntax { styles: [usual_style()], brackets: [pair] },
    Syntax { styles: [usual_style()], comments: [:line(marker)] },
    Syntax { styles: [usual_style()], comments: [:block(pair)] },
    Syntax { styles: [usual_style()], comments: [:nesting_block(pair)] },
  )

  expect Parser.new(syntax) fails :invalid_marker(marker)
}

fn with_range(range: CharRange) -> Parser {
  fine = CharRange { first: '!', last: '!' }
  Parser.new(Syntax { styles: [usual_style()], name_characters: [fine, range, fine] })
}

test "a range can't run backwards or hold whitespace" {
  (first, last): (Char, Char) =
    each(('z', 'a'), ('\0', '/'), (' ', ' '), ('\0', '\t'), ('\n', '\u{c}'), ('\u{b}', '\u{1f}'))
  range = CharRange { first, last }
  expect with_range(range) fails :invalid_range(range)
}

test "a range can come right up to whitespace" {
  (first, last): (Char, Char) =
    each(('\0', '\u{8}'), ('\u{b}', '\u{c}'), ('\u{e}', '\u{1f}'), ('!', '\u{10ffff}'))
  expect with_range(CharRange { first, last }) succeeds
}

fn refusal(error: SyntaxError) -> Text { "{error}" }

test refusal {
  :invalid_marker(" #")   => "the marker ' #' is empty, starts with a space or a tab, or has a line break"
  :ambiguous_marker("#")  => "the marker '#' has two meanings in the same place"
  :closer_like_digit("e") => "the marker 'e' starts with a hex digit, so it can't close an escape's digits"
}

expect refusal(:invalid_range(CharRange { first: '\0', last: '\u{10ffff}' }))
  == "the range from U+0000 to U+10FFFF runs backwards, or holds a space, a tab, a CR or an LF"

fn line_join(marker: Str) -> Escape { Escape { marker, meaning: :line_join } }

test "a second line join is refused under its own marker" {
  expect with_escapes(common_escapes() + [line_join(`\`)]) fails :ambiguous_marker(`\`)
  expect refusal(:ambiguous_marker(`\`)) == `the marker '\' has two meanings in the same place`

  marker = each("^", "^ ")
  expect with_escapes([line_join(marker), line_join(marker)]) fails :ambiguous_marker(marker)
}

fn message(source: Str) -> Text {
  parser = parser_of([Style { open: "'", close: "'", holes: [Pair { open: "<", close: ">" }] }])
  _ = parser.parse(source, 1) catch e { return "{e}" }
  "it has an end"
}

test message {
  "=x"     => "no string starts at byte 1"
  "='a<b"  => "what opens at byte 3 has no closing >"
  "='<(b]" => "expected ) before the bracket at byte 5"
}
