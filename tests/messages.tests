// How a SyntaxError, a ParseError and a Problem are put into words.

import interpolated { CharRange, Pair, Problem, Style, SyntaxError }
import ./helpers { parser_of }

fn refusal(error: SyntaxError) -> Text { "{error}" }

test refusal {
  :invalid_marker(" #")   => "the marker ' #' is empty, starts with a space or a tab, or has a line break"
  :ambiguous_marker("#")  => "the marker '#' has two meanings in the same place"
  :ambiguous_marker(`\`)  => `the marker '\' has two meanings in the same place`
  :closer_like_digit("e") => "the marker 'e' starts with a hex digit, so it can't close an escape's digits"
}

expect refusal(:invalid_range(CharRange { first: '\0', last: '\u{10ffff}' }))
  == "the range from U+0000 to U+10FFFF runs backwards, or holds a space, a tab, a CR or an LF"

fn message(source: Str) -> Text {
  parser = parser_of([Style { open: "'", close: "'", holes: [Pair { open: "<", close: ">" }] }])
  _ = parser.parse(source, 1) catch e { return "{e}" }
  "it has an end"
}

test message {
  "=x"     => "no string starts at byte 1"
  "='a<b"  => "what opens at byte 3 has no closing >"
  "='<(b]" => "expected ) before the bracket at byte 5"
}

expect "{Problem.broken_hole}" == "broken hole"
expect "{Problem.unfinished_literal}" == "unfinished literal"
expect "{Problem.lone_marker}" == "this can't stand by itself in a string"
