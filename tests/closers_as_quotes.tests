// Syntaxes in which an opening quote is spelled like a hole's or a bracket's closer.

import interpolated { CharRange, Pair, Parser, Style, Syntax, Unclosed }
import ./helpers { located_parts, outline_with_offsets, span, style_with_hole }

// `end` opens a string, which a semicolon closes.
fn wordy(open: Str, close: Str) -> Syntax {
  Syntax { styles: [style_with_hole(open, close), Style { open: "end", close: ";" }] }
}

test "an apostrophe that starts a word opens a string, and otherwise closes the hole" {
  parser = Parser.new(Syntax {
    styles: [style_with_hole("`", "'"), Style { open: "'", close: "'" }],
    name_characters: [CharRange { first: '\'', last: '\'' }],
  })

  expect located_parts(parser, "\"`f 'a ' '!\"") == ["hole 1..10 of 2..9", "!"]
  expect located_parts(parser, "\"`f '!\"") == ["hole 1..5 of 2..4", "!"]
}

test "a hole's closer opens a string just where it runs into a word" {
  parser = Parser.new(wordy("%do", "end"))
  expect located_parts(parser, `"%do endx}; end!"`) == ["hole 1..15 of 4..12", "!"]
  expect located_parts(parser, `"%do a end;"`) == ["hole 1..10 of 4..7", ";"]
  expect parser.parse(`"%do endpoint end!"`, 0) fails :unclosed(Unclosed {
    opener: span(5, 8),
    expected: ";",
    stopped_at: 19,
    hole: span(1, 4),
  })
}

test "it opens one in a broken hole too" {
  literal = Parser.new(wordy("%do", "end")).parse_forgiving(`"%do ) endx end; end!"`, 0)
  expect outline_with_offsets(literal) == ["hole 1..20 of 4..17", "broken_hole 20..20", "!"]
}

test "a bracket's closer opens a string where it runs into a word" {
  var syntax = wordy(`${`, "}")
  syntax.brackets.push(Pair { open: "do", close: "end" })
  expect located_parts(Parser.new(syntax), `"${do endx}; end}!"`) == ["hole 1..17 of 3..16", "!"]
}
