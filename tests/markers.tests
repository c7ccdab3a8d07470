// Which marker wins, where several match.

import interpolated { Escape, Pair, Parser, Syntax, Unclosed, common_escapes }
import ./helpers {
  character_spans, from_symbols, located_parts, lone, outline_with_offsets, span, style_with_hole,
  usual_style, whole_literal, with_escapes,
}

const doubled_quote = Escape { marker: `""`, meaning: :char('"') }

// A long table of escapes is searched in another way than a short one, so the tests try both.
fn unused_escapes(count: Size) -> List<Escape> {
  List.filled_by(count, number => Escape { marker: "&{number};", meaning: :char('x') })
}

test "the longest escape wins, and a near miss falls back on a shorter one" {
  entities: List<Escape> = [
    Escape { marker: "&not", meaning: :char('¬') },
    Escape { marker: "&notin;", meaning: :char('∉') },
    lone("&"),
  ]

  parser = with_escapes(common_escapes() + entities + unused_escapes(each(0, 100)))
  literal = whole_literal(parser, `"&notin;&notin&no"`)
  expect outline_with_offsets(literal) == ["∉¬in", "lone_marker 14..15", "no"]
  expect character_spans(literal)[..2] == [span(1, 8), span(8, 12)]
}

test "a longer escape wins over the closing quote, and a line join over an unknown escape" {
  parser = with_escapes(common_escapes() + [doubled_quote] + unused_escapes(each(0, 100)))
  literal = whole_literal(parser, from_symbols(`"a""\␍⏎b"`))
  expect outline_with_offsets(literal) == [`a"b`]
  expect character_spans(literal) == [span(1, 2), span(2, 4), span(7, 8)]
}

test "a longer escape wins over the closing quote that a broken hole ended at" {
  parser = with_escapes(common_escapes() + [doubled_quote])
  source = `"${a"""`
  expect parser.parse(source, 0) fails :unclosed(Unclosed {
    opener: span(4, 5),
    expected: `"`,
    stopped_at: 7,
    hole: span(1, 3),
  })

  literal = parser.parse_forgiving(source, 0)
  expect literal.span.end == 7 and character_spans(literal) == [span(4, 6)]
  expect outline_with_offsets(literal) == ["hole 1..4 of 3..4", "broken_hole 4..4", `"`]
}

test "a bracket that's spelled like its own closer opens, and then closes" {
  var syntax = Syntax { styles: [usual_style()] }
  syntax.brackets.push(Pair { open: "|", close: "|" })
  parser = Parser.new(syntax)
  expect located_parts(parser, `"${|a|}b"`) == ["hole 1..7 of 3..6", "b"]

  source = `"${|a}b"`
  expect parser.parse(source, 0) fails :mismatched(Unclosed {
    opener: span(3, 4),
    expected: "|",
    stopped_at: 5,
    hole: span(1, 3),
  })

  expect outline_with_offsets(parser.parse_forgiving(source, 0))
    == ["hole 1..6 of 3..5", "broken_hole 6..6", "b"]
}

test "a hole's closer wins over a comment that's spelled like it, but not inside a bracket" {
  parser = Parser.new(Syntax { styles: [style_with_hole("#", "#")], comments: [:line("#")] })
  expect located_parts(parser, `"#a#b"`) == ["hole 1..4 of 2..3", "b"]
  expect located_parts(parser, from_symbols(`"#(a#)#⏎)#b"`)) == ["hole 1..10 of 2..9", "b"]
}
