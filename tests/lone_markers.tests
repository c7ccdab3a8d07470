import interpolated { Escape, Pair, Parser, Style, common_escapes }
import ./helpers { parser_of, span }

fn lone(marker: Str) -> Escape { Escape { marker, meaning: :unknown } }

fn dart() -> Parser {
  escapes = common_escapes() + [lone("$")]
  holes: List<Pair> = [Pair { open: `${`, close: "}" }]
  parser_of([
    Style { open: `"`, close: `"`, escapes, holes },
    Style { open: "'", close: "'", lines: :margin, escapes, holes },
  ])
}

test "a lone marker leaves the closing quote alone" {
  literal = dart().parse(`"5$"`, 0)
  expect literal.span.end == 4
  expect literal.mistakes().map(mistake => mistake.span) == [span(2, 3)]
}

test "a lone marker leaves a bad escape and a hole alone" {
  literal = dart().parse(`"$\q$${x}"`, 0)
  expect literal.mistakes().map(mistake => mistake.span) == [span(1, 2), span(2, 4), span(4, 5)]
  expect literal.expressions() == [span(7, 8)]
}
