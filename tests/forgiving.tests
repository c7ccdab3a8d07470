import interpolated { Pair, Parser, Problem, Span, Style, Syntax, common_escapes }
import ./helpers { outline, span }

fn syntax() -> Syntax {
  escapes = common_escapes()
  holes: List<Pair> = [Pair { open: `${`, close: "}" }]
  Syntax {
    styles: [
      Style { open: `"`, close: `"`, escapes, holes },
      Style { open: `"""`, close: `"""`, lines: :margin, escapes, holes },
      Style { open: "'", close: "'" },
    ],
    comments: [:line("//")],
  }
}

fn parser() -> Parser { Parser.new(syntax()) }

// In these tests, ⏎ stands for LF and ␍ for CR.
fn with_breaks(text: Str) -> Text { text.replace("⏎", "\n").replace("␍", "\r") }
fn with_symbols(text: Str) -> Text { text.replace("\n", "⏎").replace("\r", "␍") }

fn bytes(range: Span) -> Text { "{range.start}..{range.end}" }

// Returns the literal's end, and its parts with their spans.
fn located(source: Str) -> (Int, List<Text>) {
  literal = parser().parse_forgiving(with_breaks(source), 0)
  parts = literal.parts.map(part => match part {
    :text(piece) => with_symbols(piece.text)
    :hole(hole) => "hole {bytes(hole.span)} of {bytes(hole.expression)}"
    :mistake(mistake) => "{mistake.problem.name} {bytes(mistake.span)}"
  })

  (literal.span.end, parts)
}

fn margin_of(source: Str) -> Span? { parser().parse_forgiving(with_breaks(source), 0).margin }

test "a literal that has an end is the strict one" {
  source = with_breaks(each(`"" x`, `"a\q${f("}")}"`, `"""⏎  a⏎ b⏎  """`, `"${a +⏎ b}"`))
  expect parser().parse_forgiving(source, 0) == parser().parse(source, 0)
}

test "it fails where there's no opening quote" {
  at = each(-1, 0, 1, 3, 4)
  expect parser().parse_forgiving(`é"`, at) fails :no_opening_quote(at)
}

test "an unfinished literal ends before a forbidden line break, or with the source" {
  expect located(`"a \q b \z␍⏎next`)
    == (
      10,
      ["a ", "unknown_escape 3..5", " b ", "unknown_escape 8..10", "unfinished_literal 10..10"],
    )
  expect located(`"`) == (1, ["unfinished_literal 1..1"])
  expect located(`"${a}⏎"`) == (5, ["hole 1..5 of 3..4", "unfinished_literal 5..5"])
  expect located(`"a\⏎b␍␍⏎`) == (6, ["ab␍", "unfinished_literal 6..6"])
  expect located(`"\`) == (2, ["unknown_escape 1..2", "unfinished_literal 2..2"])
}

test "an unfinished literal has no margin, and keeps its last line" {
  expect located(`"""⏎  a⏎  `) == (10, ["  a⏎  ", "unfinished_literal 10..10"])
  expect located(`"""⏎a⏎`) == (6, ["a⏎", "unfinished_literal 6..6"])
  expect located(`""" ⏎`) == (5, ["unfinished_literal 5..5"])
  expect margin_of(each(`"""⏎  a⏎  `, `"""⏎a⏎`)) is none
}

test "an unfinished literal has no plain value" {
  source = "x = 'ab"
  literal = parser().parse_forgiving(source, 4)
  expect literal.style == 2 and literal.span == span(4, 7)
  expect outline(literal, source) == ["ab", "unfinished_literal()"]
  expect literal.mistakes().size == 1 and literal.plain_text() is none
}

expect "{Problem.unfinished_literal}" == "unfinished literal"
