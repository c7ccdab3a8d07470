import interpolated { Pair, Parser, Span, Style, Syntax }
import ./helpers { from_symbols, outline, outline_with_offsets, span, to_symbols, usual_style }

fn syntax() -> Syntax {
  Syntax {
    styles: [
      usual_style(),
      Style { ..usual_style(`"""`, `"""`), lines: :margin },
      Style { open: "'", close: "'" },
    ],
    comments: [:line("//")],
  }
}

fn parser() -> Parser { Parser.new(syntax()) }

// Returns the literal's end, and its parts with their spans.
fn located(source: Str) -> (Int, List<Text>) {
  literal = parser().parse_forgiving(from_symbols(source), 0)
  (literal.span.end, outline_with_offsets(literal))
}

fn margin_of(source: Str) -> Span? { parser().parse_forgiving(from_symbols(source), 0).margin }

test "a literal that has an end is the strict one" {
  source = from_symbols(each(`"" x`, `"a\q${f("}")}"`, `"""⏎  a⏎ b⏎  """`, `"${a +⏎ b}"`))
  expect parser().parse_forgiving(source, 0) == parser().parse(source, 0)
}

test "it fails where there's no opening quote" {
  at = each(-1, 0, 1, 3, 4)
  expect parser().parse_forgiving(`é"`, at) fails :no_opening_quote(at)
}

test "an unfinished literal ends before a forbidden line break, or with the source" {
  expect located(`"a \q b \z␍⏎next`)
    == (
      10,
      ["a·", "unknown_escape 3..5", "·b·", "unknown_escape 8..10", "unfinished_literal 10..10"],
    )
  expect located(`"`) == (1, ["unfinished_literal 1..1"])
  expect located(`"${a}⏎"`) == (5, ["hole 1..5 of 3..4", "unfinished_literal 5..5"])
  expect located(`"a\⏎b␍␍⏎`) == (6, ["ab␍", "unfinished_literal 6..6"])
  expect located(`"\`) == (2, ["unknown_escape 1..2", "unfinished_literal 2..2"])
}

test "an unfinished literal has no margin, and keeps its last line" {
  expect located(`"""⏎  a⏎  `) == (10, ["··a⏎··", "unfinished_literal 10..10"])
  expect located(`"""⏎a⏎`) == (6, ["a⏎", "unfinished_literal 6..6"])
  expect located(`""" ⏎`) == (5, ["unfinished_literal 5..5"])
  expect margin_of(each(`"""⏎  a⏎  `, `"""⏎a⏎`)) is none
}

test "an unfinished literal has no plain value" {
  source = "x = 'ab"
  literal = parser().parse_forgiving(source, 4)
  expect literal.style == 2 and literal.span == span(4, 7)
  expect outline(literal, source) == ["ab", "unfinished_literal()"]
  expect literal.mistakes().size == 1 and literal.plain_text() is none
}

test "a hole that's never closed ends at the literal's closing quote" {
  expect located(`"Hi ${name");`) == (11, ["Hi·", "hole 4..10 of 6..10", "broken_hole 10..10"])
  expect located(`"${a", "b")`) == (10, ["hole 1..9 of 3..9", "broken_hole 9..9"])
  expect located(`"${"`) == (4, ["hole 1..3 of 3..3", "broken_hole 3..3"])
}

test "a hole whose brackets don't match ends at its closer" {
  expect located(`"${sum(a, {b}} \q" + 1`)
    == (18, ["hole 1..14 of 3..13", "broken_hole 14..14", "·", "unknown_escape 15..17"])
  expect located(`"${a)} ${b}"`)
    == (12, ["hole 1..6 of 3..5", "broken_hole 6..6", "·", "hole 7..11 of 9..10"])
}

test "a hole in a single-line style doesn't take a later line's closer" {
  expect located(`"Hi ${name⏎  y = 2⏎}⏎`)
    == (10, ["Hi·", "hole 4..10 of 6..10", "broken_hole 10..10", "unfinished_literal 10..10"])
  expect located(`"${a +⏎ b}"`) == (11, ["hole 1..10 of 3..9"])
}

// Returns the end of a literal that's nothing but a broken hole with no closer.
fn cut_short(source: Str) -> Int {
  (end, parts) = located(source)
  expect parts
    == ["hole 1..{end} of 3..{end}", "broken_hole {end}..{end}", "unfinished_literal {end}..{end}"]
  end
}

test cut_short {
  `"${f("}", 'a} b"⏎x` => 16
  `"${f("""⏎}⏎"""⏎x`   => 14
  `"${x // c␍⏎`        => 9
  `"${x // c␍`         => 10
  `"${x // }⏎}`        => 9
  `"${'é␍⏎`            => 6
  `"${(a␍⏎)}`          => 5
  `"${`                => 3
}

test "the closing quote after a broken hole sets the margin" {
  source = `"""⏎  a ${f(x⏎  \t${y}\q⏎  """ z`
  expect located(source)
    == (
      30,
      [
        "a·",
        "hole 8..13 of 10..13",
        "broken_hole 13..13",
        "⏎⇥",
        "hole 18..22 of 20..21",
        "unknown_escape 22..24",
      ],
    )
  expect margin_of(source) == span(25, 27)
}

test "a literal ends as unfinished at its twentieth broken hole" {
  var parts = List<Text>()
  for start in 4..84 by 4 {
    end = start + 3
    if start > 4 { parts.push("⏎") }
    parts += ["hole {start}..{end} of {start + 2}..{end}", "broken_hole {end}..{end}"]
  }

  source = `"""⏎` + `${x⏎`.repeat(each(30, 100_000))
  expect located(source) == (83, parts + ["unfinished_literal 83..83"])
}

test "only broken holes count toward the limit, and no closing quote lifts it" {
  (end, parts) = located(`"` + `${)}${a}`.repeat(19) + `"`)
  expect end == 154 and parts.last() == "hole 149..153 of 151..152"
  expect located(`"` + `${)}`.repeat(20) + `"`).1.last() == "unfinished_literal 81..81"
}

// Outlines a literal whose holes run from `<` to `close`, with a comma between its parts.
fn closed_by(close: Str, text: Str) -> Text {
  varied = Parser.new(Syntax {
    styles: [
      Style { open: `"`, close: `"`, holes: [Pair { open: "<", close }] },
      Style { open: `r"`, close: `"`, lines: :verbatim },
    ],
    brackets: syntax().brackets + [Pair { open: `{|`, close: "|}" }],
    comments: [:block(Pair { open: "/*", close: "*/" })],
  })

  source = from_symbols(text)
  outline(varied.parse_forgiving(source, 0), source).map(part => to_symbols(part)).join(", ")
}

test closed_by {
  ">", `"<(a+>b"`            => "hole((a+), broken_hole(), b"
  "%e", `"<[a%eb"`           => "hole([a), broken_hole(), b"
  "end", `"<(bend ends end"` => "hole((bend·ends·), broken_hole()"
  "}}", `"<({a}} }}"`        => `hole(({a}}·), broken_hole()`
  "(>", `"<[(>"`             => "hole([(>), broken_hole()"
  "}", `"<a|}b"`             => "hole(a|), broken_hole(), b"
  ">", `"<r");⏎`             => `hole(r");), broken_hole(), unfinished_literal()`
  ">", `"<or");`             => "hole(or), broken_hole()"
  ">", `"<)/*>⏎*/>"`         => "hole()/*>⏎*/), broken_hole()"
  ">", `"</*>"⏎`             => `hole(/*>"), broken_hole(), unfinished_literal()`
  ">", `"<(>)/*⏎*/r"⏎">`     => `hole((>)/*⏎*/r"⏎"), unfinished_literal()`
  ">", `"<"<⏎>">`            => `hole("<⏎>"), unfinished_literal()`
  ">", `"<(>)⏎>`             => "hole((), broken_hole(), ), unfinished_literal()"
}
