import interpolated { Escape, Literal, Parser, Style, Syntax, common_escapes }
import random
import ./generators { Writer }
import ./helpers {
  character_spans, from_symbols, outline_with_offsets, parser_of, pick, span, usual_style,
  whole_literal,
}

fn parser() -> Parser {
  kept = [`\ `, "\\\t", `\\`].map(marker => Escape { marker, meaning: :kept })
  parser_of([
    Style { ..usual_style(`"""`, `"""`), lines: :margin, trims_line_ends: true },
    Style { ..usual_style("~", "~"), lines: :verbatim, trims_line_ends: true },
    Style { ..usual_style(), trims_line_ends: true },
    Style { open: "|", close: "|", lines: :verbatim, trims_line_ends: true },
    Style { open: "'", close: "'", lines: :verbatim },
    Style { open: "<<", close: ">>", lines: :margin, trims_line_ends: true },
    Style { open: "/", close: "/", lines: :verbatim, escapes: kept, trims_line_ends: true },
  ])
}

fn parse(source: Str, at: Int = 0) -> Literal { parser().parse(from_symbols(source), at) }
fn parts(source: Str) -> List<Text> { outline_with_offsets(parse(source)) }

fn forgiven(source: Str) -> List<Text> {
  outline_with_offsets(parser().parse_forgiving(from_symbols(source), 0))
}

test "each line loses the spaces and tabs at its end, and the rest keeps its spans" {
  source = `"""⏎··a··⏎··b⇥·⏎··"""`
  expect parts(source) == ["a⏎b"] and parse(source).margin == span(16, 18)
  expect character_spans(parse(source)) == [span(6, 7), span(9, 10), span(12, 13)]
}

test "a CR LF ends a line, and a lone CR doesn't" {
  expect parts("~a·␍⏎··b··~") == ["a⏎··b··"]
  expect character_spans(parse("~a·␍⏎··b··~"))[1] == span(3, 5)
  expect parts("~a·␍b·␍·⏎c·␍␍⏎~") == ["a·␍b·␍⏎c·␍⏎"]
}

test "the opening quote's line is trimmed, and a blank line becomes empty" {
  expect parts(`"""x·⏎··a⏎·····⏎···b⏎··"""`) == ["x⏎a⏎⏎·b"]
  expect parts(`"""·⏎···⏎··"""`) == []
}

test "a raw style is trimmed too" {
  expect parts("|··⏎⇥⏎|") == ["⏎⏎"]
  expect parts(`<<⏎·a\·⏎·é⇥⏎·>>`) == [`a\⏎é`]
}

test "nothing is trimmed in a single-line style, or in one that doesn't ask for it" {
  expect parts("'a·⏎'") == ["a·⏎"]
  expect parts(`"a·"⏎`) == ["a·"]
}

test "a hole's code isn't trimmed, and a nested string follows its own style" {
  source = `~a·${x·⏎}·⏎b·${'c·⏎'}⏎~`
  expect parts(source) == ["a·", "hole 3..9 of 5..8", "⏎b·", "hole 13..21 of 15..20", "⏎"]
  expect outline_with_offsets(parse(source, 15)) == ["c·⏎"]
}

test "spaces stay before a line join, an escape or the closing quote" {
  expect parts(`~a·\⏎b·\nc·\q·⏎~`) == ["a·b·⏎c·", "unknown_escape 11..13", "⏎"]
  expect parts(`~a·\⏎·⏎~`) == ["a·⏎"]
  expect parts(`"""⏎·a·\⏎·"""`) == ["a·"]
  expect parts(`"""⏎a·⏎b·"""⏎`) == ["a⏎b·"]
}

test "a backslash before trimmed spaces joins no lines" {
  expect parts(`~a\··⏎b~`) == ["a", "unknown_escape 2..4", "⏎b"]
}

test "a line that lacks the margin is still reported, and no empty text is left" {
  expect parts(`"""⏎·a·⏎··${x}··⏎··"""`) == ["missing_margin 4..5", "a⏎", "hole 10..14 of 12..13"]
}

test "other kinds of space stay" {
  expect parts("~a·⍽·⏎~") == ["a·⍽⏎"]
  expect parts("~a\u{b}·⏎b\u{c}·⏎~") == ["a\u{b}⏎b\u{c}⏎"]
}

test "an escaped tab or space survives at the end of a line" {
  expect parts(`~a·\t·⏎\x20⇥⏎~`) == ["a·⇥⏎·⏎"]
  expect parts(`"""⏎⇥\t⏎⇥"""`) == ["⇥"]
  expect parts(`/a\⇥⏎b·\··⏎c\\·⏎/`) == [`a\⇥⏎b·\·⏎c\\⏎`]
}

test "a NUL and an octal escape stay at the ends of trimmed lines" {
  escapes = common_escapes()
  style = Style { open: "~", close: "~", lines: :margin, escapes, trims_line_ends: true }
  literal = whole_literal(parser_of([style]), from_symbols(`~⏎··\0·⏎··\01·⏎··~`))
  expect outline_with_offsets(literal) == ["\0⏎", "unknown_escape 10..13"]
  expect character_spans(literal) == [span(4, 6), span(7, 8)] and literal.margin == span(15, 17)
}

test "the forgiving parse trims too, and an unfinished literal's end counts as a closing quote" {
  expect forgiven(`"""⏎a·⏎b·${x·⏎c·`)
    == ["a⏎b·", "hole 9..13 of 11..13", "broken_hole 13..13", "⏎c·", "unfinished_literal 16..16"]
  expect forgiven(`"a·⏎`) == ["a·", "unfinished_literal 3..3"]
  expect forgiven(`~${)}·⏎·`)
    == ["hole 1..5 of 3..4", "broken_hole 5..5", "⏎·", "unfinished_literal 8..8"]
}

// This is what trimming is for. No line ends in a backslash, which a space would make a bad escape.
test "stripping a literal's lines in an editor doesn't change its value" (seed: u64) {
  fragments = ["a", "é", "⍽", "·", "⇥", "␍a", `\t`, `\x20`, `\n`, `\\`, `\⏎·`]
  var rng = random.new(seed), body = ""
  for _ in 0..rng.below(8) {
    for _ in 0..rng.below(6) { body.add(pick(edit rng, fragments)) }
    body.add("·⇥".repeat(rng.below(3)) + if rng.chance(0.5) { "⏎·" } else { "␍⏎·" })
  }

  quote = each(`"""`, "~")
  source = from_symbols(quote + body + quote)
  stripped = source.lines().map(line => line.trim_end_chars(ascii_set(" \t"))).join("\n")
  expect parser().parse(source, 0).plain_text() is not none
  expect parser().parse(stripped, 0).plain_text() == parser().parse(source, 0).plain_text()
}

fn with_trimming(syntax: Syntax, trims_line_ends: Bool) -> Parser {
  styles = syntax.styles.map(style => Style { ..style, trims_line_ends })
  Parser.new(Syntax { ..syntax, styles })
}

fn without_text(literal: Literal) -> Literal {
  Literal { ..literal, parts: literal.parts.filter(part => part is not :text(_)) }
}

// This uses no model, which could share a wrong rule with the parser.
test "trimming changes no end, margin, hole or mistake" (seed: u64) {
  set_time_limit(120s)
  var writer = Writer.new(seed)
  trimming = with_trimming(writer.syntax, true)
  keeping = with_trimming(writer.syntax, false)
  for _ in 0..25 {
    for source in [writer.next_literal(), writer.next_broken()] {
      if not keeping.opens_at(source, 0) { continue }
      expect without_text(trimming.parse_forgiving(source, 0))
        == without_text(keeping.parse_forgiving(source, 0))
    }
  }
}
