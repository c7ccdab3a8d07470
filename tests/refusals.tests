// The syntaxes that `Parser.new` refuses, and the reasons that it gives. The proofs say which are
// refused, but not why.

import interpolated { CharRange, Comment, Escape, Pair, Parser, Style, Syntax, common_escapes }
import random
import ./generators { Writer, has_closer_like_digit, is_ambiguous, random_syntax }
import ./helpers { lone, parser_of, usual_style, with_escapes }
import ./model { code_openers }

test "a quote that could be taken for layout is refused" {
  marker = each("", " '", "\t'", "'\n", "'\r")
  expect parser_of([Style { open: marker, close: "'" }]) fails :invalid_marker(marker)
  expect parser_of([Style { open: "'", close: marker }]) fails :invalid_marker(marker)
}

test "no hole, bracket, comment or escape can have a marker that could be taken for layout" {
  marker = each("", " #", "\t#", "\n", "#\n#", "#\r")
  pair = each(Pair { open: marker, close: ";" }, Pair { open: ";", close: marker })
  syntax = each(
    Syntax { styles: [Style { ..usual_style(), holes: [pair] }] },
    Syntax {
      styles: [Style { ..usual_style(), escapes: [Escape { marker, meaning: :line_join }] }],
    },
    Syntax {
      styles: [
        Style { ..usual_style(), escapes: [Escape { marker: "&", meaning: :hex_until(marker) }] },
      ],
    },
    Syntax { styles: [usual_style()], brackets: [pair] },
    Syntax { styles: [usual_style()], comments: [:line(marker)] },
    Syntax { styles: [usual_style()], comments: [:block(pair)] },
    Syntax { styles: [usual_style()], comments: [:nesting_block(pair)] },
  )

  expect Parser.new(syntax) fails :invalid_marker(marker)
}

test "two styles can't share an opening quote" {
  expect parser_of([
    Style { open: "<", close: ">" },
    Style { open: "<", close: "/" },
  ]) fails :ambiguous_marker("<")
}

test "a hole's or a bracket's marker can't have a second meaning" {
  expect parser_of([
    Style { open: "'", close: "'", holes: [Pair { open: "'", close: "}" }] },
  ]) fails :ambiguous_marker("'")
  expect parser_of([Style { open: "(", close: ")" }]) fails :ambiguous_marker("(")
  expect parser_of([
    Style { open: "'", close: "'", holes: [Pair { open: "$", close: "" }] },
  ]) fails :invalid_marker("")
}

fn with_comment(comment: Comment) -> Parser {
  Parser.new(Syntax { styles: [usual_style()], comments: [comment] })
}

test "a comment's marker can't have a second meaning" {
  expect with_comment(:line(`"`)) fails :ambiguous_marker(`"`)
  expect with_comment(:nesting_block(Pair { open: "#", close: "#" })) fails :ambiguous_marker("#")
}

test "an escape can't share its marker, or end with an invalid one" {
  marker = each(`"`, `\n`)
  expect with_escapes(
    common_escapes() + [Escape { marker, meaning: :kept }]
  ) fails :ambiguous_marker(marker)
  expect with_escapes([Escape { marker: "&", meaning: :hex_until("") }]) fails :invalid_marker("")
}

test "an escape's closing marker can't start with a hex digit" {
  closer = each("end", "F", "0;")
  escape = Escape { marker: "&", meaning: :hex_until(closer) }
  expect with_escapes([escape]) fails :closer_like_digit(closer)
}

test "a lone marker is refused where another escape would be" {
  taken = each(`"`, `${`, `\`)
  expect with_escapes(common_escapes() + [lone(taken)]) fails :ambiguous_marker(taken)

  invalid = each("", " $", "$\n")
  expect with_escapes([lone(invalid)]) fails :invalid_marker(invalid)
}

fn line_join(marker: Str) -> Escape { Escape { marker, meaning: :line_join } }

test "a second line join is refused under its own marker" {
  expect with_escapes(common_escapes() + [line_join(`\`)]) fails :ambiguous_marker(`\`)

  marker = each("^", "^ ")
  expect with_escapes([line_join(marker), line_join(marker)]) fails :ambiguous_marker(marker)
}

fn with_range(range: CharRange) -> Parser {
  fine = CharRange { first: '!', last: '!' }
  Parser.new(Syntax { styles: [usual_style()], name_characters: [fine, range, fine] })
}

test "a range can't run backwards or hold whitespace" {
  (first, last): (Char, Char) =
    each(('z', 'a'), ('\0', '/'), (' ', ' '), ('\0', '\t'), ('\n', '\u{c}'), ('\u{b}', '\u{1f}'))
  range = CharRange { first, last }
  expect with_range(range) fails :invalid_range(range)
}

test "a range can come right up to whitespace" {
  (first, last): (Char, Char) =
    each(('\0', '\u{8}'), ('\u{b}', '\u{c}'), ('\u{e}', '\u{1f}'), ('!', '\u{10ffff}'))
  expect with_range(CharRange { first, last }) succeeds
}

test "a syntax is refused only if a marker has two meanings, or would be read as a digit" (
  seed: u64,
) {
  var rng = random.new(seed)
  for _ in 0..20 {
    syntax = random_syntax(edit rng)
    match (is_ambiguous(syntax), has_closer_like_digit(syntax)) {
      (false, false) => expect Parser.new(syntax) succeeds
      (true, false) => expect Parser.new(syntax) fails :ambiguous_marker(_)
      (false, true) => expect Parser.new(syntax) fails :closer_like_digit(_)
      (true, true) => expect Parser.new(syntax) fails :ambiguous_marker(_) | :closer_like_digit(_)
    }
  }
}

// Each pair is a marker, and a copy of the syntax that lists it twice in one place.
fn with_each_repeat(syntax: Syntax) -> List<(Text, Syntax)> {
  var repeats = List<(Text, Syntax)>()
  for style in syntax.styles {
    repeats.push((style.open, Syntax { ..syntax, styles: [style, style] }))
    for escape in style.escapes + [Escape { marker: style.close, meaning: :kept }] {
      repeating = Style { ..style, escapes: style.escapes + [escape] }
      repeats.push((escape.marker, Syntax { ..syntax, styles: [repeating] }))
    }

    for hole in style.holes {
      repeats.push(
        (hole.open, Syntax { ..syntax, styles: [Style { ..style, holes: [hole, hole] }] })
      )
    }
  }

  for pair in syntax.brackets {
    repeats.push((pair.open, Syntax { ..syntax, brackets: [pair, pair] }))
  }

  for opener in code_openers(syntax) {
    repeats.push((opener, Syntax { ..syntax, comments: syntax.comments + [:line(opener)] }))
  }

  repeats
}

test "a marker that's listed twice is named just as it's spelled in the syntax" (seed: u64) {
  for (marker, syntax) in with_each_repeat(Writer.new(seed).syntax) {
    expect Parser.new(syntax) fails :ambiguous_marker(marker)
  }
}
