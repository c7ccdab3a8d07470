import interpolated { CharRange, Escape, Pair, Parser, Style, Syntax, SyntaxError, common_escapes }
import random
import ./generators { Writer, has_closer_like_digit, is_ambiguous, random_syntax }
import ./helpers { parser_of, usual_style, with_escapes }
import ./model { code_openers }

// The proofs say that these are refused, but not which reason is given.
test "no hole, bracket, comment or escape can have a marker that could be taken for layout" {
  marker = each("", " #", "\t#", "\n", "#\n#", "#\r")
  pair = each(Pair { open: marker, close: ";" }, Pair { open: ";", close: marker })
  syntax = each(
    Syntax { styles: [Style { ..usual_style(), holes: [pair] }] },
    Syntax {
      styles: [Style { ..usual_style(), escapes: [Escape { marker, meaning: :line_join }] }],
    },
    Syntax {
      styles: [
        Style { ..usual_style(), escapes: [Escape { marker: "&", meaning: :hex_until(marker) }] },
      ],
    },
    Syntax { styles: [usual_style()], brackets: [pair] },
    Syntax { styles: [usual_style()], comments: [:line(marker)] },
    Syntax { styles: [usual_style()], comments: [:block(pair)] },
    Syntax { styles: [usual_style()], comments: [:nesting_block(pair)] },
  )

  expect Parser.new(syntax) fails :invalid_marker(marker)
}

fn with_range(range: CharRange) -> Parser {
  fine = CharRange { first: '!', last: '!' }
  Parser.new(Syntax { styles: [usual_style()], name_characters: [fine, range, fine] })
}

test "a range can't run backwards or hold whitespace" {
  (first, last): (Char, Char) =
    each(('z', 'a'), ('\0', '/'), (' ', ' '), ('\0', '\t'), ('\n', '\u{c}'), ('\u{b}', '\u{1f}'))
  range = CharRange { first, last }
  expect with_range(range) fails :invalid_range(range)
}

test "a range can come right up to whitespace" {
  (first, last): (Char, Char) =
    each(('\0', '\u{8}'), ('\u{b}', '\u{c}'), ('\u{e}', '\u{1f}'), ('!', '\u{10ffff}'))
  expect with_range(CharRange { first, last }) succeeds
}

fn refusal(error: SyntaxError) -> Text { "{error}" }

test refusal {
  :invalid_marker(" #")   => "the marker ' #' is empty, starts with a space or a tab, or has a line break"
  :ambiguous_marker("#")  => "the marker '#' has two meanings in the same place"
  :closer_like_digit("e") => "the marker 'e' starts with a hex digit, so it can't close an escape's digits"
}

expect refusal(:invalid_range(CharRange { first: '\0', last: '\u{10ffff}' }))
  == "the range from U+0000 to U+10FFFF runs backwards, or holds a space, a tab, a CR or an LF"

fn line_join(marker: Str) -> Escape { Escape { marker, meaning: :line_join } }

test "a second line join is refused under its own marker" {
  expect with_escapes(common_escapes() + [line_join(`\`)]) fails :ambiguous_marker(`\`)
  expect refusal(:ambiguous_marker(`\`)) == `the marker '\' has two meanings in the same place`

  marker = each("^", "^ ")
  expect with_escapes([line_join(marker), line_join(marker)]) fails :ambiguous_marker(marker)
}

fn message(source: Str) -> Text {
  parser = parser_of([Style { open: "'", close: "'", holes: [Pair { open: "<", close: ">" }] }])
  _ = parser.parse(source, 1) catch e { return "{e}" }
  "it has an end"
}

test message {
  "=x"     => "no string starts at byte 1"
  "='a<b"  => "what opens at byte 3 has no closing >"
  "='<(b]" => "expected ) before the bracket at byte 5"
}

test "a syntax is refused only if a marker has two meanings, or would be read as a digit" (
  seed: u64,
) {
  var rng = random.new(seed)
  for _ in 0..20 {
    syntax = random_syntax(edit rng)
    match (is_ambiguous(syntax), has_closer_like_digit(syntax)) {
      (false, false) => expect Parser.new(syntax) succeeds
      (true, false) => expect Parser.new(syntax) fails :ambiguous_marker(_)
      (false, true) => expect Parser.new(syntax) fails :closer_like_digit(_)
      (true, true) => expect Parser.new(syntax) fails :ambiguous_marker(_) | :closer_like_digit(_)
    }
  }
}

// Each pair is a marker, and a copy of the syntax that lists it twice in one place.
fn with_each_repeat(syntax: Syntax) -> List<(Text, Syntax)> {
  var repeats = List<(Text, Syntax)>()
  for style in syntax.styles {
    repeats.push((style.open, Syntax { ..syntax, styles: [style, style] }))
    for escape in style.escapes + [Escape { marker: style.close, meaning: :kept }] {
      repeating = Style { ..style, escapes: style.escapes + [escape] }
      repeats.push((escape.marker, Syntax { ..syntax, styles: [repeating] }))
    }

    for hole in style.holes {
      repeats.push(
        (hole.open, Syntax { ..syntax, styles: [Style { ..style, holes: [hole, hole] }] })
      )
    }
  }

  for pair in syntax.brackets {
    repeats.push((pair.open, Syntax { ..syntax, brackets: [pair, pair] }))
  }

  for opener in code_openers(syntax) {
    repeats.push((opener, Syntax { ..syntax, comments: syntax.comments + [:line(opener)] }))
  }

  repeats
}

test "a marker that's listed twice is named just as it's spelled in the syntax" (seed: u64) {
  for (marker, syntax) in with_each_repeat(Writer.new(seed).syntax) {
    expect Parser.new(syntax) fails :ambiguous_marker(marker)
  }
}
