// Compares the parser with the model, for random syntaxes. Their markers come from a few
// characters, so that they often repeat, overlap and run into words.

import interpolated {
  CharRange, Comment, Escape, Lines, Literal, Meaning, Pair, Parser, Style, Syntax,
}
import random { Rng }
import ./comparison { Comparison }
import ./helpers { parts_of, pick, span }
import ./model { code_openers, whole_marker }

const marker_parts: List<Text> = [`"`, "'", `\`, "$", `{`, "}", ")", "|", "«", "r", "e", "_", "1"]

const layout: List<Text> = [
  " ", "\t", "\r", "\n", "\n ", "\n  ", "\r\n ", "\n\t", "\n \n", " \n", "\t \r\n",
]

const numbers: List<Text> = ["", "9", "41", "0e9", "20AC", "d83d", "DE00", "10ffff", "00110000"]

fn random_marker(edit rng: Rng) -> Text {
  var marker = pick(edit rng, marker_parts)
  while rng.chance(0.4) { marker.add(pick(edit rng, marker_parts + [" "])) }
  marker
}

fn random_pair(edit rng: Rng) -> Pair {
  Pair { open: random_marker(edit rng), close: random_marker(edit rng) }
}

fn random_escape(edit rng: Rng) -> Escape {
  meanings: List<Meaning> = [
    :char(pick(edit rng, "\t\n é".char_list())),
    :nul,
    :hex(u8(rng.between(1, 8))),
    :hex_until(random_marker(edit rng)),
    :utf16,
    :line_join,
    :kept,
    :unknown,
    :lone,
  ]

  Escape { marker: random_marker(edit rng), meaning: pick(edit rng, meanings) }
}

fn random_style(edit rng: Rng) -> Style {
  Style {
    open: random_marker(edit rng),
    close: random_marker(edit rng),
    lines: pick(edit rng, Lines.all),
    escapes: List.filled_by(rng.below(5), _ => random_escape(edit rng)),
    holes: List.filled_by(rng.below(3), _ => random_pair(edit rng)),
    trims_line_ends: rng.chance(0.5),
  }
}

fn random_comment(edit rng: Rng) -> Comment {
  pair = random_pair(edit rng)
  comments: List<Comment> = [:line(pair.open), :block(pair), :nesting_block(pair)]
  pick(edit rng, comments)
}

// Most are one character, and the rest take in several of the markers' and the fillers'.
fn random_range(edit rng: Rng) -> CharRange {
  ends = `"$')+\{|}©«😀`.char_list()
  one = pick(edit rng, ends)
  other = if rng.chance(0.6) { one } else { pick(edit rng, ends) }
  CharRange { first: min(one, other), last: max(one, other) }
}

fn random_syntax(edit rng: Rng) -> Syntax {
  Syntax {
    styles: List.filled_by(rng.between(1, 3), _ => random_style(edit rng)),
    brackets: List.filled_by(rng.below(3), _ => random_pair(edit rng)),
    comments: List.filled_by(rng.below(3), _ => random_comment(edit rng)),
    name_characters: List.filled_by(rng.below(3), _ => random_range(edit rng)),
  }
}

fn text_markers(style: Style) -> List<Text> {
  style.holes.map(hole => hole.open) + style.escapes.map(whole_marker) + [style.close]
}

fn has_repeat(markers: [Text]) -> Bool { Set.of(markers).size < markers.size }

fn is_ambiguous(syntax: Syntax) -> Bool {
  has_repeat(code_openers(syntax))
    or syntax.styles.any(style => has_repeat(text_markers(style)))
    or syntax.comments.any(comment => comment is :nesting_block(pair) and pair.open == pair.close)
}

fn has_closer_like_digit(syntax: Syntax) -> Bool {
  escapes = syntax.styles.flat_map(style => style.escapes)
  escapes.any(escape => escape.meaning is :hex_until(closer) and closer[0].to_digit(16) is not none)
}

// Writes text that's meant to be a literal, though its markers may run together into others.
data Writer { syntax: Syntax, rng: Rng, text: Text = "" }

fn Writer.new(seed: u64) -> Writer {
  var rng = random.new(seed)
  loop {
    syntax = random_syntax(edit rng)
    if not is_ambiguous(syntax) and not has_closer_like_digit(syntax) {
      return Writer { syntax, rng }
    }
  }
}

fn Writer.next_literal(edit self) -> Text {
  @add_string(3)
  replace(edit @text, "")
}

// Returns the start of a literal with a character missing, and then a whole one.
fn Writer.next_broken(edit self) -> Text {
  var chars = @next_literal().char_list()
  chars.remove(1 + @rng.below(chars.size - 1))
  chars.truncate(1 + @rng.below(chars.size))
  Text.from_chars(chars) + pick(edit @rng, layout + [""]) + @next_literal()
}

fn Writer.add_string(edit self, depth: Int) {
  style = pick(edit @rng, @syntax.styles)
  @text.add(style.open)
  for _ in 0..@rng.below(8) {
    match @rng.below(4) {
      0 if style.lines is not :single => @text.add(pick(edit @rng, layout))
      1 if not style.escapes.is_empty() => @add_escape(pick(edit @rng, style.escapes))
      2 if depth > 0 and not style.holes.is_empty() =>
        @add_code(pick(edit @rng, style.holes), depth - 1)
      else => @add_filler()
    }
  }

  if style.lines is :margin { @text.add(pick(edit @rng, layout)) }
  @text.add(style.close)
}

fn Writer.add_escape(edit self, escape: Escape) {
  // Two in a row can be a surrogate pair.
  for _ in 0..@rng.between(1, 2) {
    @text.add(escape.marker)
    match escape.meaning {
      :nul | :hex(_) | :utf16 => @text.add(pick(edit @rng, numbers))
      :hex_until(closer) => @text.add(pick(edit @rng, numbers) + closer)
      :line_join | :unknown => @text.add(pick(edit @rng, layout + ["😀"]))
      :char(_) | :kept | :lone => {}
    }
  }
}

fn Writer.add_code(edit self, pair: Pair, depth: Int) {
  @text.add(pair.open)
  for _ in 0..@rng.below(4) {
    match @rng.below(5) {
      0 => @add_string(depth)
      1 if depth > 0 and not @syntax.brackets.is_empty() =>
        @add_code(pick(edit @rng, @syntax.brackets), depth - 1)
      2 if not @syntax.comments.is_empty() => @add_comment(pick(edit @rng, @syntax.comments))
      3 => @text.add(pick(edit @rng, layout))
      else => @add_filler()
    }
  }

  @text.add(pair.close)
}

fn Writer.add_comment(edit self, comment: Comment) {
  pair = match comment {
    :line(marker) => Pair { open: marker, close: "\n" }
    :block(block) | :nesting_block(block) => block
  }

  @text.add(pair.open)
  @add_filler()
  if @rng.chance(0.3) { @add_comment(comment) }
  @text.add(pair.close)
}

// © starts with the same byte as « does.
fn Writer.add_filler(edit self) {
  fillers: List<Text> = if @rng.chance(0.3) { marker_parts } else { ["x", "+", " ", "©", "😀"] }
  @text.add(pick(edit @rng, fillers))
}

test "a syntax is refused only if a marker has two meanings, or would be read as a digit" (
  seed: u64,
) {
  var rng = random.new(seed)
  for _ in 0..20 {
    syntax = random_syntax(edit rng)
    match (is_ambiguous(syntax), has_closer_like_digit(syntax)) {
      (false, false) => expect Parser.new(syntax) succeeds
      (true, false) => expect Parser.new(syntax) fails :ambiguous_marker(_)
      (false, true) => expect Parser.new(syntax) fails :closer_like_digit(_)
      (true, true) => expect Parser.new(syntax) fails :ambiguous_marker(_) | :closer_like_digit(_)
    }
  }
}

// Each pair is a marker, and a copy of the syntax that lists it twice in one place.
fn with_each_repeat(syntax: Syntax) -> List<(Text, Syntax)> {
  var repeats = List<(Text, Syntax)>()
  for style in syntax.styles {
    repeats.push((style.open, Syntax { ..syntax, styles: [style, style] }))
    for escape in style.escapes + [Escape { marker: style.close, meaning: :kept }] {
      repeating = Style { ..style, escapes: style.escapes + [escape] }
      repeats.push((escape.marker, Syntax { ..syntax, styles: [repeating] }))
    }

    for hole in style.holes {
      repeats.push(
        (hole.open, Syntax { ..syntax, styles: [Style { ..style, holes: [hole, hole] }] })
      )
    }
  }

  for pair in syntax.brackets {
    repeats.push((pair.open, Syntax { ..syntax, brackets: [pair, pair] }))
  }

  for opener in code_openers(syntax) {
    repeats.push((opener, Syntax { ..syntax, comments: syntax.comments + [:line(opener)] }))
  }

  repeats
}

test "a marker that's listed twice is named just as it's spelled in the syntax" (seed: u64) {
  for (marker, syntax) in with_each_repeat(Writer.new(seed).syntax) {
    expect Parser.new(syntax) fails :ambiguous_marker(marker)
  }
}

test "an escape that's accepted decodes when it's written correctly" (seed: u64) {
  var rng = random.new(seed)
  for _ in 0..20 {
    escape = random_escape(edit rng)
    (rest, value): (Text, Text) = match escape.meaning {
      :char(char) => ("", "{char}")
      :nul => ("", "\0")
      :hex(count) => ("9".pad_start(count, '0'), "\t")
      :hex_until(closer) => ("9{closer}", "\t")
      :utf16 => ("0009", "\t")
      :line_join => ("\n", "")
      :kept => ("", escape.marker)
      :unknown | :lone => continue
    }

    style = Style { open: "<", close: ">", escapes: [escape] }
    parser = Parser.new(Syntax { styles: [style] }) catch _ { continue }
    expect parser.parse("<{escape.marker}{rest}>", 0).plain_text() == value
  }
}

test "a literal in a random syntax agrees with the model" (seed: u64) {
  set_time_limit(120s)
  var seeds = random.new(seed)
  for _ in 0..10 {
    var writer = Writer.new(seeds.next())
    comparison = Comparison.new(writer.syntax)
    for _ in 0..20 { comparison.check(writer.next_literal()) }
  }
}

test "a damaged literal in a random syntax agrees with the model, from every offset" (seed: u64) {
  set_time_limit(120s)
  var writer = Writer.new(seed)
  comparison = Comparison.new(writer.syntax)
  for _ in 0..5 {
    var chars = writer.next_literal().char_list()
    chars.remove(writer.rng.below(chars.size))
    source = Text.from_chars(chars)
    for at in 0..=source.size { comparison.check(source, at) }
  }
}

test "a broken literal with more text after it agrees with the model" (seed: u64) {
  set_time_limit(120s)
  var seeds = random.new(seed)
  for _ in 0..5 {
    var writer = Writer.new(seeds.next())
    comparison = Comparison.new(writer.syntax)
    for _ in 0..20 { comparison.check(writer.next_broken()) }
  }
}

// This uses no model, which could share a wrong rule with the parser. No random marker has any of
// the outer style's characters, but a literal's text often has the © that closes its hole.
test "a literal that parses by itself is passed over whole in a hole" (seed: u64) {
  set_time_limit(120s)
  outer = Style { open: "<", close: ">", holes: [Pair { open: "[", close: "©" }] }
  var seeds = random.new(seed)
  for _ in 0..10 {
    var writer = Writer.new(seeds.next())
    parser = Parser.new(Syntax { ..writer.syntax, styles: writer.syntax.styles + [outer] })
    for _ in 0..20 {
      nested = writer.next_literal()
      source = "<[{nested}© >"  // Without the space, `©>` would be one word in some syntaxes.
      alone = parser.parse(source, 2) catch _ { continue }
      if alone.span.text_in(source) != nested { continue }

      // The longest marker wins, so the text may spell a bracket or a comment instead.
      quote = writer.syntax.styles[alone.style].open
      longer = code_openers(writer.syntax).filter(marker => marker.size > quote.size)
      if longer.any(marker => nested.starts_with(marker)) { continue }

      expect parser.parse(source, 0).expressions() == [alone.span]

      // It's passed over in a broken hole too, which then ends with the source. But it has to parse
      // by itself there as well, which the next test shows that it may not.
      broken = "<[{nested}"
      still_alone = parser.parse(broken, 2) catch _ { continue }
      if still_alone.span != alone.span { continue }
      expect parser.parse_forgiving(broken, 0).expressions() == [alone.span]
    }
  }
}

// The bracket `}e` is recognized at the end of the source, but not in the middle of the word `e©`.
test "whether a nested literal has an end can depend on the character after it" {
  parser = Parser.new(Syntax {
    styles: [
      Style { open: "1", close: "e", lines: :verbatim, holes: [Pair { open: "1", close: "}" }] },
      Style { open: "<", close: ">", holes: [Pair { open: "[", close: "©" }] },
    ],
    brackets: [Pair { open: "}e", close: ")" }],
    name_characters: [CharRange { first: '©', last: '©' }],
  })

  expect parser.parse("<[11\n}e© >", 2).span == span(2, 7)
  expect parser.parse("<[11\n}e", 2) fails :unclosed(_)
  expect parser.parse_forgiving("<[11\n}e", 0).expressions() == [span(2, 4)]
}

// This uses no model either. No random range has `!`, so the closer is never wholly a word.
test "a closer that isn't wholly a word ends its hole, whatever text follows" (seed: u64) {
  var rng = random.new(seed)
  for _ in 0..20 {
    close = pick(edit rng, marker_parts + [""]) + "!" + random_marker(edit rng)
    style = Style { open: "<", close: ">", holes: [Pair { open: "#", close }] }
    parser = Parser.new(Syntax { styles: [style], name_characters: [random_range(edit rng)] })
    text = random_marker(edit rng)
    inner = "<# {close}{text}>"
    expect parts_of(parser, inner) == ["hole( )", text]
    expect parts_of(parser, "<#{inner}{close}{text}>") == ["hole({inner})", text]
  }
}

// This uses no model either. No random marker has ©, but a literal's text often does.
test "forbidding a lone marker reports each one, and hides no end, hole or other mistake" (
  seed: u64,
) {
  set_time_limit(120s)
  var writer = Writer.new(seed)
  lone = Escape { marker: "©", meaning: :lone }
  styles = writer.syntax.styles.map(style => Style { ..style, escapes: style.escapes + [lone] })
  lenient = Parser.new(writer.syntax)
  strict = Parser.new(Syntax { ..writer.syntax, styles })
  for _ in 0..50 {
    source = writer.next_literal()
    allowed = lenient.parse(source, 0) catch _ { continue }
    expected = allowed.parts.flat_map(part => match part {
      :text(piece) =>
        piece.characters().map(each => each.source).filter(span => span.text_in(source) == "©")
      :mistake(mistake) => [mistake.span]
      :hole(_) => []
    })

    forbidden = strict.parse(source, 0)
    expect forbidden.span == allowed.span and forbidden.expressions() == allowed.expressions()
    expect forbidden.mistakes().map(mistake => mistake.span) == expected
  }
}

// The parser searches a long list of markers in another way. These ones sort among the syntax's
// own, but no literal has their `@` or `~`.
fn with_unused_markers(edit rng: Rng, syntax: Syntax) -> Syntax {
  unused =
    List.filled_by(100, number => random_marker(edit rng) + pick(edit rng, ["@", "~"]) + "{number}")
  escapes = unused.map(marker => Escape { marker, meaning: :lone })
  Syntax {
    ..syntax,
    styles: syntax.styles.map(style => Style { ..style, escapes: style.escapes + escapes }),
    comments: syntax.comments + unused.map(marker => Comment.line(marker)),
  }
}

test "many markers that a literal doesn't use change nothing" (seed: u64) {
  set_time_limit(120s)
  var writer = Writer.new(seed)
  parser = Parser.new(with_unused_markers(edit writer.rng, writer.syntax))
  comparison = Comparison { syntax: writer.syntax, parser }
  for _ in 0..20 {
    comparison.check(writer.next_literal())
    comparison.check(writer.next_broken())
  }
}

fn with_trimming(syntax: Syntax, trims_line_ends: Bool) -> Parser {
  styles = syntax.styles.map(style => Style { ..style, trims_line_ends })
  Parser.new(Syntax { ..syntax, styles })
}

fn without_text(literal: Literal) -> Literal {
  Literal { ..literal, parts: literal.parts.filter(part => part is not :text(_)) }
}

// This uses no model either.
test "trimming changes no end, margin, hole or mistake" (seed: u64) {
  set_time_limit(120s)
  var writer = Writer.new(seed)
  trimming = with_trimming(writer.syntax, true)
  keeping = with_trimming(writer.syntax, false)
  for _ in 0..25 {
    for source in [writer.next_literal(), writer.next_broken()] {
      if not keeping.opens_at(source, 0) { continue }
      expect without_text(trimming.parse_forgiving(source, 0))
        == without_text(keeping.parse_forgiving(source, 0))
    }
  }
}

test "most random literals have an end, so that their parts are compared" {
  var ended = 0
  for seed in 0..200 {
    var writer = Writer.new(u64(seed))
    _ = Parser.new(writer.syntax).parse(writer.next_literal(), 0) catch _ { continue }
    ended += 1
  }

  expect ended > 100
}
