// Makes random syntaxes, and literals in them. The markers come from a few characters, so that they
// often repeat, overlap and run into words.

import interpolated { CharRange, Comment, Escape, Lines, Meaning, Pair, Parser, Style, Syntax }
import random { Rng }
import ./helpers { pick }
import ./model { code_openers, whole_marker }

pub const marker_parts: List<Text> = [
  `"`,
  "'",
  `\`,
  "$",
  `{`,
  "}",
  ")",
  "|",
  "«",
  "r",
  "e",
  "_",
  "1",
]

const layout: List<Text> = [
  " ", "\t", "\r", "\n", "\n ", "\n  ", "\r\n ", "\n\t", "\n \n", " \n", "\t \r\n",
]

const numbers: List<Text> = ["", "9", "41", "0e9", "20AC", "d83d", "DE00", "10ffff", "00110000"]

pub fn random_marker(edit rng: Rng) -> Text {
  var marker = pick(edit rng, marker_parts)
  while rng.chance(0.4) { marker.add(pick(edit rng, marker_parts + [" "])) }
  marker
}

fn random_pair(edit rng: Rng) -> Pair {
  Pair { open: random_marker(edit rng), close: random_marker(edit rng) }
}

pub fn random_escape(edit rng: Rng) -> Escape {
  meanings: List<Meaning> = [
    :char(pick(edit rng, "\t\n é".char_list())),
    :nul,
    :hex(u8(rng.between(1, 8))),
    :hex_until(random_marker(edit rng)),
    :utf16,
    :line_join,
    :kept,
    :unknown,
    :lone,
  ]

  Escape { marker: random_marker(edit rng), meaning: pick(edit rng, meanings) }
}

fn random_style(edit rng: Rng) -> Style {
  Style {
    open: random_marker(edit rng),
    close: random_marker(edit rng),
    lines: pick(edit rng, Lines.all),
    escapes: List.filled_by(rng.below(5), _ => random_escape(edit rng)),
    holes: List.filled_by(rng.below(3), _ => random_pair(edit rng)),
    trims_line_ends: rng.chance(0.5),
  }
}

fn random_comment(edit rng: Rng) -> Comment {
  pair = random_pair(edit rng)
  comments: List<Comment> = [:line(pair.open), :block(pair), :nesting_block(pair)]
  pick(edit rng, comments)
}

// Most are one character, and the rest take in several of the markers' and the fillers'.
pub fn random_range(edit rng: Rng) -> CharRange {
  ends = `"$')+\{|}©«😀`.char_list()
  one = pick(edit rng, ends)
  other = if rng.chance(0.6) { one } else { pick(edit rng, ends) }
  CharRange { first: min(one, other), last: max(one, other) }
}

pub fn random_syntax(edit rng: Rng) -> Syntax {
  Syntax {
    styles: List.filled_by(rng.between(1, 3), _ => random_style(edit rng)),
    brackets: List.filled_by(rng.below(3), _ => random_pair(edit rng)),
    comments: List.filled_by(rng.below(3), _ => random_comment(edit rng)),
    name_characters: List.filled_by(rng.below(3), _ => random_range(edit rng)),
  }
}

fn text_markers(style: Style) -> List<Text> {
  style.holes.map(hole => hole.open) + style.escapes.map(whole_marker) + [style.close]
}

fn has_repeat(markers: [Text]) -> Bool { Set.of(markers).size < markers.size }

pub fn is_ambiguous(syntax: Syntax) -> Bool {
  has_repeat(code_openers(syntax))
    or syntax.styles.any(style => has_repeat(text_markers(style)))
    or syntax.comments.any(comment => comment is :nesting_block(pair) and pair.open == pair.close)
}

pub fn has_closer_like_digit(syntax: Syntax) -> Bool {
  escapes = syntax.styles.flat_map(style => style.escapes)
  escapes.any(escape => escape.meaning is :hex_until(closer) and closer[0].to_digit(16) is not none)
}

// Writes text that's meant to be a literal, though its markers may run together into others.
pub data Writer { syntax: Syntax, rng: Rng, text: Text = "" }

pub fn Writer.new(seed: u64) -> Writer {
  var rng = random.new(seed)
  loop {
    syntax = random_syntax(edit rng)
    if not is_ambiguous(syntax) and not has_closer_like_digit(syntax) {
      return Writer { syntax, rng }
    }
  }
}

pub fn Writer.next_literal(edit self) -> Text {
  @add_string(3)
  replace(edit @text, "")
}

// Returns the start of a literal with a character missing, and then a whole one.
pub fn Writer.next_broken(edit self) -> Text {
  var chars = @next_literal().char_list()
  chars.remove(1 + @rng.below(chars.size - 1))
  chars.truncate(1 + @rng.below(chars.size))
  Text.from_chars(chars) + pick(edit @rng, layout + [""]) + @next_literal()
}

fn Writer.add_string(edit self, depth: Int) {
  style = pick(edit @rng, @syntax.styles)
  @text.add(style.open)
  for _ in 0..@rng.below(8) {
    match @rng.below(4) {
      0 if style.lines is not :single => @text.add(pick(edit @rng, layout))
      1 if not style.escapes.is_empty() => @add_escape(pick(edit @rng, style.escapes))
      2 if depth > 0 and not style.holes.is_empty() =>
        @add_code(pick(edit @rng, style.holes), depth - 1)
      else => @add_filler()
    }
  }

  if style.lines is :margin { @text.add(pick(edit @rng, layout)) }
  @text.add(style.close)
}

fn Writer.add_escape(edit self, escape: Escape) {
  // Two in a row can be a surrogate pair.
  for _ in 0..@rng.between(1, 2) {
    @text.add(escape.marker)
    match escape.meaning {
      :nul | :hex(_) | :utf16 => @text.add(pick(edit @rng, numbers))
      :hex_until(closer) => @text.add(pick(edit @rng, numbers) + closer)
      :line_join | :unknown => @text.add(pick(edit @rng, layout + ["😀"]))
      :char(_) | :kept | :lone => {}
    }
  }
}

fn Writer.add_code(edit self, pair: Pair, depth: Int) {
  @text.add(pair.open)
  for _ in 0..@rng.below(4) {
    match @rng.below(5) {
      0 => @add_string(depth)
      1 if depth > 0 and not @syntax.brackets.is_empty() =>
        @add_code(pick(edit @rng, @syntax.brackets), depth - 1)
      2 if not @syntax.comments.is_empty() => @add_comment(pick(edit @rng, @syntax.comments))
      3 => @text.add(pick(edit @rng, layout))
      else => @add_filler()
    }
  }

  @text.add(pair.close)
}

fn Writer.add_comment(edit self, comment: Comment) {
  pair = match comment {
    :line(marker) => Pair { open: marker, close: "\n" }
    :block(block) | :nesting_block(block) => block
  }

  @text.add(pair.open)
  @add_filler()
  if @rng.chance(0.3) { @add_comment(comment) }
  @text.add(pair.close)
}

// © starts with the same byte as « does.
fn Writer.add_filler(edit self) {
  fillers: List<Text> = if @rng.chance(0.3) { marker_parts } else { ["x", "+", " ", "©", "😀"] }
  @text.add(pick(edit @rng, fillers))
}

test "most random literals have an end, so that their parts are compared" {
  var ended = 0
  for seed in 0..200 {
    var writer = Writer.new(u64(seed))
    _ = Parser.new(writer.syntax).parse(writer.next_literal(), 0) catch _ { continue }
    ended += 1
  }

  expect ended > 100
}
