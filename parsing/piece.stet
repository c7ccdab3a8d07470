// Decoded text that remembers where each of its characters came from.

import ./span { Span }

// A stretch of decoded text, with no hole or mistake in it. The runs cover the text, in order.
pub type Piece { pub readonly text: Text, runs: List<Run> }

// The bytes from `start` to `end` of a piece's text. They're either a copy of `source`, or the one
// character that all of `source` stands for. So text without escapes needs no entry per character.
data Run { start: Size, end: Size, source: Span, is_copy: Bool }

// A decoded character, and the source text that produced it.
pub data Character { value: Char, source: Span }

internal fn Piece.empty() -> Piece { Piece { text: "", runs: [] } }

// Appends a span of the source, as it's written there.
internal fn Piece.add_copy(edit self, source: Str, span: Span) {
  require source.is_boundary(span.start) and source.is_boundary(span.end)

  start = @text.size
  @text.add(span.text_in(source))

  if edit @runs.last() is some(last) and last.is_copy and last.source.end == span.start {
    last.end = @text.size
    last.source = Span { start: last.source.start, end: span.end }
  } else {
    @runs.push(Run { start, end: @text.size, source: span, is_copy: true })
  }
}

// Appends the character that a span of the source stands for.
internal fn Piece.add_decoded(edit self, value: Char, span: Span) {
  start = @text.size
  @text.push_char(value)
  @runs.push(Run { start, end: @text.size, source: span, is_copy: false })
}

// Returns the source of the character that starts at byte `offset` of the text, or none if no
// character starts there.
pub fn Piece.source_of(self, offset: Int) -> Span? {
  (_, size) = try @text.bytes.decode_char(offset)
  run = @runs[@runs.partition_point(run => run.end <= offset)]
  if not run.is_copy { return run.source }

  start = run.source.start + (offset - run.start)
  Span { start, end: start + size }
}

// Returns the source of `text[start..end]`, from its first character to its last, with any margins
// between them. Returns none unless that's one or more whole characters.
pub fn Piece.source_of_range(self, start: Int, end: Int) -> Span? {
  var range = try @text.slice(start, end)
  _ = try range.next_back()
  first = try @source_of(start)
  last = try @source_of(start + range.size)
  Span { start: first.start, end: last.end }
}

// Lists the text's characters, each with its source.
pub fn Piece.characters(self) -> List<Character> {
  var characters = List<Character>(), offset = 0
  while @text.bytes.decode_char(offset) is some((value, size)) {
    source = @source_of(offset) else panic("every character has a source")
    characters.push(Character { value, source })
    offset += size
  }

  characters
}
