// Decoded text that remembers where each of its characters came from.

part proofs/piece

import ../definition/items { Item, as_written, code_point_at }
import ./span { Span, char_at_boundary }

// A stretch of decoded text, with no hole or mistake in it. The runs cover the text, in order.
pub type Piece { pub readonly text: Text, runs: List<Run> }
  claim every index, run in @runs {
    run.start == (if index == 0 { 0 } else { @runs[index - 1].end }) and run.fits(@text.bytes)
  }
  claim @text.size == if @runs.is_empty() { 0 } else { @runs[@runs.size - 1].end }
  claim every later in 0..@runs.size {
    every earlier in 0..later {
      @runs[earlier].end <= @runs[later].start
        and @runs[earlier].source.end <= @runs[later].source.start
    }
  }

Piece is Equal

// The bytes from `start` to `end` of a piece's text. They're either a copy of `source`, or the one
// character that all of `source` stands for. So text without escapes needs no entry per character.
data Run { start: Size, end: Size, source: Span, is_copy: Bool }

spec fn Run.fits(self, text: [u8]) -> Bool {
  @start < @end <= text.size
    and text.is_boundary(@start)
    and if @is_copy {
      @source.end - @source.start == @end - @start
    } else {
      @source.start < @source.end and @end - @start == utf8_width(text[@start])
    }
}

// True if the run has the character at `offset`, and says that it came from `span`.
spec fn Run.gives(self, text: [u8], offset: Int, span: Span) -> Bool {
  @start <= offset < @end <= text.size
    and if @is_copy {
      span.start == @source.start + (offset - @start)
        and span.end == span.start + utf8_width(text[offset])
        and span.end <= @source.end
    } else {
      offset == @start and span == @source
    }
}

// Where in the source the piece starts and ends. Both are 0 if it's empty.
internal spec fn Piece.start(self) -> Int {
  if @runs.is_empty() { 0 } else { @runs[0].source.start }
}

internal spec fn Piece.end(self) -> Int {
  if @runs.is_empty() { 0 } else { @runs[@runs.size - 1].source.end }
}

// The text's characters, each with the span that `source_of` gives it.
internal spec fn Piece.items(self) -> List<Item> { @items_before(@text.size) }

spec fn Piece.items_before(self, end: Size) -> List<Item> {
  claim every item in result { item.what is :char(_) }

  if end == 0 { [] } else { @items_before(end - 1) + @item_at(end - 1) }
}

spec fn Piece.item_at(self, offset: Size) -> List<Item> {
  code_point = code_point_at(@text.bytes, offset) else return []
  source = @source_of(offset) else return []
  [source.item(:char(code_point))]
}

// A decoded character, and the source text that produced it.
pub data Character { value: Char, source: Span }

spec fn Character.as_item(self) -> Item { @source.item(:char(Int(@value))) }

internal fn Piece.empty() -> Piece {
  claim result.text.is_empty() and result.end() == 0

  Piece { text: "", runs: [] }
}

// Appends a span of the source, as it's written there.
internal fn Piece.add_copy(edit self, source: Str, span: Span) {
  require source.is_boundary(span.start) and source.is_boundary(span.end)
  require span.start < span.end
  proved require @end() <= span.start
  claim @items() == (old self).items() + as_written(source, span.start, span.end)
  claim @text.size > 0 and @end() == span.end
  claim @start() == if old @text.size == 0 { span.start } else { (old self).start() }

  start = @text.size
  @text.add(span.text_in(source))

  if edit @runs.last() is some(last) and last.is_copy and last.source.end == span.start {
    last.end = @text.size
    last.source = Span { start: last.source.start, end: span.end }
  } else {
    @runs.push(Run { start, end: @text.size, source: span, is_copy: true })
  }

  proof earlier_items_stay(old self, self, start)
  proof copy_is_as_written(self, start, source, span, span.end - span.start)
}

// Appends the character that a span of the source stands for.
internal fn Piece.add_decoded(edit self, value: Char, span: Span) {
  proved require @end() <= span.start < span.end
  claim @items() == (old self).items() + [span.item(:char(Int(value)))]
  claim @text.size > 0 and @end() == span.end
  claim @start() == if old @text.size == 0 { span.start } else { (old self).start() }

  start = @text.size
  @text.push_char(value)
  @runs.push(Run { start, end: @text.size, source: span, is_copy: false })

  proof {
    earlier_items_stay(old self, self, start)
    encoding_reads_back((old self).text.bytes, value)
    one_item_per_character(self, start)
  }
}

// Returns the source of the character that starts at byte `offset` of the text, or none if no
// character starts there.
pub fn Piece.source_of(self, offset: Int) -> Span? {
  claim (result is not none) == (offset < @text.size and @text.is_boundary(offset))
  claim if result is some(span) { @start() <= span.start < span.end <= @end() }
  claim if result is some(span) {
    any run in @runs { run.gives(@text.bytes, offset, span) }
  }

  claim never panics

  prove if offset < @text.size and @text.is_boundary(offset) {
    utf8_whole(@text.bytes, offset)
  } by {
    char_at_boundary(@text, offset)
  }

  (_, size) = try @text.bytes.decode_char(offset)
  run = @runs[@runs.partition_point(run => run.end <= offset)]
  if not run.is_copy { return run.source }

  start = run.source.start + (offset - run.start)
  Span { start, end: start + size }
}

// Returns the source of `text[start..end]`, from its first character to its last, with any margins
// between them. Returns none unless that's one or more whole characters.
pub fn Piece.source_of_range(self, start: Int, end: Int) -> Span? {
  claim (result is not none)
    == (start < end and @text.is_boundary(start) and @text.is_boundary(end))
  claim if result is some(span) {
    @source_of(start)?.start == span.start and every last in start..end {
      if @text.is_boundary(last) and last + utf8_width(@text[last]) == end {
        @source_of(last)?.end == span.end
      }
    }
  }

  var range = try @text.slice(start, end)
  _ = try range.next_back()
  first = try @source_of(start)
  last = try @source_of(start + range.size)
  Span { start: first.start, end: last.end }
}

// Lists the text's characters, each with its source.
pub fn Piece.characters(self) -> List<Character> {
  claim result.map(character => character.as_item()) == @items()
  claim terminates

  var characters = List<Character>(), offset = 0
  while @text.bytes.decode_char(offset) is some((value, size)) {
    invariant @text.is_boundary(offset)
    invariant characters.map(character => character.as_item()) == @items_before(offset)
    decreases @text.size - offset

    proof char_at_boundary(@text, offset)
    proof one_item_per_character(self, offset)
    prove code_point_at(@text.bytes, offset) == Int(value)

    source = @source_of(offset) else panic("every character has a source")
    characters.push(Character { value, source })
    offset += size
  }

  characters
}
