// Why adding to a piece adds just those characters, and leaves the earlier ones alone.

part of piece

spec fn Piece.grew_from(self, before: Piece) -> Bool {
  before.text.bytes.is_prefix_of(@text.bytes)
    and before.runs.size <= @runs.size
    and every index, run in before.runs { @runs[index].grew_from(run) }
}

spec fn Run.grew_from(self, before: Run) -> Bool {
  self == before
    or @is_copy
      and before.is_copy
      and @start == before.start
      and @end >= before.end
      and @source.start == before.source.start
}

proof fn source_is_in_run(piece: Piece, index: Int, offset: Size) {
  require 0 <= index < piece.runs.size and piece.text.is_boundary(offset)
  require piece.runs[index].start <= offset < piece.runs[index].end
  claim piece.source_of(offset) is some(span)
    and piece.runs[index].gives(piece.text.bytes, offset, span)
}

// A character is the same wherever its bytes are copied to.
proof fn same_code_point(original: Str, at: Int, copied: [u8], offset: Int, size: Int) {
  require 0 <= at
    and 0 <= offset
    and 0 < size <= copied.size - offset
    and original.is_boundary(at + size)
  require every byte in 0..size { original[at + byte] == copied[offset + byte] }
  claim code_point_at(copied, offset) == code_point_at(original, at)
  claim copied[offset] == original[at]

  if original.is_boundary(at) { char_at_boundary(original, at) }
}

proof fn earlier_items_stay(before: Piece, after: Piece, end: Size) {
  require after.grew_from(before) and end <= before.text.size
  decreases end
  claim after.items_before(end) == before.items_before(end)

  if end == 0 { return }
  offset = end - 1
  earlier_items_stay(before, after, offset)
  same_code_point(before.text, offset, after.text.bytes, offset, before.text.size - offset)
  if before.source_of(offset) is some(span)
      and before.runs.find_where(run => run.gives(before.text.bytes, offset, span)) is some(index) {
    source_is_in_run(after, index, offset)
  }
}

// True if the piece's text from `offset` on is a copy of the span, and its last run says so.
spec fn Piece.ends_with_copy(self, offset: Int, source: Str, span: Span) -> Bool {
  0 <= offset <= @text.size
    and span.fits(source)
    and @text.bytes[offset..] == source.bytes[span.start..span.end]
    and @runs.last() is some(run)
    and run.is_copy
    and run.start <= offset
    and run.source.end == span.end
}

proof fn copy_is_as_written(piece: Piece, start: Size, source: Str, span: Span, size: Size) {
  require piece.ends_with_copy(start, source, span) and size <= span.end - span.start
  decreases size
  claim piece.items_before(start + size)
    == piece.items_before(start) + as_written(source, span.start, span.start + size)

  if size == 0 { return }
  copy_is_as_written(piece, start, source, span, size - 1)
}

proof fn encoding_reads_back(before: [u8], value: Char) {
  claim code_point_at(before + utf8_of(Int(value)), before.size) == Int(value)
}

proof fn one_item_per_character(piece: Piece, offset: Size) {
  require offset < piece.text.size and piece.text.is_boundary(offset)

  spec end = offset + utf8_width(piece.text[offset])
  claim piece.items_before(end) == piece.items_before(offset) + piece.item_at(offset)

  char_at_boundary(piece.text, offset)
  prove every inner in offset + 1..end + 1 {
    piece.items_before(inner) == piece.items_before(offset + 1)
  }
}
