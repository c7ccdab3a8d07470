const source = `aé\tb  c`

fn span(start: Size, end: Size) -> Span { Span { start, end } }

// The source with its escape decoded, and its two spaces left out.
fn sample() -> Piece {
  var piece = Piece.empty()
  piece.add_copy(source, span(0, 1))
  piece.add_copy(source, span(1, 3))
  piece.add_decoded('\t', span(3, 5))
  piece.add_copy(source, span(5, 6))
  piece.add_copy(source, span(8, 9))
  piece
}

test "each character maps to the text that produced it" {
  piece = sample()
  expect piece.text == "aé\tbc"
  expect piece.characters().map(each => each.value) == piece.text.char_list()
  expect piece.characters().map(each => each.source)
    == [span(0, 1), span(1, 3), span(3, 5), span(5, 6), span(8, 9)]
}

test "an offset where no character starts has no source" {
  expect sample().source_of(each(Int.min_value(), -1, 2, 6, Int.max_value())) is none
}

test "a range maps from its first character to its last" {
  expect sample().source_of_range(0, 3) == span(0, 3)
  expect sample().source_of_range(3, 4) == span(3, 5)
  expect sample().source_of_range(1, 6) == span(1, 9)
}

test "a range that isn't one or more whole characters has no source" {
  (start, end) = each((1, 1), (3, 1), (0, 2), (2, 4), (-1, 1), (0, 7))
  expect sample().source_of_range(start, end) is none
}
