// Why cutting the blanks off a token that ends its line takes just the items that the definition
// does.

part of trimming

// What trimming leaves of the token's items.
spec fn left_of(source: [u8], token: Token) -> [Item] {
  if token.kind is :plain | :blanks {
    as_written(source, token.span.start, trimmed_end(source, token.span))
  } else {
    token.items(source)
  }
}

spec fn trimmed_end(source: [u8], text: Span) -> Int {
  if line_break_size(source, text.end) == 0 { return text.end }
  blanks_start(source, text.start, text.end)
}

// Where the blanks that are last between `start` and `end` begin.
spec fn blanks_start(source: [u8], start: Int, end: Int) -> Int {
  require start <= end
  decreases end - start
  claim start <= result <= end and (result == start or not is_blank(source, result - 1))
  claim every at in result..end { is_blank(source, at) }

  if start < end and is_blank(source, end - 1) { blanks_start(source, start, end - 1) } else { end }
}

proof fn token_is_trimmed(interior: Interior, token: Token) {
  spec string = interior.scope

  require is_classified(string, interior.start, token)

  claim token.items(string.source).filter(item => not is_trailing(string, interior.start, item))
    == left_of(string.source, token)

  if token.kind is :plain | :blanks { text_is_trimmed(interior, token, token.span.end) }
}

proof fn text_is_trimmed(interior: Interior, token: Token, end: Size) {
  spec string = interior.scope
  spec start = token.span.start

  require token.kind is :plain | :blanks and is_classified(string, interior.start, token)
  require start <= end <= token.span.end
  decreases end

  spec cut = trimmed_end(string.source, token.span)
  claim as_written(string.source, start, end)
      .filter(item => not is_trailing(string, interior.start, item))
    == as_written(string.source, start, min(end, cut))

  if end == start { return }
  text_is_trimmed(interior, token, end - 1)
  prove every item in written_at(string.source, end - 1) {
    is_trailing(string, interior.start, item) == (cut < end)
  }
}
