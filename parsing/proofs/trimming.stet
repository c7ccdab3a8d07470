// Why cutting the blanks off a token that ends its line takes just the items that the definition
// does.

part of trimming

// What trimming leaves of the token's items.
spec fn left_of(source: Str, token: Token) -> [Item] {
  require source.size <= Size.max_items() and token.fits(source)

  if token.kind is :plain | :blanks and line_break_size(source, token.span.end) > 0 {
    as_written(source, token.span.start, without_last_blanks(source, token.span).end)
  } else {
    token.items(source)
  }
}

proof fn token_is_trimmed(interior: Interior, source: Str, token: Token) {
  spec string = interior.scope
  spec start = interior.start

  require string.source == source and token.fits(source) and is_classified(string, start, token)

  claim token.items(source).filter(item => not is_trailing(string, start, item))
    == left_of(source, token)

  unfold is_classified(string, start, token)
  if token.kind is :plain | :blanks and line_break_size(source, token.span.end) > 0 {
    cut = without_last_blanks(source, token.span).end
    written_parts_join(source, token.span.start, cut, token.span.end)
    prove every item in as_written(source, token.span.start, cut) {
      not is_trailing(string, start, item)
    }

    prove every item in as_written(source, cut, token.span.end) { is_trailing(string, start, item) }
  } else {
    prove every item in token.items(source) { not is_trailing(string, start, item) }
  }
}
