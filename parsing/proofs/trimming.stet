// Why cutting the blanks off a token that ends its line takes just the items that the definition
// does, and why that does no harm.

part of trimming

// What trimming leaves of the token's items.
spec fn left_of(source: [u8], token: Token) -> [Item] {
  if token.kind is :plain | :blanks {
    as_written(source, token.span.start, trimmed_end(source, token.span))
  } else {
    token.items(source)
  }
}

spec fn trimmed_end(source: [u8], text: Span) -> Int {
  if line_break_size(source, text.end) == 0 { return text.end }
  blanks_start(source, text.start, text.end)
}

// Where the blanks that are last between `start` and `end` begin.
spec fn blanks_start(source: [u8], start: Int, end: Int) -> Int {
  require start <= end
  decreases end - start
  claim start <= result <= end and (result == start or not is_blank(source, result - 1))
  claim every at in result..end { is_blank(source, at) }

  if start < end and is_blank(source, end - 1) { blanks_start(source, start, end - 1) } else { end }
}

proof fn token_is_trimmed(interior: Interior, token: Token) {
  spec string = interior.scope

  require is_classified(string, interior.start, token)

  claim token.items(string.source).filter(item => not is_trailing(string, interior.start, item))
    == left_of(string.source, token)

  if token.kind is :plain | :blanks {
    text_is_trimmed(interior, token, token.span.end)
  } else {
    prove every item in token.items(string.source) { not is_trailing(string, interior.start, item) }
  }
}

proof fn text_is_trimmed(interior: Interior, token: Token, end: Size) {
  spec string = interior.scope
  spec start = token.span.start

  require token.kind is :plain | :blanks and is_classified(string, interior.start, token)
  require start <= end <= token.span.end
  decreases end

  spec cut = trimmed_end(string.source, token.span)
  claim as_written(string.source, start, end)
      .filter(item => not is_trailing(string, interior.start, item))
    == as_written(string.source, start, min(end, cut))

  if end == start { return }
  text_is_trimmed(interior, token, end - 1)
  prove every item in written_at(string.source, end - 1) {
    is_trailing(string, interior.start, item) == (cut < end)
  }
}

// Trimming changes no hole or mistake, and nothing at all in a style that doesn't ask for it. It
// only takes a space or a tab, and only if nothing that can be seen follows that on its line.
pub proof fn trimming_takes_only_stray_blanks(
  syntax: Syntax,
  source: [u8],
  at: Int,
  items: [Item],
) {
  require style_at(syntax, source, at) is not none
  decreases items.size

  spec left = after_trimming(syntax, source, at, items)
  claim left.filter(item => item.what is not :char(_))
    == items.filter(item => item.what is not :char(_))
  claim if style_at(syntax, source, at) is some(style) and not style.trims_line_ends {
    left == items
  }

  claim every item in items {
    left.has(item)
      or is_blank(source, item.start)
        and item.end == item.start + 1
        and line_break_size(source, blanks_end(source, item.start)) > 0
  }

  if items.size > 0 {
    trimming_takes_only_stray_blanks(syntax, source, at, items[..items.size - 1])
  }
}
