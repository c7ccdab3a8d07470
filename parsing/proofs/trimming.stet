// Why cutting the blanks off a token that ends its line takes just the items that the definition
// does, and why that does no harm.

part of trimming

// What trimming leaves of the token's items.
spec fn left_of(source: Str, token: Token) -> [Item] {
  require source.size <= Size.max_items() and token.fits(source)

  if token.kind is :plain | :blanks and line_break_size(source, token.span.end) > 0 {
    as_written(source, token.span.start, without_last_blanks(source, token.span).end)
  } else {
    token.items(source)
  }
}

proof fn token_is_trimmed(interior: Interior, source: Str, token: Token) {
  spec string = interior.scope
  spec start = interior.start

  require string.source == source and token.fits(source) and is_classified(string, start, token)

  claim token.items(source).filter(item => not is_trailing(string, start, item))
    == left_of(source, token)

  unfold is_classified(string, start, token)
  if token.kind is :plain | :blanks and line_break_size(source, token.span.end) > 0 {
    cut = without_last_blanks(source, token.span).end
    written_parts_join(source, token.span.start, cut, token.span.end)
    prove every item in as_written(source, token.span.start, cut) {
      not is_trailing(string, start, item)
    }

    prove every item in as_written(source, cut, token.span.end) { is_trailing(string, start, item) }
  } else {
    prove every item in token.items(source) { not is_trailing(string, start, item) }
  }
}

// Trimming changes no hole or mistake, and nothing at all in a style that doesn't ask for it. It
// only takes a space or a tab, and only if nothing that can be seen follows that on its line.
pub proof fn trimming_takes_only_stray_blanks(
  syntax: Syntax,
  source: [u8],
  at: Int,
  items: [Item],
) {
  require style_at(syntax, source, at) is not none
  decreases items.size

  spec left = after_trimming(syntax, source, at, items)
  claim left.filter(item => item.what is not :char(_))
    == items.filter(item => item.what is not :char(_))
  claim if style_at(syntax, source, at) is some(style) and not style.trims_line_ends {
    left == items
  }

  claim every item in items {
    left.has(item)
      or is_blank(source, item.start)
        and item.end == item.start + 1
        and line_break_size(source, blanks_end(source, item.start)) > 0
  }

  if items.size > 0 {
    trimming_takes_only_stray_blanks(syntax, source, at, items[..items.size - 1])
  }
}
