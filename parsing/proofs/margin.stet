// Why removing the margin from tokens gives what the definition does, which works on the source.

part of margin

// What the definition sees where the token at `index` starts, or at the closing quote.
proof fn line_at(interior: Interior, tokens: [Token], index: Size) {
  require interior.is_read_as(tokens) and index <= tokens.size

  spec at = interior.position(tokens, index)
  spec next = after_blanks(tokens, index)
  spec end = interior.position(tokens, next)
  claim blanks_end(interior.scope.source, at) == end
  claim is_closing_line(interior.scope, at) == (next == tokens.size)
  claim (interior.scope.step_at(end).kind is :line_break)
    == (next < tokens.size and tokens[next].kind is :line_break)
  claim if next < tokens.size and tokens[next].kind is :line_break {
    interior.scope.step_at(end).end == tokens[next].span.end
  }
}

spec fn after_blanks(tokens: [Token], index: Size) -> Int {
  if index < tokens.size and tokens[index].kind is :blanks { index + 1 } else { index }
}

proof fn text_is_kept(scope: Scope, margin: [u8], start: Int, end: Int) {
  require is_text(scope, start, end)
  decreases max(end - start, 0)
  claim margin_from(scope, start) == margin_from(scope, end)
  claim dedented_from(scope, margin, start, false)
    == as_written(scope.source, start, end) + dedented_from(scope, margin, end, false)

  if start < end {
    next = scope.step_at(start).end
    text_is_kept(scope, margin, next, end)
    written_parts_join(scope.source, start, next, end)
  }
}

// True if the token at `index` ends the line before the closing quote's, and that sets a margin.
spec fn ends_last_line(tokens: [Token], index: Int) -> Bool {
  0 <= index < tokens.size
    and tokens[index].ends_line()
    and (index + 1 == tokens.size or index + 2 == tokens.size and tokens[index + 1].kind is :blanks)
}

proof fn margin_is_on_last_line(interior: Interior, tokens: [Token], index: Size) {
  require interior.is_read_as(tokens) and index <= tokens.size <= Size.max_items()
  decreases tokens.size - index

  spec line_end = if ends_last_line(tokens, tokens.size - 1) {
    tokens.size - 1
  } else {
    tokens.size - 2
  }

  spec margin = margin_from(interior.scope, interior.position(tokens, index))
  claim if index <= line_end and ends_last_line(tokens, line_end) {
    margin == Range { start: tokens[line_end].span.end, end: interior.end }
  } else {
    margin is none
  }

  if index == tokens.size { return }
  token = tokens[index]
  margin_is_on_last_line(interior, tokens, index + 1)
  line_at(interior, tokens, index + 1)
  if token.kind is :plain | :blanks {
    text_is_kept(interior.scope, [], token.span.start, token.span.end)
  }
}

// What the definition gives for the tokens from `index` on.
spec fn remaining(interior: Interior, tokens: [Token], margin: [u8], index: Int) -> [Item] {
  starts = 0 < index <= tokens.size and tokens[index - 1].ends_line()
  dedented_from(interior.scope, margin, interior.position(tokens, index), starts)
}

// Once a line's indentation is dealt with, a token stands for what it would without a margin.
proof fn within_line(interior: Interior, tokens: [Token], margin: [u8], index: Size) {
  require interior.is_read_as(tokens) and index <= tokens.size <= Size.max_items()

  spec found = dedented_from(interior.scope, margin, interior.position(tokens, index), false)
  claim if index == tokens.size or ends_last_line(tokens, index) {
    found.is_empty()
  } else {
    found
      == tokens[index].items(interior.scope.source) + remaining(interior, tokens, margin, index + 1)
  }

  if index == tokens.size { return }
  token = tokens[index]
  line_at(interior, tokens, index + 1)
  if token.kind is :plain | :blanks {
    text_is_kept(interior.scope, margin, token.span.start, token.span.end)
  }
}

proof fn nothing_follows_content(interior: Interior, tokens: [Token], margin: [u8], index: Size) {
  require interior.is_read_as(tokens) and index <= tokens.size <= Size.max_items()
  require index == tokens.size
    or ends_last_line(tokens, index - 1)
    or ends_last_line(tokens, index) and tokens[index].kind is :line_break
  claim remaining(interior, tokens, margin, index).is_empty()
}

// What's left of the token at `index`, once the margin is removed.
spec fn left_of(source: [u8], tokens: [Token], margin: [u8], index: Size) -> [Item] {
  require index < tokens.size

  token = tokens[index]
  if margin.is_empty()
      or index == 0
      or not tokens[index - 1].ends_line()
      or token.kind is :line_break {
    return token.items(source)
  }

  Span { start, end } = token.span
  what = What.mistake(:missing_margin)
  if token.kind is not :blanks {
    return [Item { what, start, end: start }] + token.items(source)
  }

  if start + margin.size <= end and appears_at(source, margin, start) {
    return as_written(source, start + margin.size, end)
  }

  if index + 1 < tokens.size and tokens[index + 1].kind is :line_break {
    []
  } else {
    [Item { what, start, end }]
  }
}

proof fn content_follows_token(interior: Interior, tokens: [Token], margin: [u8], index: Size) {
  require interior.is_read_as(tokens) and index < tokens.size <= Size.max_items()
  require not ends_last_line(tokens, index - 1)
  require not ends_last_line(tokens, index) or tokens[index].kind is :line_join
  claim remaining(interior, tokens, margin, index)
    == left_of(interior.scope.source, tokens, margin, index)
      + remaining(interior, tokens, margin, index + 1)

  token = tokens[index]
  line_at(interior, tokens, index)
  within_line(interior, tokens, margin, index)
  if ends_last_line(tokens, index) { nothing_follows_content(interior, tokens, margin, index + 1) }
  unfold token.is_element_in(interior.scope)
  unfold token.is_layout_in(interior.scope)
  unfold dedented_from(interior.scope, margin, token.span.start, true)
  if token.kind is :blanks and token.span.start + margin.size <= token.span.end {
    text_is_kept(interior.scope, margin, token.span.start + margin.size, token.span.end)
  }
}

proof fn layout_is_whitespace(source: Str, tokens: [Token]) {
  require is_body(source, tokens, 0, source.size)
  claim every token in tokens {
    if token.kind is :blanks | :line_break {
      every item in token.items(source) { item.is_whitespace_in(source) }
    }
  }
}

proof fn items_come_from_tokens(source: [u8], tokens: [Token]) {
  decreases tokens.size
  claim every item in items_of(source, tokens) {
    any token in tokens { token.items(source).has(item) }
  }

  claim every token in tokens {
    every item in token.items(source) { items_of(source, tokens).has(item) }
  }

  if tokens.last() is some(last) {
    earlier = tokens[..tokens.size - 1]
    items_come_from_tokens(source, earlier)
  }
}
