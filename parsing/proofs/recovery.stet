// Why reading tokens makes the guesses that the definition does.

part of recovery

spec fn has_guess(items: [Item]) -> Bool {
  any item in items { item.what is :mistake(problem) and problem.is_guess() }
}

proof fn text_needs_no_guess(string: Scope, start: Int, end: Int, broken_holes: Int) {
  require is_text(string, start, end) and broken_holes < max_broken_holes
  decreases max(end - start, 0)
  claim guess_from(string, start, broken_holes)
    == guess_from(string, end, broken_holes).after(as_written(string.source, start, end))

  if start < end {
    next = string.step_at(start).end
    text_needs_no_guess(string, next, end, broken_holes)
    written_parts_join(string.source, start, next, end)
  }
}

// This is the definition of `guess_from`, a token at a time, for all but holes.
proof fn guess_after(string: Scope, token: Token, broken_holes: Int) {
  require token.is_read_in(string) and broken_holes < max_broken_holes

  spec guess = guess_from(string, token.span.start, broken_holes)
  claim match token.kind {
    :close => guess == Guess { items: [], end: token.span.end }
    :cut_off | :stray_closer => guess == guess_from(string, token.span.start, max_broken_holes)
    :open(_, _) => true
    else =>
      guess == guess_from(string, token.span.end, broken_holes).after(token.items(string.source))
  }

  if token.kind is :plain | :blanks {
    text_needs_no_guess(string, token.span.start, token.span.end, broken_holes)
  }
}
