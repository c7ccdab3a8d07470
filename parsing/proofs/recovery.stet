// Why reading tokens and rules makes the guesses that the definition does.

part of recovery

spec fn is_open(grammar: Grammar, source: Str, frame: Frame) -> Bool {
  frame.context < grammar.contexts.size
    and frame.opener.fits(source)
    and frame.opener.start < frame.opener.end
}

spec fn has_guess(items: [Item]) -> Bool {
  any item in items { item.what is :mistake(problem) and problem.is_guess() }
}

// True if the contexts are the ones for these places.
spec fn are_contexts_for(grammar: Grammar, contexts: [Size], places: [Place]) -> Bool {
  contexts.size == places.size and every index, context in contexts {
    context < grammar.contexts.size and grammar.contexts[context].place == places[index]
  }
}

proof fn text_breaks_no_line(hole: Scope, brackets: [Place], start: Int, end: Int) {
  require is_text(Scope { ..hole, place: brackets.last() else hole.place }, start, end)
  decreases max(end - start, 0)
  claim breaks_line(hole, brackets, start) == breaks_line(hole, brackets, end)

  if start < end {
    next = Scope { ..hole, place: brackets.last() else hole.place }.step_at(start).end
    text_breaks_no_line(hole, brackets, next, end)
  }
}

proof fn text_needs_no_guess(string: Scope, start: Int, end: Int, broken_holes: Int) {
  require is_text(string, start, end) and broken_holes < max_broken_holes
  decreases max(end - start, 0)
  claim guess_from(string, start, broken_holes)
    == guess_from(string, end, broken_holes).after(as_written(string.source, start, end))

  if start < end {
    next = string.step_at(start).end
    text_needs_no_guess(string, next, end, broken_holes)
    written_parts_join(string.source, start, next, end)
  }
}

// This is the definition of `guess_from`, a token at a time, for all but holes.
proof fn guess_after(string: Scope, token: Token, broken_holes: Int) {
  require token.is_read_in(string) and broken_holes < max_broken_holes

  spec guess = guess_from(string, token.span.start, broken_holes)
  claim match token.kind {
    :close => guess == Guess { items: [], end: token.span.end }
    :cut_off | :stray_closer => guess == guess_from(string, token.span.start, max_broken_holes)
    :open(_, _) => true
    else =>
      guess == guess_from(string, token.span.end, broken_holes).after(token.items(string.source))
  }

  if token.kind is :plain | :blanks {
    text_needs_no_guess(string, token.span.start, token.span.end, broken_holes)
  }
}
