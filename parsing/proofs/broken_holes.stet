// Why scanning a hole by tokens or by rules finds what the definition does.

part of broken_holes

spec fn is_open(grammar: Grammar, source: Str, frame: Frame) -> Bool {
  frame.context < grammar.contexts.size
    and frame.opener.fits(source)
    and frame.opener.start < frame.opener.end
}

// True if the contexts are the ones for these places.
spec fn are_contexts_for(grammar: Grammar, contexts: [Size], places: [Place]) -> Bool {
  contexts.size == places.size and every index, context in contexts {
    context < grammar.contexts.size and grammar.contexts[context].place == places[index]
  }
}

proof fn text_breaks_no_line(hole: Scope, brackets: [Place], start: Int, end: Int) {
  require is_text(Scope { ..hole, place: brackets.last() else hole.place }, start, end)
  decreases max(end - start, 0)
  claim breaks_line(hole, brackets, start) == breaks_line(hole, brackets, end)

  if start < end {
    next = Scope { ..hole, place: brackets.last() else hole.place }.step_at(start).end
    text_breaks_no_line(hole, brackets, next, end)
  }
}
