// Why scanning a hole by tokens or by rules finds what the definition does.

part of broken_holes

spec fn is_open(grammar: Grammar, source: Str, frame: Frame) -> Bool {
  frame.context < grammar.contexts.size
    and frame.opener.fits(source)
    and frame.opener.start < frame.opener.end
}

spec fn Nesting.is_in(self, grammar: Grammar) -> Bool {
  every context in @brackets { context < grammar.contexts.size }
}

// The open brackets, as the definition lists them.
spec fn Nesting.places(self, grammar: Grammar) -> [Place] {
  require @is_in(grammar)

  @brackets.map(context => grammar.contexts[context].place)
}

proof fn text_breaks_no_line(hole: Scope, brackets: [Place], start: Int, end: Int) {
  require is_text(Scope { ..hole, place: brackets.last() else hole.place }, start, end)
  decreases max(end - start, 0)
  claim breaks_line(hole, brackets, start) == breaks_line(hole, brackets, end)

  if start < end {
    next = Scope { ..hole, place: brackets.last() else hole.place }.step_at(start).end
    text_breaks_no_line(hole, brackets, next, end)
  }
}
