// Why reading tokens, with a list of what's open, finds the end that the definition does.

part of extent

pub spec fn scope_of(grammar: Grammar, source: Str, context: Size) -> Scope {
  require context < grammar.contexts.size

  Scope { syntax: grammar.syntax, source, place: grammar.contexts[context].place }
}

// The marker that closes the first of `outer`, if `inner` closes what's open in the last of them.
spec fn outermost_closer(grammar: Grammar, source: Str, outer: [Frame], inner: Range?) -> Range? {
  require every frame in outer { frame.context < grammar.contexts.size }
  decreases outer.size

  at = (try inner).end
  frame = outer.last() else return inner
  closer = closer_from(scope_of(grammar, source, frame.context), at)
  outermost_closer(grammar, source, outer[..outer.size - 1], closer)
}

proof fn text_closes_nothing(scope: Scope, start: Int, end: Int) {
  require is_text(scope, start, end)
  decreases max(end - start, 0)
  claim closer_from(scope, start) == closer_from(scope, end)

  if start < end { text_closes_nothing(scope, scope.step_at(start).end, end) }
}

// This is the definition of `closer_from`, a token at a time.
pub proof fn closer_after(grammar: Grammar, source: Str, context: Size, token: Token) {
  require context < grammar.contexts.size

  spec scope = scope_of(grammar, source, context)

  require token.is_read_in(scope)
  require if token.kind is :open(inner, place) {
    any rule in grammar.contexts[context].rules { rule.opens(inner, place) }
  }

  claim if token.kind is :open(inner, place) {
    inner < grammar.contexts.size and scope_of(grammar, source, inner) == Scope { ..scope, place }
  }

  claim closer_from(scope, token.span.start) == match token.kind {
    :close => some(token.span.range())
    :cut_off | :stray_closer => none
    :open(_, place) => match closer_from(Scope { ..scope, place }, token.span.end) {
      some(inner) => closer_from(scope, inner.end)
      none => none
    }
    else => closer_from(scope, token.span.end)
  }

  if token.kind is :plain | :blanks { text_closes_nothing(scope, token.span.start, token.span.end) }
}
