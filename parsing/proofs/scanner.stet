// Why a run of blanks or of plain text is text by the definition too.

part of scanner

proof fn blanks_are_text(context: Context, source: Str, scope: Scope, start: Int, end: Int) {
  require is_context_for(context, source, scope) and 0 <= start <= end <= source.size
  require every at in start..end { blanks.has(source[at]) }
  decreases end - start
  claim is_text(scope, start, end)

  if start < end {
    first_rule_wins(context, source, scope, start)
    blanks_are_text(context, source, scope, start + 1, end)
  }
}

// True if no token could start between `start` and `end`, and no word runs past `end`.
spec fn is_unbroken(context: Context, source: [u8], start: Int, end: Int) -> Bool {
  0 <= start < end <= source.size
    and not is_inside_word(context.letters(), source, end)
    and every at in start + 1..end {
      not context.may_start_token[source[at]] or is_inside_word(context.letters(), source, at)
    }
}

proof fn plain_is_text(context: Context, source: Str, scope: Scope, start: Int, end: Int) {
  require is_context_for(context, source, scope) and is_unbroken(context, source, start, end)
  require not context.may_start_token[source[start]]
    or first_rule(context, source, start) is none and steps.line_break_size(source, start) == 0
  decreases end - start
  claim is_text(scope, start, end)

  first_rule_wins(context, source, scope, start)
  prove first_rule(context, source, start) is none
  step = scope.step_at(start)

  // A step takes a whole word, so it passes over the same false starts that the token does.
  prove step.kind is :text
    and step.end <= end
    and not is_inside_word(context.letters(), source, step.end)
  if step.end < end { plain_is_text(context, source, scope, step.end, end) }
}
