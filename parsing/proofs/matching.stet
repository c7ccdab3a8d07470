// Why trying a context's rules in order finds the marker that the definition does.

part of matching

// True if the context is the one for reading `source` in this scope.
pub spec fn is_context_for(context: Context, source: Str, scope: Scope) -> Bool {
  scope.source == source and scope.place == context.place and context.follows(scope.syntax)
}

pub spec fn first_rule(context: Context, source: [u8], at: Int) -> Marker? {
  letters = context.letters()
  closer = context.closer.as_marker()
  inner = markers.first_at(markers_of(context.rules), source, at, letters)
  if closer.is_at(source, at, letters) and closer.text.size >= (inner?.text.size else 0) {
    return closer
  }

  inner else markers.first_at(markers_of(context.stray_closers), source, at, letters)
}

pub proof fn first_rule_wins(context: Context, source: Str, scope: Scope, at: Int) {
  require is_context_for(context, source, scope)
  claim first_rule(context, source, at) == markers.marker_at(scope.syntax, scope.place, source, at)
  claim context.letters() == markers.letters_in(scope.syntax, scope.place)
  claim (context.kind is :string(:single, _))
    == (scope.place is :string(style) and style.lines is :single)

  written = markers.inner_markers(scope.syntax, scope.place)
  first_is_longest(markers_of(context.rules), written, source, at, context.letters())
}
