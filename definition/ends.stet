// Where a string, a hole, a bracket or a comment ends.

import ./steps { Scope }

pub spec data Range { start: Int, end: Int }

// The marker that closes the place that's open at `at`, or none if it's never closed. Whatever
// opens inside it is passed over whole, to its own end, so nothing in there can close the place
// around it.
pub spec fn closer_from(scope: Scope, at: Int) -> Range? {
  decreases max(scope.source.size - at, 0)
  claim if result is some(closer) { 0 <= at <= closer.start < closer.end <= scope.source.size }

  step = scope.step_at(at)
  match step.kind {
    :close => Range { start: at, end: step.end }
    :cut_off | :stray_closer => none
    :open(place) => closer_from(scope, (try closer_from(Scope { ..scope, place }, step.end)).end)
    else => closer_from(scope, step.end)
  }
}
