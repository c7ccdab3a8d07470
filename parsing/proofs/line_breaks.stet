// Why no literal ends between a CR and its LF, whether its end is true or guessed.

import ../../definition/ends { closer_from }
import ../../definition/guesses {
  end_of_line, ends_line, guess_from, guessed_closer, written_closer,
}
import ../../definition/items { element_at }
import ../../definition/literals { guess_at, true_end }
import ../../definition/markers { Marker, Place, letters_in, marker_at, markers_in, style_at }
import ../../definition/steps { Scope, cuts_line_break }
import ../../definition/syntaxes { has_usable_inside, is_marker, is_usable }
import ../../definition/words { is_in_word, word_end }
import ../syntax { Syntax }

pub proof fn no_end_cuts_a_line_break(syntax: Syntax, source: [u8], at: Int) {
  require is_usable(syntax)
  claim if true_end(syntax, source, at) is some(end) { not cuts_line_break(source, end) }
  claim if guess_at(syntax, source, at) is some(guess) { not cuts_line_break(source, guess.end) }

  style = style_at(syntax, source, at) else return
  string = Scope { syntax, source, place: :string(style) }
  closer_cuts_none(string, at + style.open.size)
  guess_cuts_none(string, at + style.open.size, 0)
}

spec fn is_usable_place(syntax: Syntax, place: Place) -> Bool {
  opaque

  is_usable(syntax) and match place {
    :string(style) => has_usable_inside(syntax, style)
    :code(closer, _) => is_marker(closer)
    :comment(pair, _) => is_marker(pair.open) and is_marker(pair.close)
  }
}

// Only a line join's marker has a CR, and that's never its last byte.
spec fn is_usable_marker(syntax: Syntax, place: Place, marker: Marker) -> Bool {
  marker.text.last() != '\r' and match marker.role {
    :open(inner) => is_usable_place(syntax, inner)
    :escape(:hex_until(closer)) => is_marker(closer)
    :line_comment => place is :code(_, _)
    else => true
  }
}

proof fn marker_is_usable(scope: Scope, at: Int) {
  require is_usable_place(scope.syntax, scope.place)
  claim if marker_at(scope.syntax, scope.place, scope.source, at) is some(marker) {
    is_usable_marker(scope.syntax, scope.place, marker)
      and scope.source[at + marker.text.size - 1] != '\r'
  }

  Scope { syntax, place, .. } = scope
  unfold is_usable_place(syntax, place)
  prove every marker in markers_in(syntax, place) { is_usable_marker(syntax, place, marker) }
}

// A line comment does take the CR at its end.
proof fn step_cuts_none(scope: Scope, at: Int) {
  require is_usable_place(scope.syntax, scope.place)

  spec step = scope.step_at(at)
  claim if step.kind is :open(inner) { is_usable_place(scope.syntax, inner) }
  claim step.kind is :cut_off
    or step.kind is :text and scope.place is :code(_, _)
    or not cuts_line_break(scope.source, step.end)

  marker_is_usable(scope, at)
}

proof fn closer_cuts_none(scope: Scope, at: Int) {
  require is_usable_place(scope.syntax, scope.place)
  decreases max(scope.source.size - at, 0)
  claim if closer_from(scope, at) is some(closer) { not cuts_line_break(scope.source, closer.end) }

  step_cuts_none(scope, at)
  if element_at(scope, at) is some(element) { closer_cuts_none(scope, element.end) }
}

proof fn line_end_cuts_none(source: [u8], at: Int) {
  require 0 <= at <= source.size and not cuts_line_break(source, at)
  decreases source.size - at
  claim not cuts_line_break(source, end_of_line(source, at))

  if not ends_line(source, at) { line_end_cuts_none(source, at + 1) }
}

proof fn broken_hole_cuts_none(string: Scope, hole: Place, brackets: [Place], at: Int) {
  require is_usable_place(string.syntax, hole)
  require every bracket in brackets { is_usable_place(string.syntax, bracket) }
  require 0 <= at <= string.source.size and not cuts_line_break(string.source, at)
  decreases string.source.size - at
  claim not cuts_line_break(string.source, guessed_closer(string, hole, brackets, at).end)

  Scope { syntax, source, .. } = string
  if ends_line(source, at) { return }

  place = brackets.last() else hole
  marker_is_usable(Scope { ..string, place }, at)
  if marker_at(syntax, place, source, at) is some(marker) and marker.role is not :stray_closer {
    end = at + marker.text.size
    match marker.role {
      :close if brackets.is_empty() => {}
      :close => broken_hole_cuts_none(string, hole, brackets[..brackets.size - 1], end)
      :line_comment => line_end_cuts_none(source, end)
      :open(inner) if inner is :code(_, _) =>
        broken_hole_cuts_none(string, hole, brackets + [inner], end)
      :open(inner) => {
        nested = Scope { ..string, place: inner }
        closer_cuts_none(nested, end)
        if closer_from(nested, end) is some(closer) {
          broken_hole_cuts_none(string, hole, brackets, closer.end)
        }
      }
      else => broken_hole_cuts_none(string, hole, brackets, end)
    }

    return
  }

  if written_closer(Scope { ..string, place: hole }, at) is some(closer) {
    prove not cuts_line_break(source, closer.end)
    return
  }

  letters = letters_in(syntax, place)
  next = if is_in_word(letters, source, at) { word_end(letters, source, at) } else { at + 1 }
  prove if is_in_word(letters, source, next - 1) { source[next - 1] != '\r' }
  broken_hole_cuts_none(string, hole, brackets, next)
}

proof fn guess_cuts_none(string: Scope, at: Int, broken_holes: Int) {
  require is_usable_place(string.syntax, string.place) and string.place is :string(_)
  require not cuts_line_break(string.source, at)
  decreases max(string.source.size - at, 0)
  claim not cuts_line_break(string.source, guess_from(string, at, broken_holes).end)

  step = string.step_at(at)
  step_cuts_none(string, at)
  if step.kind is :open(hole) {
    closer_cuts_none(Scope { ..string, place: hole }, step.end)
    broken_hole_cuts_none(string, hole, [], step.end)
    guess_cuts_none(string, guessed_closer(string, hole, [], step.end).end, broken_holes + 1)
  }

  if element_at(string, at) is some(element) { guess_cuts_none(string, element.end, broken_holes) }
}
