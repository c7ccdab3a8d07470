// What the forgiving parse reads, in a literal that has no true end.

import ../parsing/mistake { Problem }
import ./ends { Range, closer_from }
import ./items { Item, What, element_at }
import ./markers { Place, closer_of, letters_in, marker_at }
import ./steps { Scope, line_break_size }
import ./words { is_in_word, word_end }

// A literal ends as unfinished once it has had this many broken holes. The parser and the tests'
// model each have their own number, so that a slip in one of the three is caught.
pub const broken_hole_limit = 20

// All that's written in a string, with no margin removed, and where the literal ends.
pub spec data Guess { items: List<Item>, end: Int }

pub spec fn Guess.after(self, earlier: [Item]) -> Guess {
  Guess { items: earlier + @items, end: @end }
}

// The rest of a string from `at`, if it has had this many broken holes.
pub spec fn guess_from(string: Scope, at: Int, broken_holes: Int) -> Guess {
  opaque

  decreases max(string.source.size - at, 0)

  unfinished = Guess { items: [mistake_at(:unfinished_literal, at)], end: at }
  if broken_holes >= broken_hole_limit { return unfinished }

  step = string.step_at(at)
  if step.kind is :close { return Guess { items: [], end: step.end } }
  if step.kind is :open(hole) and is_broken(string, hole, step.end) {
    closer = guessed_closer(string, hole, [], step.end)
    what = What.hole(Range { start: step.end, end: closer.start })
    items = [Item { what, start: at, end: closer.end }, mistake_at(:broken_hole, closer.end)]
    return guess_from(string, closer.end, broken_holes + 1).after(items)
  }

  element = element_at(string, at) else return unfinished
  guess_from(string, element.end, broken_holes).after(element.items)
}

spec fn mistake_at(problem: Problem, at: Int) -> Item {
  Item { what: :mistake(problem), start: at, end: at }
}

// True if the string's hole, whose code starts at `start`, is broken.
pub spec fn is_broken(string: Scope, hole: Place, start: Int) -> Bool {
  code = Scope { ..string, place: hole }
  is_single_line = string.place is :string(style) and style.lines is :single
  closer_from(code, start) is none or is_single_line and breaks_line(code, [], start)
}

// True if the rest of a hole has a line break outside its nested strings and comments. Here and
// below, `brackets` are those that are open at `at`, innermost last.
pub spec fn breaks_line(hole: Scope, brackets: [Place], at: Int) -> Bool {
  opaque

  decreases max(hole.source.size - at, 0)

  step = Scope { ..hole, place: brackets.last() else hole.place }.step_at(at)
  match step.kind {
    :line_break => true
    :cut_off | :stray_closer => false
    :close => brackets.size > 0 and breaks_line(hole, brackets[..brackets.size - 1], step.end)
    :open(place) if place is :code(_, _) => breaks_line(hole, brackets + [place], step.end)
    :open(place) => closer_from(Scope { ..hole, place }, step.end) is some(closer)
      and breaks_line(hole, brackets, closer.end)
    else => breaks_line(hole, brackets, step.end)
  }
}

// The marker that closes the string's broken hole, or an empty range where it ends without one.
pub spec fn guessed_closer(string: Scope, hole: Place, brackets: [Place], at: Int) -> Range {
  opaque

  require 0 <= at <= string.source.size
  decreases string.source.size - at
  claim at <= result.start <= result.end <= string.source.size

  Scope { syntax, source, .. } = string
  if ends_line(source, at) { return empty_range(at) }

  if marker_at(syntax, brackets.last() else hole, source, at) is some(marker)
      and marker.role is not :stray_closer {
    end = at + marker.text.size
    return match marker.role {
      :close if brackets.is_empty() => Range { start: at, end }
      :close => guessed_closer(string, hole, brackets[..brackets.size - 1], end)
      :line_comment => empty_range(end_of_line(source, end))
      :open(place) if place is :code(_, _) => guessed_closer(string, hole, brackets + [place], end)
      :open(place) => match closer_from(Scope { ..string, place }, end) {
        some(closer) => guessed_closer(string, hole, brackets, closer.end)
        none if written_closer(string, at) is none => empty_range(end_of_line(source, at))
        none => empty_range(at)
      }
      else => guessed_closer(string, hole, brackets, end)
    }
  }

  if written_closer(Scope { ..string, place: hole }, at) is some(closer) { return closer }
  letters = letters_in(syntax, brackets.last() else hole)
  next = if is_in_word(letters, source, at) { word_end(letters, source, at) } else { at + 1 }
  guessed_closer(string, hole, brackets, next)
}

// The place's closing marker, if it's at `at`, whatever other markers are there too.
pub spec fn written_closer(scope: Scope, at: Int) -> Range? {
  opaque

  claim if result is some(closer) { at == closer.start < closer.end <= scope.source.size }

  marker = closer_of(scope.syntax, scope.place)
  if not marker.is_at(scope.source, at, letters_in(scope.syntax, scope.place)) { return none }
  Range { start: at, end: at + marker.text.size }
}

pub spec fn end_of_line(source: [u8], at: Int) -> Int {
  require 0 <= at <= source.size
  decreases source.size - at
  claim at <= result <= source.size

  if ends_line(source, at) { at } else { end_of_line(source, at + 1) }
}

pub spec fn ends_line(source: [u8], at: Int) -> Bool {
  at == source.size or line_break_size(source, at) > 0
}

spec fn empty_range(at: Int) -> Range { Range { start: at, end: at } }
