// Which spaces and tabs are removed in a style that trims the ends of its lines. Nothing else in
// the definition asks whether a style does.

import ./guesses { guessed_closer }
import ./items { Item, element_at }
import ./margins { blanks_end, is_blank }
import ./steps { Scope, line_break_size }

pub spec fn trims(string: Scope) -> Bool {
  string.place is :string(style) and style.trims_line_ends and style.lines is not :single
}

// What trimming leaves of a string's items. Here and below, `start` is the end of its opening
// quote.
pub spec fn trimmed(string: Scope, start: Int, items: [Item]) -> [Item] {
  if trims(string) { items.filter(item => not is_trailing(string, start, item)) } else { items }
}

// True if the item is a space or a tab that's no part of an escape, with nothing but more of those
// between it and a line break.
pub spec fn is_trailing(string: Scope, start: Int, item: Item) -> Bool {
  item.is_whitespace_in(string.source)
    and is_blank(string.source, item.start)
    and line_break_size(string.source, blanks_end(string.source, item.start)) > 0
    and is_reached(string, start, item.start)
}

// True if reading a multi-line string from `start` comes to `at`, and doesn't pass over it inside
// an escape or a hole.
pub spec fn is_reached(string: Scope, start: Int, at: Int) -> Bool {
  decreases max(at - start, 0)

  if start >= at { return start == at }
  element_end(string, start) is some(end) and is_reached(string, end, at)
}

// The end of the element or the broken hole that starts at `at`.
pub spec fn element_end(string: Scope, at: Int) -> Int? {
  opaque

  claim if result is some(end) { at < end }

  if element_at(string, at) is some(element) { return element.end }
  step = string.step_at(at)
  if step.kind is :open(hole) { guessed_closer(string, hole, [], step.end).end } else { none }
}
