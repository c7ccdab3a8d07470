// Which whitespace is removed in a style that has a margin.

import ./ends { Range }
import ./items { Item, element_at }
import ./steps { Scope }

// The closing quote's indentation, if it's alone on a line that starts after `at`.
pub spec fn margin_from(scope: Scope, at: Int) -> Range? {
  decreases max(scope.source.size - at, 0)
  claim if result is some(margin) { 0 <= margin.start <= margin.end <= scope.source.size }

  element = try element_at(scope, at)
  if element.ends_line and is_closing_line(scope, element.end) {
    return Range { start: element.end, end: blanks_end(scope.source, element.end) }
  }

  margin_from(scope, element.end)
}

// All that a string holds once its margin is removed. `start` is the end of its opening quote.
pub spec fn dedented(scope: Scope, start: Int) -> [Item] {
  margin = margin_text(scope, start)
  after_blanks = scope.step_at(blanks_end(scope.source, start))
  if after_blanks.kind is :line_break {
    dedented_from(scope, margin, after_blanks.end, starts_line: true)
  } else {
    dedented_from(scope, margin, start, starts_line: false)
  }
}

pub spec fn margin_text(scope: Scope, start: Int) -> [u8] {
  if margin_from(scope, start) is some(margin) {
    scope.source[margin.start..margin.end]
  } else {
    []
  }
}

pub spec fn dedented_from(scope: Scope, margin: [u8], at: Int, starts_line: Bool) -> [Item] {
  opaque

  decreases (max(scope.source.size - at, 0), if starts_line { 1 } else { 0 })

  if not starts_line {
    element = element_at(scope, at) else return []
    if element.ends_line and is_closing_line(scope, element.end) { return [] }
    return element.items + dedented_from(scope, margin, element.end, element.ends_line)
  }

  if is_closing_line(scope, at) { return [] }
  end = blanks_end(scope.source, at)
  if at + margin.size <= end and appears_at(scope.source, margin, at) {
    return dedented_from(scope, margin, at + margin.size, starts_line: false)
  }

  // A line that lacks the margin loses its indentation, and that's a mistake unless it's blank.
  rest = dedented_from(scope, margin, end, starts_line: false)
  if scope.step_at(end).kind is :line_break { return rest }
  [Item { what: :mistake(:missing_margin), start: at, end }] + rest
}

pub spec fn is_closing_line(scope: Scope, start: Int) -> Bool {
  scope.step_at(blanks_end(scope.source, start)).kind is :close
}

pub spec fn blanks_end(source: [u8], at: Int) -> Int {
  decreases max(source.size - at, 0)
  claim at <= result <= max(at, source.size) and not is_blank(source, result)
  claim every blank in at..result { is_blank(source, blank) }

  if is_blank(source, at) { blanks_end(source, at + 1) } else { at }
}

pub spec fn is_blank(source: [u8], at: Int) -> Bool {
  0 <= at < source.size and source[at] is ' ' | '\t'
}
