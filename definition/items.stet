// What a literal holds, a character at a time.

import ../parsing/mistake { Problem }
import ./ends { Range, closer_from }
import ./steps { Scope }

// One character, hole or mistake, and the bytes of the source that it came from.
pub spec data Item { what: What, start: Int, end: Int }
pub spec type What = char(code_point: Int) | hole(expression: Range) | mistake(Problem)

// True if the item is a space, a tab or a line break, and isn't written as an escape.
pub spec fn Item.is_whitespace_in(self, source: [u8]) -> Bool {
  @what is :char(_)
    and 0 <= @start <= @end <= source.size
    and source[@start..@end] is [' '] | ['\t'] | ['\n'] | ['\r', '\n']
}

// All that's written from `at` to the end of a string, with no margin removed.
pub spec fn items_from(scope: Scope, at: Int) -> [Item] {
  decreases max(scope.source.size - at, 0)

  element = element_at(scope, at) else return []
  element.items + items_from(scope, element.end)
}

// A step in a string, or a whole hole, and what it stands for.
pub spec data Element { items: List<Item>, end: Int, ends_line: Bool = false }

// The element that starts at `at`, or none if the string stops there.
pub spec fn element_at(scope: Scope, at: Int) -> Element? {
  claim if result is some(element) { 0 <= at < element.end <= scope.source.size }

  step = scope.step_at(at)
  items: List<Item> = match step.kind {
    :text | :kept => as_written(scope.source, at, step.end)
    :line_break => [Item { what: :char(Int('\n')), start: at, end: step.end }]
    :line_join => []
    :escaped(code_point) => [Item { what: :char(code_point), start: at, end: step.end }]
    :mistake(problem) => [Item { what: :mistake(problem), start: at, end: step.end }]
    :open(place) => {
      closer = try closer_from(Scope { ..scope, place }, step.end)
      what = What.hole(Range { start: step.end, end: closer.start })
      return Element { items: [Item { what, start: at, end: closer.end }], end: closer.end }
    }
    :close | :stray_closer | :cut_off => return none
  }

  Element { items, end: step.end, ends_line: step.kind is :line_break | :line_join }
}

// The characters that are written from `start` to `end`, each mapped to itself.
pub spec fn as_written(source: [u8], start: Int, end: Int) -> List<Item> {
  decreases max(end - start, 0)
  claim every item in result {
    start <= item.start < end and written_at(source, item.start) == [item]
  }

  if end <= start {
    []
  } else {
    as_written(source, start, end - 1) + written_at(source, end - 1)
  }
}

// The character that starts at `at`, if one does.
pub spec fn written_at(source: [u8], at: Int) -> List<Item> {
  code_point = code_point_at(source, at) else return []
  [Item { what: :char(code_point), start: at, end: at + utf8_width(source[at]) }]
}

pub spec fn code_point_at(text: [u8], at: Int) -> Int? {
  opaque

  claim if result is not none { 0 <= at < text.size and text.is_boundary(at) }

  if 0 <= at < text.size and utf8_whole(text, at) { utf8_point(text, at) } else { none }
}
