// What a literal holds, a character at a time.

import ../parsing/mistake { Problem }
import ./ends { Range }

// One character, hole or mistake, and the bytes of the source that it came from.
pub spec data Item { what: What, start: Int, end: Int }
pub spec type What = char(code_point: Int) | hole(expression: Range) | mistake(Problem)

// The characters that are written from `start` to `end`, each mapped to itself.
pub spec fn as_written(source: [u8], start: Int, end: Int) -> List<Item> {
  decreases max(end - start, 0)

  if end <= start {
    []
  } else {
    as_written(source, start, end - 1) + written_at(source, end - 1)
  }
}

// The character that starts at `at`, if one does.
pub spec fn written_at(source: [u8], at: Int) -> List<Item> {
  code_point = code_point_at(source, at) else return []
  [Item { what: :char(code_point), start: at, end: at + utf8_width(source[at]) }]
}

pub spec fn code_point_at(text: [u8], at: Int) -> Int? {
  opaque

  claim if result is not none { 0 <= at < text.size and text.is_boundary(at) }

  if 0 <= at < text.size and utf8_whole(text, at) { utf8_point(text, at) } else { none }
}
