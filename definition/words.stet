// What a word is.

import ../parsing/syntax { CharRange }
import ./items { code_point_at }

// All that a name can have, given the ranges that a Syntax lists.
pub spec fn name_letters(listed: [CharRange]) -> [CharRange] {
  [
    CharRange { first: 'a', last: 'z' },
    CharRange { first: 'A', last: 'Z' },
    CharRange { first: '0', last: '9' },
    CharRange { first: '_', last: '_' },
  ] + listed
}

pub spec fn is_among(letters: [CharRange], code_point: Int) -> Bool {
  any range in letters { Int(range.first) <= code_point <= Int(range.last) }
}

// True if the byte at `at` is part of one of the letters.
pub spec fn is_in_word(letters: [CharRange], source: [u8], at: Int) -> Bool {
  decreases max(at, 0)

  if not 0 <= at < source.size { return false }
  if not source.is_boundary(at) { return is_in_word(letters, source, at - 1) }
  code_point_at(source, at) is some(code_point) and is_among(letters, code_point)
}

pub spec fn is_inside_word(letters: [CharRange], source: [u8], at: Int) -> Bool {
  is_in_word(letters, source, at - 1) and is_in_word(letters, source, at)
}

pub spec fn word_end(letters: [CharRange], source: [u8], at: Int) -> Int {
  require 0 <= at <= source.size
  decreases source.size - at
  claim at <= result <= source.size and not is_in_word(letters, source, result)
  claim every byte in at..result { is_in_word(letters, source, byte) }

  if is_in_word(letters, source, at) { word_end(letters, source, at + 1) } else { at }
}

pub spec fn is_word(letters: [CharRange], text: [u8]) -> Bool {
  every at in 0..text.size { is_in_word(letters, text, at) }
}
