// What a word is.

import ../parsing/syntax { CharRange }
import ./items { code_point_at }

// All that a name can have, given the ranges that a Syntax lists.
pub spec fn name_letters(listed: [CharRange]) -> [CharRange] {
  [
    CharRange { first: 'a', last: 'z' },
    CharRange { first: 'A', last: 'Z' },
    CharRange { first: '0', last: '9' },
    CharRange { first: '_', last: '_' },
  ] + listed
}

pub spec fn is_among(letters: [CharRange], code_point: Int) -> Bool {
  any range in letters { Int(range.first) <= code_point <= Int(range.last) }
}

pub spec fn has_blank(letters: [CharRange]) -> Bool {
  is_among(letters, Int(' ')) or is_among(letters, Int('\t'))
}

// True if the byte at `at` is part of one of the letters.
pub spec fn is_in_word(letters: [CharRange], source: [u8], at: Int) -> Bool {
  opaque

  claim if result { 0 <= at < source.size and letters.size > 0 }

  0 <= at < source.size
    and code_point_at(source, char_start(source, at)) is some(code_point)
    and is_among(letters, code_point)
}

// The start of the character that has the byte at `at`.
pub spec fn char_start(source: [u8], at: Int) -> Int {
  require 0 <= at < source.size
  decreases at
  claim 0 <= result <= at and (result == 0 or source.is_boundary(result))
  claim every later in result + 1..at + 1 { not source.is_boundary(later) }

  if at == 0 or source.is_boundary(at) { at } else { char_start(source, at - 1) }
}

pub spec fn is_inside_word(letters: [CharRange], source: [u8], at: Int) -> Bool {
  is_in_word(letters, source, at - 1) and is_in_word(letters, source, at)
}

pub spec fn word_end(letters: [CharRange], source: [u8], at: Int) -> Int {
  require 0 <= at <= source.size
  decreases source.size - at
  claim at <= result <= source.size and not is_in_word(letters, source, result)
  claim every byte in at..result { is_in_word(letters, source, byte) }

  if is_in_word(letters, source, at) { word_end(letters, source, at + 1) } else { at }
}

pub spec fn is_word(letters: [CharRange], text: [u8]) -> Bool {
  every at in 0..text.size { is_in_word(letters, text, at) }
}
