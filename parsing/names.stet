// Which characters a name can have. `listed` is the ranges that a Syntax adds to the ASCII ones.

import ../definition/syntaxes { is_usable_range }
import ../definition/words { char_start, is_in_word, is_word, name_letters }
import ./syntax { CharRange, SyntaxError }

const ascii_letters = ascii_set_where(byte => byte.is_letter() or byte.is_digit() or byte == '_')
const whitespace: [Char; 4] = [' ', '\t', '\r', '\n']

// Whitespace has to end a name, or nothing could set a string apart from the name before it.
pub fn check_ranges(listed: [CharRange]) {
  claim succeeds == every range in listed { is_usable_range(range) }

  for range in listed {
    if range.first > range.last or whitespace.any(char => range.has(char)) {
      fail SyntaxError.invalid_range(range)
    }
  }
}

// Returns true if a name can have every one of the text's characters.
pub fn could_be_name(listed: [CharRange], text: Str) -> Bool {
  claim result == is_word(name_letters(listed), text)

  every at in 0..text.size { is_in_name(listed, text, at) }
}

// Returns true if the byte at `at` is part of a character that a name can have.
pub fn is_in_name(listed: [CharRange], text: Str, at: Size) -> Bool {
  require at < text.size
  claim result == is_in_word(name_letters(listed), text, at)

  ascii_letters.has(text[at]) or not listed.is_empty() and is_listed(listed, text, at)
}

fn is_listed(listed: [CharRange], text: Str, at: Size) -> Bool {
  require at < text.size
  claim result == is_in_word(listed, text, at)

  var start = at
  while not text.is_boundary(start) {
    invariant start <= at and char_start(text, start) == char_start(text, at)

    start -= 1
  }

  text.bytes.decode_char(start) is some((char, _)) and listed.any(range => range.has(char))
}
