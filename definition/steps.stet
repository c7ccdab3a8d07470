// What's written at each position: a marker with all that it takes, a line break, or plain text.

import ../parsing/mistake { Problem }
import ../parsing/syntax { Meaning, Syntax }
import ./markers { Marker, Place, letters_in, marker_at }
import ./words { is_in_word, word_end }

// A source, as it's read inside one place.
pub spec data Scope { syntax: Syntax, source: List<u8>, place: Place }

pub spec data Step { kind: StepKind, end: Int }

pub spec type StepKind =
  | text  // It stands for itself.
  | line_break
  | line_join
  | escaped(code_point: Int)
  | kept  // An escape that stands for itself.
  | mistake(Problem)
  | open(Place)
  | close
  | stray_closer
  | cut_off

pub spec fn step(kind: StepKind, end: Int) -> Step { Step { kind, end } }

pub spec fn Scope.step_at(self, at: Int) -> Step {
  opaque

  claim result.kind is :cut_off or 0 <= at < result.end <= @source.size

  if not 0 <= at < @source.size { return step(:cut_off, at) }
  if marker_at(@syntax, @place, @source, at) is some(marker) {
    return marked_step(marker, @source, at + marker.text.size)
  }

  if line_break_size(@source, at) > 0 {
    if @place is :string(style) and style.lines is :single { return step(:cut_off, at) }
    return step(:line_break, at + line_break_size(@source, at))
  }

  // Code is read a word at a time, so that no marker starts inside one.
  letters = letters_in(@syntax, @place)
  is_word = is_in_word(letters, @source, at)
  step(:text, if is_word { word_end(letters, @source, at) } else { at + 1 })
}

// The step that starts with a marker. Here and below, `at` is just after the marker.
pub spec fn marked_step(marker: Marker, source: [u8], at: Int) -> Step {
  require 0 <= at <= source.size
  claim at <= result.end <= source.size

  match marker.role {
    :close => step(:close, at)
    :stray_closer => step(:stray_closer, at)
    :open(place) => step(:open(place), at)
    :line_comment => step(:text, at + source[at..].find_or_end('\n'))
    :escape(meaning) => escape_step(meaning, marker.text, source, at)
  }
}

pub spec fn escape_step(meaning: Meaning, marker: [u8], source: [u8], at: Int) -> Step {
  require 0 <= at <= source.size
  claim at <= result.end <= source.size

  match meaning {
    :char(value) => step(:escaped(Int(value)), at)
    :nul if source.get(at) is some('0'..='7') => step(:mistake(:unknown_escape), at + 1)
    :nul => step(:escaped(0), at)
    :line_join => step(:line_join, at)
    :kept => step(:kept, at)
    :unknown => unknown_escape(source, at)
    :lone => step(:mistake(:lone_marker), at)
    :hex(count) => fixed_hex(source, at, count)
    :hex_until(closer) => closed_hex(source, at, closer)
    :utf16 => surrogate_pair(source, at, marker) else fixed_hex(source, at, 4)
  }
}

pub spec fn unknown_escape(source: [u8], at: Int) -> Step {
  require 0 <= at <= source.size

  has_next = at < source.size and utf8_whole(source, at) and line_break_size(source, at) == 0
  step(:mistake(:unknown_escape), if has_next { at + utf8_width(source[at]) } else { at })
}

pub spec fn fixed_hex(source: [u8], at: Int, count: u8) -> Step {
  require 0 <= at <= source.size

  end = hex_end(source, at)
  if end < at + count { return step(:mistake(:malformed_escape), end) }
  step(numbered(value_of_digits(source[at..at + count], 16)), at + count)
}

pub spec fn closed_hex(source: [u8], at: Int, closer: [u8]) -> Step {
  require 0 <= at <= source.size

  end = hex_end(source, at)
  if not appears_at(source, closer, end) { return step(:mistake(:malformed_escape), end) }
  if end == at { return step(:mistake(:malformed_escape), end + closer.size) }
  step(numbered(value_of_digits(source[at..end], 16)), end + closer.size)
}

pub spec fn surrogate_pair(source: [u8], at: Int, marker: [u8]) -> Step? {
  require 0 <= at <= source.size

  if not appears_at(source, marker, at + 4) { return none }
  second = at + 4 + marker.size
  high = try code_unit(source, at)
  low = try code_unit(source, second)
  if not (0xd800 <= high <= 0xdbff and 0xdc00 <= low <= 0xdfff) { return none }
  step(:escaped(0x1_0000 + (high - 0xd800) * 0x400 + (low - 0xdc00)), second + 4)
}

pub spec fn code_unit(source: [u8], at: Int) -> Int? {
  require 0 <= at <= source.size

  if hex_end(source, at) < at + 4 { none } else { value_of_digits(source[at..at + 4], 16) }
}

pub spec fn numbered(number: Int) -> StepKind {
  is_character = number < 0xd800 or 0xdfff < number <= 0x10_ffff
  if is_character { :escaped(number) } else { :mistake(:not_a_character) }
}

pub spec fn line_break_size(source: [u8], at: Int) -> Int {
  if source.get(at) == '\n' { return 1 }
  if source.get(at) == '\r' and source.get(at + 1) == '\n' { 2 } else { 0 }
}

pub spec fn cuts_line_break(source: [u8], at: Int) -> Bool {
  source.get(at - 1) == '\r' and source.get(at) == '\n'
}

pub spec fn hex_end(source: [u8], at: Int) -> Int {
  require 0 <= at <= source.size
  decreases source.size - at
  claim at <= result <= source.size and (result == source.size or digit_of(source[result]) >= 16)
  claim every digit in at..result { digit_of(source[digit]) < 16 }

  if at < source.size and digit_of(source[at]) < 16 { hex_end(source, at + 1) } else { at }
}
