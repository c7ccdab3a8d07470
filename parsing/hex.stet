// Reads the escapes that give a character by its number. Each function starts just after the
// escape's marker. A bad escape takes only hex digits and its own closing marker, so it leaves
// alone any quote or hole that doesn't start like those.

import ../definition/steps { Step, StepKind }
import ./mistake { Problem }
import ./syntax { DigitCount }

pub const hex_digits = ascii_set("0123456789abcdefABCDEF")
const last_code_point = 0x10_ffff

// What an escape stands for, and where it ends.
pub data Reading { value: Value, end: Size }
pub type Value = char(Char) | bad(Problem)

spec fn Reading.as_step(self) -> Step { Step { kind: @value.as_kind(), end: @end } }

spec fn Value.as_kind(self) -> StepKind {
  match self {
    :char(char) => :escaped(Int(char))
    :bad(problem) => :mistake(problem)
  }
}

pub fn read_fixed(source: Str, at: Size, count: DigitCount) -> Reading {
  require source.is_boundary(at)
  claim at <= result.end and source.is_boundary(result.end)
  claim result.as_step() == steps.fixed_hex(source, at, count)

  end = digits_end(source, at, count)
  if end - at < count { return Reading { value: :bad(:malformed_escape), end } }

  Reading { value: character_of(source.bytes[at..end]), end }
}

pub fn read_until(source: Str, at: Size, closer: Str) -> Reading {
  require source.is_boundary(at)
  claim at <= result.end and source.is_boundary(result.end)
  claim result.as_step() == steps.closed_hex(source, at, closer)

  end = source.bytes.skip(at, hex_digits)
  if not source.bytes[end..].starts_with(closer) {
    return Reading { value: :bad(:malformed_escape), end }
  }

  value: Value = if end == at {
    :bad(:malformed_escape)
  } else {
    character_of(source.bytes[at..end])
  }

  Reading { value, end: end + closer.size }
}

// Reads four digits, and joins them with the next escape if the two are a surrogate pair.
pub fn read_utf16(source: Str, at: Size, marker: Str) -> Reading {
  require source.is_boundary(at)
  claim at <= result.end and source.is_boundary(result.end)
  claim result.as_step()
    == (steps.surrogate_pair(source, at, marker) else steps.fixed_hex(source, at, 4))

  if utf16_unit(source, at) is some(high)
      and high is 0xd800..=0xdbff
      and source.bytes[at + 4..].starts_with(marker) {
    second = at + 4 + marker.size
    if utf16_unit(source, second) is some(low) and low is 0xdc00..=0xdfff {
      code_point = 0x1_0000 + (high - 0xd800) * 0x400 + (low - 0xdc00)
      return Reading { value: character_at(code_point), end: second + 4 }
    }
  }

  read_fixed(source, at, 4)
}

fn utf16_unit(source: Str, at: Size) -> Int? {
  claim if at <= source.size { result == steps.code_unit(source, at) }

  (try source.bytes.slice(at, at + 4)).parse_digits_max(16, 0xffff)
}

// Returns the end of the digits at `at`, taking no more than `limit` of them.
fn digits_end(source: Str, at: Size, limit: u8) -> Size {
  require source.is_boundary(at)
  claim at <= result and source.is_boundary(result)
  claim result == min(steps.hex_end(source, at), at + limit)

  var end = at
  while end - at < limit and end < source.size and hex_digits.has(source[end]) { end += 1 }
  end
}

fn character_of(digits: [u8]) -> Value {
  claim if digits.size > 0 and digits.all(digit => digit_of(digit) < 16) {
    result.as_kind() == steps.numbered(value_of_digits(digits, 16))
  }

  character_at(digits.parse_digits_max(16, last_code_point) else return :bad(:not_a_character))
}

fn character_at(code_point: Int) -> Value {
  require 0 <= code_point <= last_code_point

  if Char.of(u32(code_point)) is some(char) { :char(char) } else { :bad(:not_a_character) }
}
