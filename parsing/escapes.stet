// Reads an escape, once its marker has been recognized.

import ../definition/steps
import ./hex
import ./lookahead { line_break_end }
import ./span { Span, char_at_boundary }
import ./syntax { Meaning }
import ./tokens { Token }

pub fn escape_token(meaning: Meaning, source: Str, marker: Span) -> Token {
  proved require marker.fits(source)
  claim result.is_step(
    steps.escape_step(meaning, source.bytes[marker.start..marker.end], source, marker.end)
  )
  claim result.span.start == marker.start
    and marker.end <= result.span.end
    and result.span.fits(source)
  claim result.kind is :line_join | :escaped(_) | :kept | :mistake(_)
  claim result.kind is not :mistake(:missing_margin)

  reading = match meaning {
    :char(value) => return Token { kind: :escaped(value), span: marker }
    :nul => return nul_token(source, marker)
    :line_join => return Token { kind: :line_join, span: marker }
    :kept => return Token { kind: :kept, span: marker }
    :unknown =>
      return Token.new(:mistake(:unknown_escape), marker.start, char_end(source, marker.end))
    :lone => return Token { kind: :mistake(:lone_marker), span: marker }
    :hex(count) => hex.read_fixed(source, marker.end, count)
    :hex_until(closer) => hex.read_until(source, marker.end, closer)
    :utf16 => hex.read_utf16(source, marker.end, marker.text_in(source))
  }

  match reading.value {
    :char(value) => Token.new(:escaped(value), marker.start, reading.end)
    :bad(problem) => Token.new(:mistake(problem), marker.start, reading.end)
  }
}

// Whoever writes `\033` means an octal escape, and not a NUL and two digits.
fn nul_token(source: Str, marker: Span) -> Token {
  if source.get(marker.end) is some('0'..='7') {
    return Token.new(:mistake(:unknown_escape), marker.start, marker.end + 1)
  }

  Token { kind: :escaped('\0'), span: marker }
}

// Returns the end of the character at `at`, or `at` itself at the end of a line or of the source.
fn char_end(source: Str, at: Size) -> Size {
  require source.is_boundary(at)
  claim at <= result and source.is_boundary(result)
  claim result == steps.unknown_escape(source, at).end

  if line_break_end(source, at) is not none { return at }
  (_, size) = source.bytes.decode_char(at) else return at
  proof char_at_boundary(source, at)
  at + size
}
