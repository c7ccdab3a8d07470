// Reads the source one token at a time.

import ./grammar { Context, Grammar, Rule, blanks }
import ./hex
import ./mistake { Problem }
import ./span { Span }
import ./syntax { Meaning }

const word_bytes = ascii_set_where(byte => byte.is_letter() or byte.is_digit() or byte == '_')

pub data Token { kind: TokenKind, span: Span }

pub type TokenKind =
  | plain
  | blanks  // Spaces and tabs. A line's indentation is always one of these.
  | line_break
  | line_join
  | escaped(Char)
  | mistake(Problem)
  | open(context: Size)
  | close
  | stray_closer            // A closing bracket that isn't the one that's due.
  | hole(expression: Span)  // A whole hole, once its end has been found.
  | cut_off                 // The source or the line ended while the context was still open.

// Returns the opening quote at `at`, if there is one, and the context that it opens.
pub fn opening_quote(grammar: Grammar, source: Str, at: Size) -> (Span, Size)? {
  rule = try grammar.quotes.first_where(rule => is_at(source, at, rule.marker))
  :open(context) = rule.action else return none
  (Span { start: at, end: at + rule.marker.size }, context)
}

// Returns the token that starts at `at`.
pub fn next_token(context: Context, source: Str, at: Size) -> Token {
  if at == source.size { return token(:cut_off, at, at) }
  if blanks.has(source[at]) { return token(:blanks, at, source.bytes.skip(at, blanks)) }

  if context.may_start_token[source[at]] {
    if context.rules.first_where(rule => matches(context, source, at, rule.marker)) is some(rule) {
      return marked_token(rule, source, at)
    }

    if line_break_end(source, at) is some(end) {
      if context.kind is :string(:single) { return token(:cut_off, at, at) }
      return token(:line_break, at, end)
    }
  }

  token(:plain, at, plain_end(context, source, at))
}

fn marked_token(rule: Rule, source: Str, at: Size) -> Token {
  end = at + rule.marker.size
  match rule.action {
    :close => token(:close, at, end)
    :stray_closer => token(:stray_closer, at, end)
    :open(context) => token(:open(context), at, end)
    :line_comment => token(:plain, at, end + source.bytes[end..].find_or_end('\n'))
    :escape(meaning) => escape_token(meaning, source, Span { start: at, end })
  }
}

fn escape_token(meaning: Meaning, source: Str, marker: Span) -> Token {
  reading = match meaning {
    :char(value) => return Token { kind: :escaped(value), span: marker }
    :line_join => return Token { kind: :line_join, span: marker }
    :kept => return Token { kind: :plain, span: marker }
    :unknown => return token(:mistake(:unknown_escape), marker.start, char_end(source, marker.end))
    :hex(count) => hex.read_fixed(source, marker.end, count)
    :hex_until(closer) => hex.read_until(source, marker.end, closer)
    :utf16 => hex.read_utf16(source, marker.end, marker.text_in(source))
  }

  match reading.value {
    :char(value) => token(:escaped(value), marker.start, reading.end)
    :bad(problem) => token(:mistake(problem), marker.start, reading.end)
  }
}

// Returns the end of the character at `at`, or `at` itself at the end of a line or of the source.
fn char_end(source: Str, at: Size) -> Size {
  if line_break_end(source, at) is not none { return at }
  (_, size) = source.bytes.decode_char(at) else return at
  at + size
}

// Returns where the plain text that starts at `at` ends.
fn plain_end(context: Context, source: Str, at: Size) -> Size {
  var end = at + 1
  while end < source.size {
    if context.may_start_token[source[end]] and not splits_word(context, source, end) { break }
    end += 1
  }

  end
}

fn matches(context: Context, source: Str, at: Size, marker: Str) -> Bool {
  is_at(source, at, marker) and not splits_word(context, source, at + marker.size)
}

// In code, a marker can't be part of a word. Otherwise `or"\""` would start the raw string `r"\"`.
fn splits_word(context: Context, source: Str, at: Size) -> Bool {
  context.kind is :code
    and 0 < at < source.size
    and word_bytes.has(source[at - 1])
    and word_bytes.has(source[at])
}

// Returns the end of the LF or CR LF at `at`, if there is one.
fn line_break_end(source: Str, at: Size) -> Size? {
  if is_at(source, at, "\n") { at + 1 } else if is_at(source, at, "\r\n") { at + 2 } else { none }
}

fn is_at(source: Str, at: Size, marker: Str) -> Bool { source.bytes[at..].starts_with(marker) }

fn token(kind: TokenKind, start: Size, end: Size) -> Token {
  Token { kind, span: Span { start, end } }
}
