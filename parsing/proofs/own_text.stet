// Why a token's kind tells whether its spaces and tabs are the string's own text, which is all that
// trimming may take.

import ../../definition/line_ends { element_end, is_reached }
import ../../definition/margins { is_blank }
import ../../definition/markers { marker_at }
import ../../definition/steps { Scope, line_break_size }
import ../tokens { Token, is_text }

pub spec fn are_classified(string: Scope, start: Int, tokens: [Token]) -> Bool {
  every token in tokens { is_classified(string, start, token) }
}

// True if the token is text on one line, with all the blanks that follow it, or else has no blank
// that could be trimmed.
pub spec fn is_classified(string: Scope, start: Int, token: Token) -> Bool {
  opaque

  match token.kind {
    :plain | :blanks => not is_blank(string.source, token.span.end)
      and every at in token.span.start..token.span.end {
        is_reached(string, start, at) and line_break_size(string.source, at) == 0
      }
    :hole(_) | :mistake(_) => true
    else => every at in token.span.start..token.span.end {
      not (is_blank(string.source, at) and is_reached(string, start, at))
    }
  }
}

pub proof fn token_is_classified(string: Scope, start: Int, token: Token) {
  require string.place is :string(_) and is_reached(string, start, token.span.start)
  require token.is_element_in(string) and token.is_layout_in(string)
  claim is_classified(string, start, token) and is_reached(string, start, token.span.end)

  if token.kind is :plain | :blanks {
    text_is_reached(string, start, token.span.start, token.span.end)
  } else {
    element_is_passed_over(string, start, token.span.start, token.span.end)
  }
}

pub proof fn element_is_passed_over(string: Scope, start: Int, at: Int, end: Int) {
  require is_reached(string, start, at) and element_end(string, at) == end
  decreases max(at - start, 0)
  claim every later in at + 1..end + 1 { is_reached(string, start, later) == (later == end) }

  if start < at and element_end(string, start) is some(next) {
    element_is_passed_over(string, next, at, end)
  }
}

// A string has no words or comments, so its text is read a byte at a time.
proof fn text_is_reached(string: Scope, start: Int, from: Int, end: Int) {
  require string.place is :string(_)
  require is_reached(string, start, from) and is_text(string, from, end)
  decreases max(end - from, 0)
  claim is_reached(string, start, end)
  claim every at in from..end {
    is_reached(string, start, at) and line_break_size(string.source, at) == 0
  }

  if from >= end { return }
  unfold marker_at(string.syntax, string.place, string.source, from)
  element_is_passed_over(string, start, from, from + 1)
  text_is_reached(string, start, from + 1, end)
}
