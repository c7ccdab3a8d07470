// Finds where a literal ends.

import ./grammar { Grammar }
import ./span { Span }
import ./tokens { Token, next_token }

// Why a literal has no end.
pub type ParseError =
  | no_opening_quote(at: Int)
  | unclosed(Unclosed)    // The source ended, or the line of a single-line string did.
  | mismatched(Unclosed)  // A hole has a closing bracket where another was due.

// The innermost quote, hole, bracket or comment that was still open when the parser had to stop.
pub data Unclosed {
  opener: Span,
  expected: Text,  // The marker that would have closed it.
  stopped_at: Size,
  hole: Span?,  // The opening marker of the literal's own hole, if the parser stopped in one.
}

ParseError is Shown {
  fn text(self) -> Text {
    match self {
      :no_opening_quote(at) => "no string starts at byte {at}"
      :unclosed(open) => "what opens at byte {open.opener.start} has no closing {open.expected}"
      :mismatched(open) => "expected {open.expected} before the bracket at byte {open.stopped_at}"
    }
  }
}

// The tokens between a literal's quotes, and its closing quote.
pub data Body { tokens: List<Token>, closer: Span }

// Something that has been opened, and not yet closed.
data Frame { context: Size, opener: Span }

pub fn read_body(grammar: Grammar, source: Str, style: Size, opener: Span) -> Body {
  var tokens = List<Token>(), at = opener.end
  loop {
    var token = next_token(grammar.contexts[style], source, at)
    match token.kind {
      :close => return Body { tokens, closer: token.span }
      :cut_off | :stray_closer =>
        fail stopped(grammar, Frame { context: style, opener }, token, hole: none)
      :open(context) => {
        closer = hole_closer(grammar, source, Frame { context, opener: token.span })
        token = Token {
          kind: :hole(Span { start: token.span.end, end: closer.start }),
          span: Span { start: at, end: closer.end },
        }
      }
      else => {}
    }

    at = token.span.end
    tokens.push(token)
  }
}

// Finds the marker that closes a hole. A nested string is read by the same rules as one that's
// parsed by itself. The frames are in a list, so that deep nesting can't overflow the stack.
fn hole_closer(grammar: Grammar, source: Str, hole: Frame) -> Span {
  var frame = hole, outer = List<Frame>(), at = hole.opener.end
  loop {
    token = next_token(grammar.contexts[frame.context], source, at)
    match token.kind {
      :close => frame = outer.pop() else return token.span
      :cut_off | :stray_closer => fail stopped(grammar, frame, token, hole: hole.opener)
      :open(context) => {
        outer.push(frame)
        frame = Frame { context, opener: token.span }
      }
      else => {}
    }

    at = token.span.end
  }
}

fn stopped(grammar: Grammar, frame: Frame, token: Token, hole: Span?) -> ParseError {
  expected = grammar.contexts[frame.context].closer
  unclosed = Unclosed { opener: frame.opener, expected, stopped_at: token.span.start, hole }
  if token.kind is :stray_closer { :mismatched(unclosed) } else { :unclosed(unclosed) }
}
