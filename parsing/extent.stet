// Finds where a literal ends.

import ./grammar { Grammar }
import ./span { Span }
import ./tokens { Token, next_token }

// Why a literal has no end.
pub type ParseError = no_opening_quote(at: Int) | unclosed(Unclosed)

// The source or the line ended at `stopped_at`, before `opener` was closed by `expected`.
pub data Unclosed { opener: Span, expected: Text, stopped_at: Size }

ParseError is Shown {
  fn text(self) -> Text {
    match self {
      :no_opening_quote(at) => "no string starts at byte {at}"
      :unclosed(unclosed) =>
        "what opens at byte {unclosed.opener.start} has no closing {unclosed.expected}"
    }
  }
}

// The tokens between a literal's quotes, and its closing quote.
pub data Body { tokens: List<Token>, closer: Span }

pub fn read_body(grammar: Grammar, source: Str, style: Size, opener: Span) -> Body {
  context = grammar.contexts[style]
  var tokens = List<Token>(), at = opener.end
  loop {
    token = next_token(context, source, at)
    match token.kind {
      :close => return Body { tokens, closer: token.span }
      :cut_off =>
        fail ParseError.unclosed(Unclosed { opener, expected: context.closer, stopped_at: at })
      else => tokens.push(token)
    }

    at = token.span.end
  }
}
