// Guesses where a literal ends, when the strict rules give it no end.

import ./extent { Body, Frame, hole_closer, scope_of }
import ./grammar { Grammar }
import ./mistake { Problem }
import ./span { Span }
import ./tokens { Token, next_token }

// If the literal is unfinished, its last token is that mistake, and its closer is empty. Its last
// line is then never blank, so it sets no margin and isn't dropped.
pub fn read_body(grammar: Grammar, source: Str, style: Size, opener: Span) -> Body {
  require style < grammar.contexts.size

  spec scope = scope_of(grammar, source, style)

  var tokens = List<Token>(), at = opener.end
  loop {
    token = next_token(proof_only(scope), grammar.contexts[style], source, at)
    match token.kind {
      :close => return Body { tokens, closer: token.span }
      :cut_off | :stray_closer => break
      :open(context, _) => {
        closer = hole_closer(grammar, source, Frame { context, opener: token.span })
        tokens.push(hole_between(token.span, closer))
        at = closer.end
      }
      else => {
        tokens.push(token)
        at = token.span.end
      }
    }
  }

  tokens.push(mistake_at(:unfinished_literal, at))
  Body { tokens, closer: empty_at(at) }
}

fn hole_between(opener: Span, closer: Span) -> Token {
  require opener.end <= closer.start

  Token {
    kind: :hole(Span { start: opener.end, end: closer.start }),
    span: Span { start: opener.start, end: closer.end },
  }
}

fn mistake_at(problem: Problem, at: Size) -> Token {
  Token { kind: :mistake(problem), span: empty_at(at) }
}

fn empty_at(at: Size) -> Span { Span { start: at, end: at } }
