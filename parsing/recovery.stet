// Guesses where a literal ends, when the strict rules give it no end.

part proofs/recovery

import ../definition/ends { closer_from }
import ../definition/guesses { Guess, guess_from }
import ../definition/items { Item, as_written }
import ../definition/line_ends { element_end, is_reached, trims }
import ../definition/steps { Scope }
import ./broken_holes { broken_closer, unbroken_closer }
import ./extent { Body, Frame, closer_after, scope_of }
import ./grammar { Grammar }
import ./mistake { Problem }
import ./proofs/own_text { are_classified, element_is_passed_over, token_is_classified }
import ./scanner { next_token }
import ./span { Span, empty_at }
import ./tokens { Token, hole_between, is_body, is_text, items_of, written_parts_join }

// Finding that a hole is broken can take the rest of the source. Without a limit, a literal with a
// broken hole on every line would take time in proportion to the square of its size.
const max_broken_holes = 20

// Reads a literal from its opening quote to a guessed end. If it's unfinished, its last token is
// that mistake, and its closer is empty. Its last line is then never blank, so it sets no margin
// and isn't dropped.
pub fn guess_body(grammar: Grammar, source: Str, style: Size, opener: Span) -> Body {
  require style < grammar.contexts.size
  proved require opener.fits(source)
  spec scope = scope_of(grammar, source, style)
  spec guess = guess_from(scope, opener.end, 0)
  claim guess == Guess { items: items_of(source, result.tokens), end: result.closer.end }
  claim result.is_after(opener, source, scope)
  claim closer_from(scope, opener.end) is not none or has_guess(guess.items)
  claim terminates

  var tokens = List<Token>(), at = opener.end, broken_holes = 0
  while broken_holes < max_broken_holes {
    invariant source.is_boundary(at)
    invariant opener.end <= at and is_body(source, tokens, opener.end, at)
    invariant closer_from(scope, opener.end) == closer_from(scope, at)
      or has_guess(items_of(source, tokens))
    invariant guess == guess_from(scope, at, broken_holes).after(items_of(source, tokens))
    invariant if trims(scope) {
      is_reached(scope, opener.end, at) and are_classified(scope, opener.end, tokens)
    }

    decreases source.size - at

    token = next_token(proof_only(scope), grammar.contexts[style], source, at)
    proof closer_after(grammar, source, style, token)
    proof guess_after(scope, token, broken_holes)
    match token.kind {
      :close => return Body { tokens, closer: token.span }
      :cut_off | :stray_closer => break
      :open(context, _) => {
        proof unfold guess_from(scope, at, broken_holes)
        hole = Frame { context, opener: token.span }
        unbroken = unbroken_closer(grammar, source, style, hole)
        closer = unbroken else broken_closer(grammar, source, style, hole)
        proof if trims(scope) {
          unfold element_end(scope, at)
          element_is_passed_over(scope, opener.end, at, closer.end)
        }

        tokens.push(hole_between(token.span, closer))
        at = closer.end
        if unbroken is none {
          tokens.push(mistake_at(:broken_hole, at))
          broken_holes += 1
        }
      }
      else => {
        proof if trims(scope) {
          unfold token.is_element_in(scope)
          token_is_classified(scope, opener.end, token)
        }

        tokens.push(token)
        at = token.span.end
      }
    }
  }

  tokens.push(mistake_at(:unfinished_literal, at))
  Body { tokens, closer: empty_at(at) }
}

fn mistake_at(problem: Problem, at: Size) -> Token {
  Token { kind: :mistake(problem), span: empty_at(at) }
}
