// Trims the ends of a literal's lines. Like removing the margin, this works on tokens before
// they're decoded, so it never touches an escape or a hole.

part proofs/trimming

import ../definition/items { Item, as_written, written_at }
import ../definition/line_ends { is_trailing }
import ../definition/margins { is_blank }
import ../definition/steps { line_break_size }
import ./grammar { blanks }
import ./lookahead { line_break_end }
import ./proofs/own_text { are_classified, is_classified }
import ./span { Span }
import ./tokens { Interior, Token, end_of_last, is_body, items_of, start_of_first }

// Removes the blanks before each line break. It looks for those breaks in the source, since a
// margin takes the last line's out of the tokens.
pub fn trim_line_ends(interior: ProofOnly<Interior>, source: Str, tokens: [Token]) -> List<Token> {
  spec string = interior.scope
  spec start = start_of_first(tokens)
  spec end = end_of_last(tokens)
  proved require is_body(source, tokens, 0, source.size)
  proved require string.source == source and are_classified(string, interior.start, tokens)
  claim is_body(source, result, start, end) and (result.is_empty() or not tokens.is_empty())
  claim items_of(source, result)
    == items_of(source, tokens).filter(item => not is_trailing(string, interior.start, item))

  claim every item in items_of(source, result) { not is_trailing(string, interior.start, item) }

  // Every escape, hole and mistake is kept.
  claim every token in tokens { token.kind is :plain | :blanks or result.has(token) }

  var trimmed = List<Token>()
  for index, token in tokens {
    invariant is_body(
      source,
      trimmed,
      start,
      if index < tokens.size { tokens[index].span.start } else { end },
    )

    invariant every done in 0..index {
      tokens[done].kind is :plain | :blanks or trimmed.has(tokens[done])
    }

    invariant items_of(source, trimmed) == items_of(source, tokens[..index])
      .filter(item => not is_trailing(string, interior.start, item))

    proof token_is_trimmed(interior, token)
    spec before = trimmed
    if token.kind is :plain | :blanks and line_break_end(source, token.span.end) is not none {
      rest = without_last_blanks(source, token.span)
      if rest.start < rest.end { trimmed.push(Token { ..token, span: rest }) }
    } else {
      trimmed.push(token)
    }

    prove items_of(source, trimmed) == items_of(source, before) + left_of(source, token)
  }

  trimmed
}

fn without_last_blanks(source: Str, span: Span) -> Span {
  proved require span.fits(source)
  claim result.start == span.start and result.end == blanks_start(source, span.start, span.end)
  claim result.fits(source)

  Span { ..span, end: span.start + span.text_in(source).trim_end_chars(blanks).size }
}
