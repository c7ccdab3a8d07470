// Trims the ends of a literal's lines. Like removing the margin, this works on tokens before
// they're decoded, so it never touches an escape or a hole.

import ./grammar { blanks }
import ./span { Span }
import ./tokens { Token, is_body, line_break_end }

// Removes the blanks before each line break. It looks for those breaks in the source, since a
// margin takes the last line's out of the tokens.
pub fn trim_line_ends(source: Str, tokens: [Token]) -> List<Token> {
  proved require is_body(source, tokens, 0, source.size)

  var trimmed = List<Token>()
  for token in tokens {
    if token.kind is :plain | :blanks and line_break_end(source, token.span.end) is not none {
      rest = without_last_blanks(source, token.span)
      if rest.start < rest.end { trimmed.push(Token { ..token, span: rest }) }
    } else {
      trimmed.push(token)
    }
  }

  trimmed
}

fn without_last_blanks(source: Str, span: Span) -> Span {
  proved require span.fits(source)

  Span { ..span, end: span.start + span.text_in(source).trim_end_chars(blanks).size }
}
