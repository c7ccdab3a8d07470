// What the parser returns, and how it's put together from tokens.

import ./piece { Piece }
import ./span { Span }
import ./tokens { Token }

pub data Literal {
  style: Size,        // Its position in the Syntax's styles.
  span: Span,         // This includes both quotes, so a lexer carries on at `span.end`.
  parts: List<Part>,  // They're in the source's order. No piece of text is empty.
}

pub type Part = text(Piece)

pub fn decode(source: Str, tokens: [Token]) -> List<Part> {
  var parts = List<Part>(), piece = Piece.empty()
  for token in tokens {
    match token.kind {
      :plain => piece.add_copy(source, token.span)
      :line_break => piece.add_decoded('\n', token.span)
      :open(_) | :close | :cut_off => panic("a literal's body has no such token")
    }
  }

  if not piece.text.is_empty() { parts.push(:text(piece)) }
  parts
}
