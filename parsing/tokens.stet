// What a token is, and what it stands for in a literal.

part proofs/tokens

import ../definition/items { Element, Item, as_written, element_at, items_from }
import ../definition/margins { blanks_end, is_blank }
import ../definition/markers { Place }
import ../definition/steps { Scope, Step }
import ./grammar { blanks }
import ./mistake { Problem }
import ./span { Span }

pub data Token { kind: TokenKind, span: Span }

pub type TokenKind =
  | plain
  | blanks  // Spaces and tabs. A line's indentation is always one of these.
  | line_break
  | line_join
  | escaped(Char)
  | kept  // An escape that stays as it's written.
  | mistake(Problem)
  | open(context: Size, place: ProofOnly<Place>)
  | close
  | stray_closer            // A closing bracket that isn't the one that's due.
  | hole(expression: Span)  // A whole hole, once its end has been found.
  | cut_off                 // The source or the line ended while the context was still open.

pub fn Token.new(kind: TokenKind, start: Size, end: Size) -> Token {
  require start <= end

  Token { kind, span: Span { start, end } }
}

// The token for a whole hole, given its two markers.
pub fn hole_between(opener: Span, closer: Span) -> Token {
  require opener.end <= closer.start

  Token.new(:hole(Span { start: opener.end, end: closer.start }), opener.start, closer.end)
}

// True if these could be the tokens between the quotes of a literal, from `start` to `end`.
pub spec fn is_body(source: Str, tokens: [Token], start: Int, end: Int) -> Bool {
  (every token in tokens {
    start <= token.span.start and token.span.end <= end and token.fits(source)
  })
    and every later in 0..tokens.size {
      every earlier in 0..later { tokens[earlier].span.end <= tokens[later].span.start }
    }
}

// The characters, holes and mistakes that the tokens stand for.
pub spec fn items_of(source: [u8], tokens: [Token]) -> [Item] {
  tokens.flat_map(token => token.items(source))
}

pub spec fn Token.items(self, source: [u8]) -> List<Item> {
  match @kind {
    :plain | :blanks | :kept => as_written(source, @span.start, @span.end)
    :line_break => [@span.item(:char(Int('\n')))]
    :escaped(value) => [@span.item(:char(Int(value)))]
    :mistake(problem) => [@span.item(:mistake(problem))]
    :hole(expression) => [@span.item(:hole(expression.range()))]
    :line_join | :open(_, _) | :close | :stray_closer | :cut_off => []
  }
}

pub spec fn start_of_first(tokens: [Token]) -> Int { tokens.first()?.span.start else 0 }
pub spec fn end_of_last(tokens: [Token]) -> Int { tokens.last()?.span.end else 0 }

pub spec fn Token.fits(self, source: Str) -> Bool {
  @span.fits(source) and match @kind {
    :open(_, _) | :close | :stray_closer | :cut_off => false
    :mistake(_) => true
    :hole(expression) =>
      @span.start < expression.start and expression.end <= @span.end and expression.fits(source)
    :blanks => @span.start < @span.end
      and every at in @span.start..@span.end { blanks.has(source[at]) }
    :line_break => source.bytes[@span.start..@span.end] is ['\n'] | ['\r', '\n']
    :plain | :line_join | :escaped(_) | :kept => @span.start < @span.end
  }
}
