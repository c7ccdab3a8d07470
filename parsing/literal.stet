// What the parser returns, and how it's put together from tokens.

import ../definition/items { Item }
import ./mistake { Mistake }
import ./piece { Piece }
import ./span { Span }
import ./tokens { Token, end_of_last, is_body, items_of, start_of_first }

pub data Literal {
  style: Size,        // Its position in the Syntax's styles.
  span: Span,         // This includes both quotes, so a lexer carries on at `span.end`.
  parts: List<Part>,  // They're in the source's order. No piece of text is empty.
  margin: Span?,      // The closing quote's indentation, if the style and the quote set a margin.
}

// A mistake is a part of its own, so that code which builds the string's value has to deal with it.
pub type Part = text(Piece) | hole(Hole) | mistake(Mistake)

// The expression is all that lies between the hole's markers, for the caller to parse. It may be
// empty.
pub data Hole { span: Span, expression: Span }

// Lists the span of each hole's expression, in order.
pub fn Literal.expressions(self) -> List<Span> {
  spec holes = @parts.filter(part => part is :hole(_))
  claim result.size == holes.size
  claim every index, part in holes { part is :hole(hole) and result.get(index) == hole.expression }

  @parts.filter_map(part => if part is :hole(hole) { hole.expression } else { none })
}

// Lists every mistake, in order. A string that's nested in a hole has its own, which you get by
// parsing that string.
pub fn Literal.mistakes(self) -> List<Mistake> {
  claim result.map(mistake => Part.mistake(mistake)) == @parts.filter(part => part is :mistake(_))

  @parts.filter_map(part => if part is :mistake(mistake) { mistake } else { none })
}

// Returns the literal's value if it's nothing but text, as a file name or a map's key might have to
// be.
pub fn Literal.plain_text(self) -> Str? {
  claim if has_whole_pieces(@parts) { (result is not none) == @parts.all(part => part is :text(_)) }
  claim if result is some(text) { text == @parts.flat_map(part => part.bytes()) }

  match @parts {
    [] => ""
    [:text(piece)] => piece.text[..]
    else => none
  }
}

// True if the parts lie between `start` and `end` in the source, in order, and don't overlap.
pub spec fn are_in_order(parts: [Part], start: Int, end: Int) -> Bool {
  (every part in parts { start <= part.start() <= part.end() <= end })
    and every later in 0..parts.size {
      every earlier in 0..later { parts[earlier].end() <= parts[later].start() }
    }
}

// True if no piece of text is empty, or straight after another.
pub spec fn has_whole_pieces(parts: [Part]) -> Bool {
  every index, part in parts {
    if part is :text(piece) {
      piece.text.size > 0 and (index == 0 or parts[index - 1] is not :text(_))
    }
  }
}

// Each character, hole and mistake in the parts, in order.
pub spec fn items_in(parts: [Part]) -> [Item] { parts.flat_map(part => part.items()) }

pub proof fn mistakes_are_parts(parts: [Part]) {
  claim every item in items_in(parts) {
    if item.what is :mistake(problem) {
      any part in parts { part is :mistake(mistake) and mistake.problem == problem }
    }
  }
}

spec fn Part.items(self) -> List<Item> {
  match self {
    :text(piece) => piece.items()
    :hole(hole) => [hole.span.item(:hole(hole.expression.range()))]
    :mistake(mistake) => [mistake.span.item(:mistake(mistake.problem))]
  }
}

spec fn Part.bytes(self) -> List<u8> {
  if self is :text(piece) { piece.text.bytes } else { [] }
}

spec fn Part.start(self) -> Int {
  match self {
    :text(piece) => piece.start()
    :hole(hole) => hole.span.start
    :mistake(mistake) => mistake.span.start
  }
}

spec fn Part.end(self) -> Int {
  match self {
    :text(piece) => piece.end()
    :hole(hole) => hole.span.end
    :mistake(mistake) => mistake.span.end
  }
}

pub fn decode(source: Str, tokens: [Token]) -> List<Part> {
  spec start = start_of_first(tokens)
  spec end = end_of_last(tokens)
  proved require is_body(source, tokens, 0, source.size)
  claim items_in(result) == items_of(source, tokens)
  claim are_in_order(result, start, end) and has_whole_pieces(result)
  claim if tokens.is_empty() { result.is_empty() }

  var parts = List<Part>(), piece = Piece.empty()
  for index, token in tokens {
    spec at = if index == 0 { start } else { tokens[index - 1].span.end }

    invariant items_in(parts) + piece.items() == items_of(source, tokens[..index])
    invariant has_whole_pieces(parts) and parts.last() is not some(:text(_))
    invariant start <= at and piece.end() <= at
    invariant piece.text.is_empty() or start <= piece.start() <= piece.end()
    invariant are_in_order(parts, start, if piece.text.is_empty() { at } else { piece.start() })

    match token.kind {
      :plain | :blanks | :kept => piece.add_copy(source, token.span)
      :line_break => piece.add_decoded('\n', token.span)
      :line_join => {}
      :escaped(value) => piece.add_decoded(value, token.span)
      :mistake(problem) => {
        end_piece(edit parts, edit piece)
        parts.push(:mistake(Mistake { problem, span: token.span }))
      }
      :hole(expression) => {
        end_piece(edit parts, edit piece)
        parts.push(:hole(Hole { span: token.span, expression }))
      }
      :open(_, _) | :close | :stray_closer | :cut_off => panic("a literal's body has no such token")
    }
  }

  end_piece(edit parts, edit piece)
  parts
}

fn end_piece(edit parts: List<Part>, edit piece: Piece) {
  if not piece.text.is_empty() { parts.push(:text(replace(edit piece, Piece.empty()))) }
}
