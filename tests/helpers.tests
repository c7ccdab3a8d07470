import interpolated { Literal, Parser, Span, Style, Syntax }

pub fn span(start: Size, end: Size) -> Span { Span { start, end } }

pub fn parser_of(styles: List<Style>) -> Parser { Parser.new(Syntax { styles }) }

// Lists a literal's parts in a form that's easy to compare.
pub fn outline(literal: Literal, source: Str) -> List<Text> {
  literal.parts.map(part => match part {
    :text(piece) => piece.text
    :hole(hole) => "hole({hole.expression.text_in(source)})"
    :mistake(mistake) => "{mistake.problem.name}({mistake.span.text_in(source)})"
  })
}

// Outlines the literal that is the whole of `source`.
pub fn parts_of(parser: Parser, source: Str) -> List<Text> {
  literal = parser.parse(source, 0)
  expect literal.span == span(0, source.size)
  outline(literal, source)
}

// Lists the source text of each decoded character, in the literal that starts `source`.
pub fn origins(parser: Parser, source: Str) -> List<Text> {
  var found = List<Text>()
  for part in parser.parse(source, 0).parts {
    if part is :text(piece) {
      for character in piece.characters() { found.push(character.source.text_in(source)) }
    }
  }

  found
}

// Lists the parts of the literal that is the whole of `source`, which both parses have to agree on.
pub fn located_parts(parser: Parser, source: Str) -> List<Text> {
  literal = parser.parse(source, 0)
  expect literal.span == span(0, source.size) and parser.parse_forgiving(source, 0) == literal
  outline_with_offsets(literal)
}

// Like `outline`, but with the offsets of each hole, its expression and each mistake.
pub fn outline_with_offsets(literal: Literal) -> List<Text> {
  literal.parts.map(part => match part {
    :text(piece) => piece.text
    :hole(hole) => "hole {offsets(hole.span)} of {offsets(hole.expression)}"
    :mistake(mistake) => "{mistake.problem.name} {offsets(mistake.span)}"
  })
}

fn offsets(range: Span) -> Text { "{range.start}..{range.end}" }
