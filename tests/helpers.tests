// The styles that most tests start from, and ways to write down what the parser returns.

import interpolated { Escape, Literal, Pair, Parser, Span, Style, Syntax, common_escapes }
import random { Rng }

pub fn span(start: Size, end: Size) -> Span { Span { start, end } }

pub fn pick<T: Copy>(edit rng: Rng, choices: [T]) -> T { choices[rng.below(choices.size)] }

// A single-line style with the common escapes, and holes from `${` to `}`.
pub fn usual_style(open: Str = `"`, close: Str = `"`) -> Style {
  Style { open, close, escapes: common_escapes(), holes: [Pair { open: `${`, close: "}" }] }
}

// The usual style, with this kind of hole in place of its own.
pub fn style_with_hole(open: Str, close: Str) -> Style {
  Style { ..usual_style(), holes: [Pair { open, close }] }
}

// Python's f-strings, in which a doubled brace stands for one.
pub fn python_style() -> Style {
  escapes: List<Escape> = [
    Escape { marker: `{{`, meaning: :char('{') },
    Escape { marker: `}}`, meaning: :char('}') },
  ]

  Style { open: `f"`, close: `"`, escapes, holes: [Pair { open: `{`, close: `}` }] }
}

pub fn lone(marker: Str) -> Escape { Escape { marker, meaning: :lone } }

pub fn parser_of(styles: List<Style>) -> Parser { Parser.new(Syntax { styles }) }

// Parses the usual style, with these escapes in place of the common ones.
pub fn with_escapes(escapes: List<Escape>) -> Parser {
  parser_of([Style { ..usual_style(), escapes }])
}

// Where whitespace matters, · stands for a space, ⇥ for a tab, ⏎ for LF, ␍ for CR and ⍽ for a
// no-break space.
const symbols: List<(Text, Text)> = [
  ("·", " "),
  ("⇥", "\t"),
  ("⏎", "\n"),
  ("␍", "\r"),
  ("⍽", "\u{a0}"),
]

pub fn from_symbols(text: Str) -> Text {
  var replaced: Text = text
  for (symbol, whitespace) in symbols { replaced = replaced.replace(symbol, whitespace) }
  replaced
}

pub fn to_symbols(text: Str) -> Text {
  var replaced: Text = text
  for (symbol, whitespace) in symbols { replaced = replaced.replace(whitespace, symbol) }
  replaced
}

// Lists a literal's parts in a form that's easy to compare.
pub fn outline(literal: Literal, source: Str) -> List<Text> {
  literal.parts.map(part => match part {
    :text(piece) => piece.text
    :hole(hole) => "hole({hole.expression.text_in(source)})"
    :mistake(mistake) => "{mistake.problem.name}({mistake.span.text_in(source)})"
  })
}

// Outlines the literal that is the whole of `source`.
pub fn parts_of(parser: Parser, source: Str) -> List<Text> {
  literal = parser.parse(source, 0)
  expect literal.span == span(0, source.size)
  outline(literal, source)
}

// Lists the source text of each decoded character, in the literal that starts `source`.
pub fn origins(parser: Parser, source: Str) -> List<Text> {
  character_spans(parser.parse(source, 0)).map(each => copy each.text_in(source))
}

// Lists the span of each decoded character.
pub fn character_spans(literal: Literal) -> List<Span> {
  literal.parts.flat_map(part => match part {
    :text(piece) => piece.characters().map(character => character.source)
    :hole(_) | :mistake(_) => []
  })
}

// Returns the literal that is the whole of `source`, which both parses have to agree on.
pub fn whole_literal(parser: Parser, source: Str) -> Literal {
  literal = parser.parse(source, 0)
  expect literal.span == span(0, source.size) and parser.parse_forgiving(source, 0) == literal
  literal
}

pub fn located_parts(parser: Parser, source: Str) -> List<Text> {
  outline_with_offsets(whole_literal(parser, source))
}

// Like `outline`, but with the offsets of each hole, its expression and each mistake, and with
// symbols for the text's whitespace.
pub fn outline_with_offsets(literal: Literal) -> List<Text> {
  literal.parts.map(part => match part {
    :text(piece) => to_symbols(piece.text)
    :hole(hole) => "hole {offsets(hole.span)} of {offsets(hole.expression)}"
    :mistake(mistake) => "{mistake.problem.name} {offsets(mistake.span)}"
  })
}

fn offsets(range: Span) -> Text { "{range.start}..{range.end}" }
