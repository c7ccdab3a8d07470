// Compares all that the parser returns, or fails with, with the model's answer.

import interpolated { Literal, ParseError, Parser, Syntax }
import ./model { Item, Parsed }

pub data Comparison { syntax: Syntax, parser: Parser }

type Outcome = parsed(Parsed) | failed(ParseError)

pub fn Comparison.new(syntax: Syntax) -> Comparison {
  Comparison { syntax, parser: Parser.new(syntax) }
}

pub fn Comparison.check(self, source: Str, at: Size = 0) {
  found = Outcome.parsed(as_parsed(@parser.parse(source, at))) catch e { :failed(e) }
  expected = Outcome.parsed(model.parse(@syntax, source, at)) catch e { :failed(e) }

  // The source and the syntax are in the comparison so that a failure shows them.
  expect (source, found, @syntax) == (source, expected, @syntax)
  expect @parser.opens_at(source, at) == (expected is not :failed(:no_opening_quote(_)))

  forgiven = Outcome.parsed(as_parsed(@parser.parse_forgiving(source, at))) catch e { :failed(e) }
  guessed = Outcome.parsed(model.parse_forgiving(@syntax, source, at)) catch e { :failed(e) }
  expect (source, forgiven, @syntax) == (source, guessed, @syntax)
}

fn as_parsed(literal: Literal) -> Parsed {
  var items = List<Item>()
  for part in literal.parts {
    match part {
      :text(piece) => {
        expect not piece.text.is_empty() and items.last()?.what is not some(:char(_))
        for character in piece.characters() {
          items.push(Item { what: :char(character.value), span: character.source })
        }
      }
      :hole(hole) => items.push(Item { what: :hole(hole.expression), span: hole.span })
      :mistake(mistake) => items.push(Item { what: :mistake(mistake.problem), span: mistake.span })
    }
  }

  Parsed { style: literal.style, span: literal.span, margin: literal.margin, items }
}
