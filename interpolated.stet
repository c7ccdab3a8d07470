// Parses quoted, raw and multi-line string literals with embedded expressions, and maps every
// decoded character back to the source text that produced it.
//
// Describe your language's strings as a Syntax, make a Parser from it once, and call `parse`
// wherever your lexer meets an opening quote. Every offset and span counts bytes of the source.
//
// The comment on each public function's claim starts with the title of its promise in README.md.

pub module

// No crash or hang. A parser is given anyone's text, and a compiler or an editor has to survive it.
must not panic

import ./definition/line_ends { trimmed }
import ./definition/literals {
  after_trimming, guess_at, true_end, true_items, true_margin, written_items,
}
import ./definition/markers { style_at }
import ./definition/steps { cuts_line_break }
import ./definition/syntaxes { is_usable }
import ./parsing/extent { Body }
import ./parsing/grammar { Grammar }
import ./parsing/literal
import ./parsing/margin { find_margin, remove_margin }
import ./parsing/matching
import ./parsing/mistake
import ./parsing/piece
import ./parsing/proofs/line_breaks { no_end_cuts_a_line_break }
import ./parsing/recovery
import ./parsing/span
import ./parsing/syntax
import ./parsing/tokens { Interior, items_of }
import ./parsing/trimming { trim_line_ends }

// How a language writes its strings.
pub type Syntax = syntax.Syntax
pub type Style = syntax.Style
pub type Pair = syntax.Pair
pub type Comment = syntax.Comment
pub type CharRange = syntax.CharRange
pub type Lines = syntax.Lines
pub type Escape = syntax.Escape
pub type Meaning = syntax.Meaning
pub type DigitCount = syntax.DigitCount
pub type SyntaxError = syntax.SyntaxError

// What the parser finds.
pub type Literal = literal.Literal
pub type Part = literal.Part
pub type Piece = piece.Piece
pub type Character = piece.Character
pub type Hole = literal.Hole
pub type Mistake = mistake.Mistake
pub type Problem = mistake.Problem
pub type Span = span.Span
pub type ParseError = extent.ParseError
pub type Unclosed = extent.Unclosed

// The backslash escapes that most languages share: \n \r \t \0 \\ \" \' \$ \{ \} \x41 and \u{41}.
// A backslash at the end of a line joins it to the next, and any other is a bad escape. So is an
// octal escape, such as \033.
pub fn common_escapes() -> List<Escape> {
  [
    Escape { marker: `\n`, meaning: :char('\n') },
    Escape { marker: `\r`, meaning: :char('\r') },
    Escape { marker: `\t`, meaning: :char('\t') },
    Escape { marker: `\0`, meaning: :nul },
    Escape { marker: `\\`, meaning: :char('\\') },
    Escape { marker: `\"`, meaning: :char('"') },
    Escape { marker: `\'`, meaning: :char('\'') },
    Escape { marker: `\$`, meaning: :char('$') },
    Escape { marker: `\{`, meaning: :char('{') },
    Escape { marker: `\}`, meaning: :char('}') },
    Escape { marker: `\x`, meaning: :hex(2) },
    Escape { marker: `\u{`, meaning: :hex_until("}") },
    Escape { marker: `\`, meaning: :line_join },
    Escape { marker: `\`, meaning: :unknown },
  ]
}

pub type Parser { grammar: Grammar }

// The Syntax that the parser was made from.
spec fn Parser.syntax(self) -> Syntax { @grammar.syntax }

pub fn Parser.new(description: Syntax) -> Parser fails SyntaxError {
  // Syntaxes.
  claim succeeds == is_usable(description)
  claim if succeeds { result.syntax() == description }

  Parser { grammar: Grammar.new(description) }
}

// Returns true if one of the styles' opening quotes is at byte `at`.
pub fn Parser.opens_at(self, source: Str, at: Int) -> Bool {
  // Opening quotes.
  claim result == (style_at(@syntax(), source, at) is not none)

  0 <= at <= source.size and matching.opening_quote(@grammar, source, at) is not none
}

// Parses the literal whose opening quote, or that quote's prefix, is at byte `at`. It fails only if
// there's no such literal, or it has no end. A bad escape is returned as one of its parts.
pub fn Parser.parse(self, source: Str, at: Int) -> Literal fails ParseError {
  // Opening quotes.
  claim if succeeds {
    @syntax().styles.get(result.style) == style_at(@syntax(), source, at)
  }

  // The end.
  claim if succeeds {
    result.span.start == at and true_end(@syntax(), source, at) == result.span.end
  } else {
    true_end(@syntax(), source, at) is none
  }

  // The parts. They're just the characters, holes and mistakes that are written, each at its span.
  claim if succeeds {
    literal.items_in(result.parts) == true_items(@syntax(), source, at)
  }

  // The margin.
  claim if succeeds {
    span.range_of(result.margin) == true_margin(@syntax(), source, at)
  }

  // Only whitespace is lost. So every escape comes out, as its character or as a mistake.
  claim if succeeds {
    every item in written_items(@syntax(), source, at) {
      item.is_whitespace_in(source) or literal.items_in(result.parts).has(item)
    }
  }

  // Spans.
  claim if succeeds {
    literal.are_in_order(result.parts, at + 1, result.span.end - 1)
      and literal.has_whole_pieces(result.parts)
  }

  // Failures. One only denies that there's a quote if there's none, and otherwise its spans are
  // safe to show.
  claim if fails error {
    if @opens_at(source, at) {
      extent.points_into(error, source, at)
    } else {
      error == :no_opening_quote(at)
    }
  }

  // No crash or hang.
  claim terminates

  (opener, style) = @opening_quote(source, at)
  @literal_from(source, style, opener, extent.read_body(@grammar, source, style, opener))
}

// Returns what `parse` does, if that succeeds. Otherwise it guesses where the literal and its holes
// end, and lists `:unfinished_literal` or `:broken_hole` among its mistakes. It fails only if
// there's no opening quote at byte `at`.
pub fn Parser.parse_forgiving(self, source: Str, at: Int) -> Literal fails ParseError {
  // Failures.
  claim succeeds == @opens_at(source, at)
  claim if fails error { error == :no_opening_quote(at) }

  // A broken literal never passes for a good one.
  claim if @parse(source, at) returns strict { succeeds and result == strict }
  claim if succeeds and true_end(@syntax(), source, at) is none {
    any part in result.parts { part is :mistake(mistake) and mistake.problem.is_guess() }
  } by {
    if succeeds { literal.mistakes_are_parts(result.parts) }
  }

  // The guesses. A broken literal has the end that the rules guess, and all that's written before
  // it. Only whitespace is lost, to a margin or to trimming.
  claim if succeeds and guess_at(@syntax(), source, at) is some(guess) {
    result.span.end == guess.end
      and if @syntax().styles[result.style].lines is :margin {
        every item in guess.items {
          item.is_whitespace_in(source) or literal.items_in(result.parts).has(item)
        }
      } else {
        literal.items_in(result.parts) == after_trimming(@syntax(), source, at, guess.items)
      }
  }

  // The guesses. Whatever the margin is, nothing is left for trimming to take.
  claim if succeeds {
    items = literal.items_in(result.parts)
    after_trimming(@syntax(), source, at, items) == items
  }

  // Opening quotes. A lexer can always carry on.
  claim if succeeds {
    style_at(@syntax(), source, at) is some(style)
      and @syntax().styles.get(result.style) == style
      and result.span.start == at
      and at + style.open.size <= result.span.end
  }

  // A lexer can always carry on.
  claim if succeeds { at < result.span.end and result.span.fits(source) }
  claim if succeeds { not cuts_line_break(source, result.span.end) } by {
    no_end_cuts_a_line_break(@syntax(), source, at)
  }

  // Spans.
  claim if succeeds {
    literal.are_in_order(result.parts, at + 1, result.span.end)
      and literal.has_whole_pieces(result.parts)
  }

  // No crash or hang.
  claim terminates

  (opener, style) = @opening_quote(source, at)
  body = extent.read_body(@grammar, source, style, opener) catch _ {
    recovery.guess_body(@grammar, source, style, opener)
  }

  @literal_from(source, style, opener, body)
}

// Returns the opening quote at `at`, and the position of its style.
fn Parser.opening_quote(self, source: Str, at: Int) -> (Span, Size) fails ParseError {
  if not 0 <= at <= source.size { fail :no_opening_quote(at) }
  matching.opening_quote(@grammar, source, at) else fail :no_opening_quote(at)
}

// Removes any margin from what's between a literal's quotes, trims its lines if the style asks for
// that, and then decodes it.
fn Parser.literal_from(self, source: Str, style: Size, opener: Span, take body: Body) -> Literal {
  require style < @grammar.contexts.size
  spec scope = extent.scope_of(@grammar, source, style)
  proved require body.is_after(opener, source, scope)

  spec written = items_of(source, old body.tokens)
  spec items = literal.items_in(result.parts)
  claim every item in written { item.is_whitespace_in(source) or items.has(item) }
  claim @grammar.has_margin(style) or items == trimmed(scope, opener.end, written)
  claim trimmed(scope, opener.end, items) == items
  claim literal.are_in_order(result.parts, opener.end, old body.closer.start)
  claim literal.has_whole_pieces(result.parts)

  spec interior = Interior { scope, start: opener.end, end: body.closer.start }
  var tokens = take body.tokens, margin: Span? = none
  if @grammar.has_margin(style) {
    margin = find_margin(proof_only(interior), tokens, body.closer.start)
    tokens = remove_margin(proof_only(interior), source, tokens, margin?.text_in(source) else "")
  }

  if @grammar.trims_line_ends(style) {
    tokens = trim_line_ends(proof_only(interior), source, tokens)
  }

  parts = literal.decode(source, tokens)
  Literal { style, span: Span { start: opener.start, end: body.closer.end }, parts, margin }
}
