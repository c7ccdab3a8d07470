// Guesses where a literal and its broken holes end, when the strict rules give the literal no end.

part proofs/recovery

import ../definition/ends { closer_from }
import ../definition/guesses { Guess, breaks_line, guess_from, guessed_closer, is_broken }
import ../definition/items { Item, as_written }
import ../definition/line_ends { element_end, is_reached, trims }
import ../definition/markers { Place }
import ../definition/steps { Scope }
import ../definition/words
import ./extent { Body, Frame, closer_after, find_closer, scope_of }
import ./grammar { Context, Grammar, Rule }
import ./lookahead { line_break_end }
import ./matching { first_rule_wins, matches, splits_word, winning_rule }
import ./mistake { Problem }
import ./proofs/own_text { are_classified, element_is_passed_over, token_is_classified }
import ./scanner { next_token }
import ./span { Span }
import ./tokens { Token, hole_between, is_body, is_text, items_of, written_parts_join }

// Finding that a hole is broken can take the rest of the source. Without a limit, a literal with a
// broken hole on every line would take time in proportion to the square of its size.
const max_broken_holes = 20

// Reads a literal from its opening quote to a guessed end. If it's unfinished, its last token is
// that mistake, and its closer is empty. Its last line is then never blank, so it sets no margin
// and isn't dropped.
pub fn guess_body(grammar: Grammar, source: Str, style: Size, opener: Span) -> Body {
  require style < grammar.contexts.size
  proved require opener.fits(source)
  spec scope = scope_of(grammar, source, style)
  spec guess = guess_from(scope, opener.end, 0)
  claim guess == Guess { items: items_of(source, result.tokens), end: result.closer.end }
  claim is_body(source, result.tokens, opener.end, result.closer.start)
  claim opener.end <= result.closer.start and result.closer.fits(source)
  claim closer_from(scope, opener.end) is not none or has_guess(guess.items)
  claim if trims(scope) { are_classified(scope, opener.end, result.tokens) }
  claim terminates

  var tokens = List<Token>(), at = opener.end, broken_holes = 0
  while broken_holes < max_broken_holes {
    invariant source.is_boundary(at)
    invariant opener.end <= at and is_body(source, tokens, opener.end, at)
    invariant closer_from(scope, opener.end) == closer_from(scope, at)
      or has_guess(items_of(source, tokens))
    invariant guess == guess_from(scope, at, broken_holes).after(items_of(source, tokens))
    invariant if trims(scope) {
      is_reached(scope, opener.end, at) and are_classified(scope, opener.end, tokens)
    }

    decreases source.size - at

    token = next_token(proof_only(scope), grammar.contexts[style], source, at)
    proof closer_after(grammar, source, style, token)
    proof guess_after(scope, token, broken_holes)
    match token.kind {
      :close => return Body { tokens, closer: token.span }
      :cut_off | :stray_closer => break
      :open(context, _) => {
        proof unfold guess_from(scope, at, broken_holes)
        hole = Frame { context, opener: token.span }
        unbroken = unbroken_closer(grammar, source, style, hole)
        closer = unbroken else broken_closer(grammar, source, style, hole)
        proof if trims(scope) {
          unfold element_end(scope, at)
          element_is_passed_over(scope, opener.end, at, closer.end)
        }

        tokens.push(hole_between(token.span, closer))
        at = closer.end
        if unbroken is none {
          tokens.push(mistake_at(:broken_hole, at))
          broken_holes += 1
        }
      }
      else => {
        proof if trims(scope) {
          unfold token.is_element_in(scope)
          token_is_classified(scope, opener.end, token)
        }

        tokens.push(token)
        at = token.span.end
      }
    }
  }

  tokens.push(mistake_at(:unfinished_literal, at))
  Body { tokens, closer: empty_at(at) }
}

// Finds the marker that closes a hole, or returns none if the hole is broken.
fn unbroken_closer(grammar: Grammar, source: Str, style: Size, hole: Frame) -> Span? {
  proved require style < grammar.contexts.size and is_open(grammar, source, hole)
  spec code = scope_of(grammar, source, hole.context)
  claim (result is none) == is_broken(scope_of(grammar, source, style), code.place, hole.opener.end)
  claim if result is some(closer) {
    closer.fits(source) and closer_from(code, hole.opener.end) == closer.range()
  }

  closer = try strict_closer(grammar, source, hole)
  is_single_line = grammar.contexts[style].kind is :string(:single, _)
  if is_single_line and has_line_break(grammar, source, hole) { none } else { closer }
}

fn strict_closer(grammar: Grammar, source: Str, open: Frame) -> Span? {
  proved require is_open(grammar, source, open)
  claim result?.range() == closer_from(scope_of(grammar, source, open.context), open.opener.end)
  claim if result is some(closer) { closer.fits(source) }

  find_closer(grammar, source, open) catch _ { return none }
}

// Returns true if a hole that has an end has a line break outside its nested strings and comments.
fn has_line_break(grammar: Grammar, source: Str, hole: Frame) -> Bool {
  proved require is_open(grammar, source, hole)
  spec code = scope_of(grammar, source, hole.context)
  claim result == breaks_line(code, [], hole.opener.end)

  var brackets = List<Size>(), at = hole.opener.end
  spec var places: List<Place> = []
  loop {
    invariant source.is_boundary(at) and are_contexts_for(grammar, brackets, places)
    invariant breaks_line(code, places, at) == breaks_line(code, [], hole.opener.end)
    decreases source.size - at

    context = brackets.last() else hole.context
    token = next_token(
      proof_only(scope_of(grammar, source, context)),
      grammar.contexts[context],
      source,
      at,
    )
    proof closer_after(grammar, source, context, token)
    proof if token.kind is :plain | :blanks {
      text_breaks_no_line(code, places, at, token.span.end)
    }

    at = token.span.end
    match token.kind {
      :line_break => return true
      :cut_off | :stray_closer => return false
      :close => {
        if brackets.pop() is none { return false }
        spec places = places[..brackets.size]
      }
      :open(inner, place) if is_bracket(grammar, inner) => {
        brackets.push(inner)
        spec places = places + [place]
      }
      :open(inner, _) => {
        nested = Frame { context: inner, opener: token.span }
        at = strict_closer(grammar, source, nested)?.end else return false
      }
      else => {}
    }
  }
}

// Finds the marker that closes a broken hole. If it ends without one, this is an empty span there.
fn broken_closer(grammar: Grammar, source: Str, style: Size, hole: Frame) -> Span {
  proved require style < grammar.contexts.size and is_open(grammar, source, hole)
  spec string = scope_of(grammar, source, style)
  spec code = grammar.contexts[hole.context].place
  spec guess = guessed_closer(string, code, [], hole.opener.end)
  claim result.range() == guess and result.fits(source)

  var brackets = List<Size>(), at = hole.opener.end
  spec var places: List<Place> = []
  while not is_line_end(source, at) {
    invariant at <= source.size and are_contexts_for(grammar, brackets, places)
    invariant guessed_closer(string, code, places, at) == guess
    decreases source.size - at

    context = brackets.last() else hole.context
    proof unfold guessed_closer(string, code, places, at)
    if rule_at(grammar, context, source, at) is some(rule) and rule.action is not :stray_closer {
      marker = marker_span(rule, source, at)
      at = marker.end
      match rule.action {
        :line_comment => return empty_at(line_end(source, at))
        :close => {
          if brackets.pop() is none { return marker }
          spec places = places[..brackets.size]
        }
        :open(inner, place) if is_bracket(grammar, inner) => {
          brackets.push(inner)
          spec places = places + [place]
        }
        :open(inner, _) => {
          nested = Frame { context: inner, opener: marker }
          at = strict_closer(grammar, source, nested)?.end
            else return empty_at(end_at_unclosed(grammar, source, style, marker.start))
        }
        else => {}
      }
    } else {
      // A bracket's plain token could run over the hole's closer, so this goes a word at a time.
      if closer_at(grammar, hole.context, source, at) is some(closer) { return closer }
      proof unfold grammar.contexts[context].follows(grammar.syntax)
      at = word_end(grammar.contexts[context], source, at)
    }
  }

  empty_at(at)
}

// Returns where a broken hole ends, if a string or a comment that has no end opens at `at`. What
// looks like a new string is often the closing quote of the literal around it.
fn end_at_unclosed(grammar: Grammar, source: Str, style: Size, at: Size) -> Size {
  require style < grammar.contexts.size and at <= source.size

  if closer_at(grammar, style, source, at) is none { line_end(source, at) } else { at }
}

// Returns the rule whose marker is recognized at `at`, in the grammar's context at `index`.
fn rule_at(grammar: Grammar, index: Size, source: Str, at: Size) -> read Rule? {
  require index < grammar.contexts.size and at <= source.size
  spec place = grammar.contexts[index].place
  claim result?.as_marker() == markers.marker_at(grammar.syntax, place, source, at)
  claim if result is some(rule) and rule.action is :open(inner, opened) {
    inner < grammar.contexts.size and grammar.contexts[inner].place == opened
  }

  context = grammar.contexts[index]
  proof first_rule_wins(context, source, Scope { syntax: grammar.syntax, source, place }, at)
  winning_rule(context, source, at)
}

// Returns the context's closing marker if it matches at `at`, even where a longer marker does too.
fn closer_at(grammar: Grammar, index: Size, source: Str, at: Size) -> Span? {
  require index < grammar.contexts.size and at <= source.size
  spec scope = Scope { syntax: grammar.syntax, source, place: grammar.contexts[index].place }
  claim result?.range() == guesses.written_closer(scope, at)
  claim if result is some(closer) { closer.fits(source) }

  context = grammar.contexts[index]
  if not matches(context, source, at, context.closer) { return none }
  marker_span(context.closer, source, at)
}

fn marker_span(rule: Rule, source: Str, at: Size) -> Span {
  proved require at <= source.size and source.bytes[at..].starts_with(rule.marker)
  claim result.fits(source)

  Span { start: at, end: at + rule.marker.size }
}

// Returns the end of the word at `at`, or of that byte if it isn't in a word.
fn word_end(context: Context, source: Str, at: Size) -> Size {
  require at < source.size
  claim result == max(at + 1, words.word_end(context.letters(), source, at))

  var end = at + 1
  while splits_word(context, source, end) { end += 1 }
  end
}

// Returns the start of the next line break, or else the end of the source.
fn line_end(source: Str, at: Size) -> Size {
  require at <= source.size
  claim result == guesses.end_of_line(source, at) and source.is_boundary(result)

  var end = at
  while not is_line_end(source, end) { end += 1 }
  end
}

fn is_line_end(source: Str, at: Size) -> Bool {
  require at <= source.size

  at == source.size or line_break_end(source, at) is not none
}

fn is_bracket(grammar: Grammar, context: Size) -> Bool {
  require context < grammar.contexts.size
  claim result == (grammar.contexts[context].place is :code(_, _))

  grammar.contexts[context].kind is :code(_)
}

fn mistake_at(problem: Problem, at: Size) -> Token {
  Token { kind: :mistake(problem), span: empty_at(at) }
}

fn empty_at(at: Size) -> Span { Span { start: at, end: at } }
