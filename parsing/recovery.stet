// Guesses where a literal and its broken holes end, when the strict rules give the literal no end.

import ../definition/ends { closer_from }
import ./extent { Body, Frame, closer_after, hole_closer, scope_of }
import ./grammar { Context, Grammar }
import ./mistake { Problem }
import ./span { Span }
import ./tokens {
  Token, closer_at, is_body, is_line_end, line_end, marker_span, next_token, rule_at, word_end,
}

// Finding that a hole is broken can take the rest of the source. Without a limit, a literal with a
// broken hole on every line would take time in proportion to the square of its size.
const max_broken_holes = 20

// If the literal is unfinished, its last token is that mistake, and its closer is empty. Its last
// line is then never blank, so it sets no margin and isn't dropped.
pub fn read_body(grammar: Grammar, source: Str, style: Size, opener: Span) -> Body {
  require style < grammar.contexts.size

  proved require opener.fits(source)
  spec scope = scope_of(grammar, source, style)
  claim is_body(source, result.tokens, opener.end, result.closer.start)
  claim opener.end <= result.closer.start and result.closer.fits(source)
  claim closer_from(scope, opener.end) is not none or has_guess(result.tokens)
  claim terminates

  var tokens = List<Token>(), at = opener.end, broken_holes = 0
  while broken_holes < max_broken_holes {
    invariant source.is_boundary(at)
      and opener.end <= at
      and is_body(source, tokens, opener.end, at)
    invariant closer_from(scope, opener.end) == closer_from(scope, at) or has_guess(tokens)
    decreases source.size - at

    token = next_token(proof_only(scope), grammar.contexts[style], source, at)
    proof closer_after(grammar, source, style, token)
    match token.kind {
      :close => return Body { tokens, closer: token.span }
      :cut_off | :stray_closer => break
      :open(context, _) => {
        hole = Frame { context, opener: token.span }
        unbroken = unbroken_closer(grammar, source, style, hole)
        closer = unbroken else broken_closer(grammar, source, style, hole)
        tokens.push(hole_between(token.span, closer))
        at = closer.end
        if unbroken is none {
          tokens.push(mistake_at(:broken_hole, at))
          broken_holes += 1
        }
      }
      else => {
        tokens.push(token)
        at = token.span.end
      }
    }
  }

  tokens.push(mistake_at(:unfinished_literal, at))
  Body { tokens, closer: empty_at(at) }
}

spec fn has_guess(tokens: [Token]) -> Bool {
  any token in tokens { token.kind is :mistake(problem) and problem.is_guess() }
}

spec fn is_open(grammar: Grammar, source: Str, frame: Frame) -> Bool {
  frame.context < grammar.contexts.size
    and frame.opener.fits(source)
    and frame.opener.start < frame.opener.end
}

// Finds the marker that closes a hole, or returns none if the hole is broken.
fn unbroken_closer(grammar: Grammar, source: Str, style: Size, hole: Frame) -> Span? {
  proved require style < grammar.contexts.size and is_open(grammar, source, hole)

  closer = try strict_closer(grammar, source, hole)
  is_single_line = grammar.contexts[style].kind is :string(:single)
  if is_single_line and has_line_break(grammar, source, hole) { none } else { closer }
}

fn strict_closer(grammar: Grammar, source: Str, open: Frame) -> Span? {
  proved require is_open(grammar, source, open)
  claim result?.range() == closer_from(scope_of(grammar, source, open.context), open.opener.end)
  claim if result is some(closer) { closer.fits(source) }

  hole_closer(grammar, source, open) catch _ { return none }
}

// Returns true if a hole that has an end has a line break outside its nested strings and comments.
fn has_line_break(grammar: Grammar, source: Str, hole: Frame) -> Bool {
  proved require is_open(grammar, source, hole)

  var context = hole.context, outer = List<Size>(), at = hole.opener.end
  loop {
    invariant source.is_boundary(at) and context < grammar.contexts.size
    invariant every open in outer { open < grammar.contexts.size }
    decreases source.size - at

    token = next_token(
      proof_only(scope_of(grammar, source, context)),
      grammar.contexts[context],
      source,
      at,
    )
    at = token.span.end
    match token.kind {
      :line_break => return true
      :close => context = outer.pop() else return false
      :cut_off | :stray_closer => return false
      :open(inner, _) if is_bracket(grammar, inner) => outer.push(replace(edit context, inner))
      :open(inner, _) => {
        nested = Frame { context: inner, opener: token.span }
        at = strict_closer(grammar, source, nested)?.end else return false
      }
      else => {}
    }
  }
}

// Finds the marker that closes a broken hole. If it ends without one, this is an empty span there.
fn broken_closer(grammar: Grammar, source: Str, style: Size, hole: Frame) -> Span {
  proved require style < grammar.contexts.size and is_open(grammar, source, hole)
  claim hole.opener.end <= result.start and result.fits(source)

  var context = hole.context, outer = List<Size>(), at = hole.opener.end
  while not is_line_end(source, at) {
    invariant hole.opener.end <= at <= source.size and context < grammar.contexts.size
    invariant every open in outer { open < grammar.contexts.size }
    decreases source.size - at

    found = rule_at(grammar.contexts[context], source, at)
    if found is some(rule) and rule.action is not :stray_closer {
      marker = marker_span(rule, source, at)
      at = marker.end
      match rule.action {
        :close => context = outer.pop() else return marker
        :line_comment => return empty_at(line_end(source, at))
        :open(inner, _) if is_bracket(grammar, inner) => outer.push(replace(edit context, inner))
        :open(inner, _) => {
          nested = Frame { context: inner, opener: marker }
          at = strict_closer(grammar, source, nested)?.end
            else return empty_at(end_at_unclosed(grammar.contexts[style], source, marker.start))
        }
        else => {}
      }
    } else {
      // A bracket's plain token could run over the hole's closer, so this goes a word at a time.
      if closer_at(grammar.contexts[hole.context], source, at) is some(closer) { return closer }
      at = word_end(grammar.contexts[context], source, at)
    }
  }

  empty_at(at)
}

// Returns where a broken hole ends, if a string or a comment that has no end opens at `at`. What
// looks like a new string is often the closing quote of the `literal` around it.
fn end_at_unclosed(literal: Context, source: Str, at: Size) -> Size {
  require at <= source.size

  if closer_at(literal, source, at) is none { line_end(source, at) } else { at }
}

fn is_bracket(grammar: Grammar, context: Size) -> Bool {
  require context < grammar.contexts.size

  grammar.contexts[context].kind is :code(_)
}

fn hole_between(opener: Span, closer: Span) -> Token {
  require opener.end <= closer.start

  Token {
    kind: :hole(Span { start: opener.end, end: closer.start }),
    span: Span { start: opener.start, end: closer.end },
  }
}

fn mistake_at(problem: Problem, at: Size) -> Token {
  Token { kind: :mistake(problem), span: empty_at(at) }
}

fn empty_at(at: Size) -> Span { Span { start: at, end: at } }
