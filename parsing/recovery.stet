// Guesses where a literal and its broken holes end, when the strict rules give the literal no end.

import ./extent { Body, Frame, hole_closer, scope_of }
import ./grammar { Context, Grammar }
import ./mistake { Problem }
import ./span { Span }
import ./tokens { Token, closer_at, is_line_end, line_end, next_token, rule_at, word_end }

// Finding that a hole is broken can take the rest of the source. Without a limit, a literal with a
// broken hole on every line would take time in proportion to the square of its size.
const max_broken_holes = 20

// If the literal is unfinished, its last token is that mistake, and its closer is empty. Its last
// line is then never blank, so it sets no margin and isn't dropped.
pub fn read_body(grammar: Grammar, source: Str, style: Size, opener: Span) -> Body {
  require style < grammar.contexts.size

  spec scope = scope_of(grammar, source, style)

  var tokens = List<Token>(), at = opener.end, broken_holes = 0
  while broken_holes < max_broken_holes {
    token = next_token(proof_only(scope), grammar.contexts[style], source, at)
    match token.kind {
      :close => return Body { tokens, closer: token.span }
      :cut_off | :stray_closer => break
      :open(context, _) => {
        hole = Frame { context, opener: token.span }
        unbroken = unbroken_closer(grammar, source, style, hole)
        closer = unbroken else broken_closer(grammar, source, style, hole)
        tokens.push(hole_between(token.span, closer))
        at = closer.end
        if unbroken is none {
          tokens.push(mistake_at(:broken_hole, at))
          broken_holes += 1
        }
      }
      else => {
        tokens.push(token)
        at = token.span.end
      }
    }
  }

  tokens.push(mistake_at(:unfinished_literal, at))
  Body { tokens, closer: empty_at(at) }
}

// Finds the marker that closes a hole, or returns none if the hole is broken.
fn unbroken_closer(grammar: Grammar, source: Str, style: Size, hole: Frame) -> Span? {
  closer = try strict_closer(grammar, source, hole)
  is_single_line = grammar.contexts[style].kind is :string(:single)
  if is_single_line and has_line_break(grammar, source, hole) { none } else { closer }
}

fn strict_closer(grammar: Grammar, source: Str, open: Frame) -> Span? {
  hole_closer(grammar, source, open) catch _ { return none }
}

// Returns true if a hole that has an end has a line break outside its nested strings and comments.
fn has_line_break(grammar: Grammar, source: Str, hole: Frame) -> Bool {
  var context = hole.context, outer = List<Size>(), at = hole.opener.end
  loop {
    spec scope = scope_of(grammar, source, context)

    token = next_token(proof_only(scope), grammar.contexts[context], source, at)
    at = token.span.end
    match token.kind {
      :line_break => return true
      :close => context = outer.pop() else return false
      :cut_off | :stray_closer => return false
      :open(inner, _) if is_bracket(grammar, inner) => outer.push(replace(edit context, inner))
      :open(inner, _) => {
        nested = Frame { context: inner, opener: token.span }
        at = strict_closer(grammar, source, nested)?.end else return false
      }
      else => {}
    }
  }
}

// Finds the marker that closes a broken hole. If it ends without one, this is an empty span there.
fn broken_closer(grammar: Grammar, source: Str, style: Size, hole: Frame) -> Span {
  var context = hole.context, outer = List<Size>(), at = hole.opener.end
  while not is_line_end(source, at) {
    found = rule_at(grammar.contexts[context], source, at)
    if found is some(rule) and rule.action is not :stray_closer {
      marker = Span { start: at, end: at + rule.marker.size }
      at = marker.end
      match rule.action {
        :close => context = outer.pop() else return marker
        :line_comment => return empty_at(line_end(source, at))
        :open(inner, _) if is_bracket(grammar, inner) => outer.push(replace(edit context, inner))
        :open(inner, _) => {
          nested = Frame { context: inner, opener: marker }
          at = strict_closer(grammar, source, nested)?.end
            else return empty_at(end_at_unclosed(grammar.contexts[style], source, marker.start))
        }
        else => {}
      }
    } else {
      // A bracket's plain token could run over the hole's closer, so this goes a word at a time.
      if closer_at(grammar.contexts[hole.context], source, at) is some(closer) { return closer }
      at = word_end(grammar.contexts[context], source, at)
    }
  }

  empty_at(at)
}

// Returns where a broken hole ends, if a string or a comment that has no end opens at `at`. What
// looks like a new string is often the closing quote of the `literal` around it.
fn end_at_unclosed(literal: Context, source: Str, at: Size) -> Size {
  if closer_at(literal, source, at) is none { line_end(source, at) } else { at }
}

fn is_bracket(grammar: Grammar, context: Size) -> Bool {
  grammar.contexts[context].kind is :code(_)
}

fn hole_between(opener: Span, closer: Span) -> Token {
  require opener.end <= closer.start

  Token {
    kind: :hole(Span { start: opener.end, end: closer.start }),
    span: Span { start: opener.start, end: closer.end },
  }
}

fn mistake_at(problem: Problem, at: Size) -> Token {
  Token { kind: :mistake(problem), span: empty_at(at) }
}

fn empty_at(at: Size) -> Span { Span { start: at, end: at } }
