// Decides whether a hole is broken, and guesses where it ends if it is.

part proofs/broken_holes

import ../definition/ends { closer_from }
import ../definition/guesses { breaks_line, guessed_closer, is_broken }
import ../definition/markers { Place }
import ../definition/steps { Scope }
import ../definition/words
import ./extent { Frame, closer_after, find_closer, scope_of }
import ./grammar { Context, Grammar, Rule }
import ./lookahead { line_break_end }
import ./matching { first_rule_wins, matches, splits_word, winning_rule }
import ./scanner { next_token }
import ./span { Span, empty_at }
import ./tokens { is_text }

// What's open where the scan of a hole has got to: the hole's context, and those of the brackets in
// it, innermost last. Nested strings and comments are passed over whole, so they're never here.
data Nesting { hole: Size, brackets: List<Size> = [] }

fn Nesting.innermost(self) -> Size { @brackets.last() else @hole }

// Goes into a bracket, or past a nested string or comment. Returns where the scan goes on, or none
// if that string or comment has no end.
fn Nesting.open(edit self, grammar: Grammar, source: Str, opened: Frame) -> Size? {
  proved require is_open(grammar, source, opened) and @is_in(grammar)
  spec inside = scope_of(grammar, source, opened.context)
  spec before = (old self).places(grammar)
  claim @hole == old @hole and @is_in(grammar)
  claim if result is some(at) { opened.opener.end <= at and source.is_boundary(at) }
  claim if inside.place is :code(_, _) {
    @places(grammar) == before + [inside.place] and result == opened.opener.end
  } else {
    @places(grammar) == before and result == closer_from(inside, opened.opener.end)?.end
  }

  if grammar.contexts[opened.context].kind is not :code(_) {
    return strict_closer(grammar, source, opened)?.end
  }

  @brackets.push(opened.context)
  opened.opener.end
}

// Closes the innermost bracket. Returns false if there's none, so that the hole itself is closed.
fn Nesting.close_bracket(edit self) -> Bool { @brackets.pop() is not none }

// Finds the marker that closes a hole, or returns none if the hole is broken.
pub fn unbroken_closer(grammar: Grammar, source: Str, style: Size, hole: Frame) -> Span? {
  proved require style < grammar.contexts.size and is_open(grammar, source, hole)
  spec code = scope_of(grammar, source, hole.context)
  claim (result is none) == is_broken(scope_of(grammar, source, style), code.place, hole.opener.end)
  claim if result is some(closer) {
    closer.fits(source) and closer_from(code, hole.opener.end) == closer.range()
  }

  closer = try strict_closer(grammar, source, hole)
  is_single_line = grammar.contexts[style].kind is :string(:single, _)
  if is_single_line and has_line_break(grammar, source, hole) { none } else { closer }
}

// Returns true if a hole that has an end has a line break outside its nested strings and comments.
fn has_line_break(grammar: Grammar, source: Str, hole: Frame) -> Bool {
  proved require is_open(grammar, source, hole)
  spec code = scope_of(grammar, source, hole.context)
  claim result == breaks_line(code, [], hole.opener.end)

  var nesting = Nesting { hole: hole.context }, at = hole.opener.end
  loop {
    invariant breaks_line(code, nesting.places(grammar), at)
      == breaks_line(code, [], hole.opener.end)
    decreases source.size - at

    context = nesting.innermost()
    spec scope = scope_of(grammar, source, context)
    token = next_token(proof_only(scope), grammar.contexts[context], source, at)
    proof closer_after(grammar, source, context, token)
    proof if token.kind is :plain | :blanks {
      text_breaks_no_line(code, nesting.places(grammar), at, token.span.end)
    }

    at = token.span.end
    match token.kind {
      :line_break => return true
      :cut_off | :stray_closer => return false
      :close => if not nesting.close_bracket() { return false }
      :open(inner, _) => {
        opened = Frame { context: inner, opener: token.span }
        at = nesting.open(grammar, source, opened) else return false
      }
      else => {}
    }
  }
}

// Finds the marker that closes a broken hole. If it ends without one, this is an empty span there.
pub fn broken_closer(grammar: Grammar, source: Str, style: Size, hole: Frame) -> Span {
  proved require style < grammar.contexts.size and is_open(grammar, source, hole)
  spec string = scope_of(grammar, source, style)
  spec code = grammar.contexts[hole.context].place
  spec guess = guessed_closer(string, code, [], hole.opener.end)
  claim result.range() == guess and result.fits(source)

  var nesting = Nesting { hole: hole.context }, at = hole.opener.end
  while not is_line_end(source, at) {
    invariant at <= source.size and nesting.hole == hole.context and nesting.is_in(grammar)
    invariant guessed_closer(string, code, nesting.places(grammar), at) == guess
    decreases source.size - at

    context = nesting.innermost()
    proof unfold guessed_closer(string, code, nesting.places(grammar), at)
    if rule_at(grammar, context, source, at) is some(rule) and rule.action is not :stray_closer {
      marker = marker_span(rule, source, at)
      at = marker.end
      match rule.action {
        :line_comment => return empty_at(line_end(source, at))
        :close => if not nesting.close_bracket() { return marker }
        :open(inner, _) => {
          opened = Frame { context: inner, opener: marker }
          at = nesting.open(grammar, source, opened)
            else return empty_at(end_at_unclosed(grammar, source, style, marker.start))
        }
        else => {}
      }
    } else {
      // A bracket's plain token could run over the hole's closer, so this goes a word at a time.
      if closer_at(grammar, hole.context, source, at) is some(closer) { return closer }
      proof unfold grammar.contexts[context].follows(grammar.syntax)
      at = word_end(grammar.contexts[context], source, at)
    }
  }

  empty_at(at)
}

// Returns where a broken hole ends, if a string or a comment that has no end opens at `at`. What
// looks like a new string is often the closing quote of the literal around it.
fn end_at_unclosed(grammar: Grammar, source: Str, style: Size, at: Size) -> Size {
  require style < grammar.contexts.size and at <= source.size

  if closer_at(grammar, style, source, at) is none { line_end(source, at) } else { at }
}

fn strict_closer(grammar: Grammar, source: Str, open: Frame) -> Span? {
  proved require is_open(grammar, source, open)
  claim result?.range() == closer_from(scope_of(grammar, source, open.context), open.opener.end)
  claim if result is some(closer) { closer.fits(source) }

  find_closer(grammar, source, open) catch _ { return none }
}

// Returns the rule whose marker is recognized at `at`, in the grammar's context at `index`.
fn rule_at(grammar: Grammar, index: Size, source: Str, at: Size) -> read Rule? {
  require index < grammar.contexts.size and at <= source.size
  spec place = grammar.contexts[index].place
  claim result?.as_marker() == markers.marker_at(grammar.syntax, place, source, at)
  claim if result is some(rule) and rule.action is :open(inner, opened) {
    inner < grammar.contexts.size and grammar.contexts[inner].place == opened
  }

  context = grammar.contexts[index]
  proof first_rule_wins(context, source, Scope { syntax: grammar.syntax, source, place }, at)
  winning_rule(context, source, at)
}

// Returns the context's closing marker if it matches at `at`, even where a longer marker does too.
fn closer_at(grammar: Grammar, index: Size, source: Str, at: Size) -> Span? {
  require index < grammar.contexts.size and at <= source.size
  spec scope = Scope { syntax: grammar.syntax, source, place: grammar.contexts[index].place }
  claim result?.range() == guesses.written_closer(scope, at)
  claim if result is some(closer) { closer.fits(source) }

  context = grammar.contexts[index]
  if not matches(context, source, at, context.closer) { return none }
  marker_span(context.closer, source, at)
}

fn marker_span(rule: Rule, source: Str, at: Size) -> Span {
  proved require at <= source.size and source.bytes[at..].starts_with(rule.marker)
  claim result.fits(source)

  Span { start: at, end: at + rule.marker.size }
}

// Returns the end of the word at `at`, or of that byte if it isn't in a word.
fn word_end(context: Context, source: Str, at: Size) -> Size {
  require at < source.size
  claim result == max(at + 1, words.word_end(context.letters(), source, at))

  var end = at + 1
  while splits_word(context, source, end) { end += 1 }
  end
}

// Returns the start of the next line break, or else the end of the source.
fn line_end(source: Str, at: Size) -> Size {
  require at <= source.size
  claim result == guesses.end_of_line(source, at) and source.is_boundary(result)

  var end = at
  while not is_line_end(source, end) { end += 1 }
  end
}

fn is_line_end(source: Str, at: Size) -> Bool {
  require at <= source.size

  at == source.size or line_break_end(source, at) is not none
}
