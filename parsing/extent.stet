// Finds where a literal ends.

part proofs/extent

import ../definition/ends { Range, closer_from }
import ../definition/items { items_from }
import ../definition/line_ends { is_reached, trims }
import ../definition/steps { Scope }
import ./grammar { Grammar }
import ./proofs/own_text { are_classified, token_is_classified }
import ./scanner { next_token }
import ./span { Span }
import ./tokens { Interior, Token, hole_between, is_body, is_text, items_of, tokens_have_the_items }

// Why a literal has no end.
pub type ParseError =
  | no_opening_quote(at: Int)
  | unclosed(Unclosed)    // The source ended, or the line of a single-line string did.
  | mismatched(Unclosed)  // A hole has a closing bracket where another was due.

// The innermost quote, hole, bracket or comment that was still open when the parser had to stop.
pub data Unclosed {
  opener: Span,
  expected: Text,  // The marker that would have closed it.
  stopped_at: Size,
  hole: Span?,  // The opening marker of the literal's own hole, if the parser stopped in one.
}

// True if the error is about something that opens at or after `start`, and its spans and its
// stopping place are in order and cut no character of the source.
pub spec fn points_into(error: ParseError, source: Str, start: Int) -> Bool {
  match error {
    :no_opening_quote(_) => false
    :unclosed(open) | :mismatched(open) => source.is_boundary(open.stopped_at)
      and is_marker_between(open.opener, source, start, open.stopped_at)
      and if open.hole is some(hole) { is_marker_between(hole, source, start, open.opener.end) }
  }
}

spec fn is_marker_between(marker: Span, source: Str, start: Int, end: Int) -> Bool {
  start <= marker.start < marker.end <= end and marker.fits(source)
}

ParseError is Shown {
  fn text(self) -> Text {
    match self {
      :no_opening_quote(at) => "no string starts at byte {at}"
      :unclosed(open) => "what opens at byte {open.opener.start} has no closing {open.expected}"
      :mismatched(open) => "expected {open.expected} before the bracket at byte {open.stopped_at}"
    }
  }
}

// The tokens between a literal's quotes, and its closing quote.
pub data Body { tokens: List<Token>, closer: Span }

// True if the body lies after this opening quote, and is fit to be trimmed and decoded.
pub spec fn Body.is_after(self, opener: Span, source: Str, string: Scope) -> Bool {
  is_body(source, @tokens, opener.end, @closer.start)
    and opener.end <= @closer.start
    and @closer.fits(source)
    and if trims(string) { are_classified(string, opener.end, @tokens) }
}

// Something that has been opened, and not yet closed.
pub data Frame { context: Size, opener: Span }

// Reads a literal from its opening quote to its true end, or fails if it has none.
pub fn read_body(grammar: Grammar, source: Str, style: Size, opener: Span) -> Body {
  require style < grammar.contexts.size
  proved require opener.fits(source) and opener.start < opener.end
  spec scope = scope_of(grammar, source, style)
  spec end = closer_from(scope, opener.end)
  claim if succeeds { end == result.closer.range() } else { end is none }
  claim if fails error { points_into(error, source, opener.start) }
  claim if succeeds {
    result.is_after(opener, source, scope) and result.closer.start < result.closer.end
  }

  claim if succeeds {
    Interior { scope, start: opener.end, end: result.closer.start }.is_read_as(result.tokens)
  }

  claim if succeeds {
    items_of(source, result.tokens) == items_from(scope, opener.end)
  } by {
    if succeeds {
      interior = Interior { scope, start: opener.end, end: result.closer.start }
      tokens_have_the_items(interior, result.tokens, result.tokens.size)
    }
  }

  claim terminates

  var tokens = List<Token>(), at = opener.end
  loop {
    invariant source.is_boundary(at) and closer_from(scope, at) == end
    invariant Interior { scope, start: opener.end, end: at }.is_covered_by(tokens)
    invariant opener.end <= at and is_body(source, tokens, opener.end, at)
    invariant if trims(scope) {
      is_reached(scope, opener.end, at) and are_classified(scope, opener.end, tokens)
    }

    decreases source.size - at

    var token = next_token(proof_only(scope), grammar.contexts[style], source, at)
    proof closer_after(grammar, source, style, token)
    match token.kind {
      :close => return Body { tokens, closer: token.span }
      :cut_off | :stray_closer =>
        fail stopped(grammar, Frame { context: style, opener }, token, hole: none)
      :open(context, _) => {
        closer = find_closer(grammar, source, Frame { context, opener: token.span })
        token = hole_between(token.span, closer)
      }
      else => {}
    }

    prove token.is_element_in(scope)
    proof if trims(scope) { token_is_classified(scope, opener.end, token) }
    at = token.span.end
    tokens.push(token)
  }
}

// Finds the marker that closes a hole, or a string or a comment that's nested in one. A failure
// gives `outermost` as its hole. A nested string is read by the same rules as one that's parsed by
// itself. The frames are in a list, so that deep nesting can't overflow the stack.
pub fn find_closer(grammar: Grammar, source: Str, outermost: Frame) -> Span {
  require outermost.context < grammar.contexts.size
  proved require outermost.opener.fits(source) and outermost.opener.start < outermost.opener.end
  spec end = closer_from(scope_of(grammar, source, outermost.context), outermost.opener.end)
  claim if succeeds { end == result.range() } else { end is none }
  claim if fails error { points_into(error, source, outermost.opener.start) }
  claim if succeeds {
    outermost.opener.end <= result.start < result.end and result.fits(source)
  }

  var frame = outermost, outer = List<Frame>(), at = outermost.opener.end
  loop {
    spec scope = scope_of(grammar, source, frame.context)

    invariant outermost_closer(grammar, source, outer, closer_from(scope, at)) == end
    invariant every open in outer + [frame] {
      is_marker_between(open.opener, source, outermost.opener.start, at)
        and outermost.opener.end <= open.opener.end
    }

    decreases source.size - at

    token = next_token(proof_only(scope), grammar.contexts[frame.context], source, at)
    proof closer_after(grammar, source, frame.context, token)
    match token.kind {
      :close => frame = outer.pop() else return token.span
      :cut_off | :stray_closer => fail stopped(grammar, frame, token, hole: outermost.opener)
      :open(context, _) => {
        outer.push(frame)
        frame = Frame { context, opener: token.span }
      }
      else => {}
    }

    at = token.span.end
  }
}

fn stopped(grammar: Grammar, frame: Frame, token: Token, hole: Span?) -> ParseError {
  require frame.context < grammar.contexts.size

  expected = grammar.contexts[frame.context].closer.marker
  unclosed = Unclosed { opener: frame.opener, expected, stopped_at: token.span.start, hole }
  if token.kind is :stray_closer { :mismatched(unclosed) } else { :unclosed(unclosed) }
}
