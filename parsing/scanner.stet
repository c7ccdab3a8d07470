// Reads the source one token at a time.

part proofs/scanner

import ../definition/margins { is_blank }
import ../definition/steps { Scope }
import ../definition/words { is_inside_word }
import ./escapes { escape_token }
import ./grammar { Context, Rule, blanks }
import ./lookahead { is_at, line_break_end }
import ./matching { first_rule, first_rule_wins, is_context_for, splits_word, winning_rule }
import ./span { Span }
import ./tokens { Token, is_text }

// Returns the token that starts at `at`.
pub fn next_token(scope: ProofOnly<Scope>, context: Context, source: Str, at: Size) -> Token {
  require source.is_boundary(at)
  claim if is_context_for(context, source, scope) {
    result.is_read_in(scope) and result.is_layout_in(scope)
  }

  claim result.span.start == at and source.is_boundary(result.span.end)
  claim result.kind is :cut_off or at < result.span.end
  claim result.kind is not :hole(_) | :mistake(:missing_margin)
  claim if result.kind is :open(inner, place) {
    any rule in context.rules { rule.opens(inner, place) }
  }

  claim never panics
  claim terminates
  claim result.kind is :open(_, _) | :close | :stray_closer | :cut_off or result.fits(source)

  if at == source.size { return Token.new(:cut_off, at, at) }

  spec is_in_scope = is_context_for(context, source, scope)
  proof if is_in_scope { first_rule_wins(context, source, scope, at) }
  if blanks.has(source[at]) {
    end = source.bytes.skip(at, blanks)
    prove every start in at..end + 1 {
      if is_in_scope { is_text(scope, start, end) }
    } by {
      blanks_are_text(context, source, scope, start, end)
    }

    return Token.new(:blanks, at, end)
  }

  if context.may_start_token[source[at]] {
    if winning_rule(context, source, at) is some(rule) { return marked_token(rule, source, at) }

    if line_break_end(source, at) is some(end) {
      if context.kind is :string(:single, _) { return Token.new(:cut_off, at, at) }
      return Token.new(:line_break, at, end)
    }
  }

  end = plain_end(context, source, at)
  proof if is_in_scope { plain_is_text(context, source, scope, at, end) }
  Token.new(:plain, at, end)
}

fn marked_token(rule: Rule, source: Str, at: Size) -> Token {
  proved require at <= source.size and is_at(source, at, rule.marker)
  claim result.is_step(steps.marked_step(rule.as_marker(), source, at + rule.marker.size))
  claim at == result.span.start < result.span.end and result.span.fits(source)
  claim result.kind is not :hole(_) | :mistake(:missing_margin) | :blanks | :line_break
  claim if result.kind is :open(inner, place) { rule.opens(inner, place) }
  claim if result.kind is :plain { not is_blank(source, result.span.end) }

  // A marker is valid UTF-8, so it can only match whole characters of the source.
  proof utf8_match(source.bytes, rule.marker.bytes, at)
  end = at + rule.marker.size
  match rule.action {
    :close => Token.new(:close, at, end)
    :stray_closer => Token.new(:stray_closer, at, end)
    :open(context, place) => Token.new(:open(context, place), at, end)
    :line_comment => Token.new(:plain, at, end + source.bytes[end..].find_or_end('\n'))
    :escape(meaning) => escape_token(meaning, source, Span { start: at, end })
  }
}

// Returns where the plain text that starts at `at` ends.
fn plain_end(context: Context, source: Str, at: Size) -> Size {
  require at < source.size
  claim at < result and source.is_boundary(result) and not is_blank(source, result)
  claim is_unbroken(context, source, at, result)

  var end = at + 1
  while end < source.size {
    if context.may_start_token[source[end]] and not splits_word(context, source, end) { break }
    end += 1
  }

  end
}
