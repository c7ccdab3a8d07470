// Removes a multi-line literal's margin. This works on tokens, before they're decoded, and only
// touches blanks and line breaks that are written as themselves. An escape is never one of those.

part proofs/margin

import ../definition/ends { Range }
import ../definition/items { Item, What, as_written }
import ../definition/margins { blanks_end, dedented_from, is_closing_line, margin_from }
import ../definition/steps { Scope }
import ./proofs/own_text { are_classified }
import ./span { Span }
import ./tokens {
  Interior, Token, end_of_last, is_body, is_text, items_of, start_of_first, written_parts_join,
}

// Returns the blanks before the closing quote, which starts at `end`, if it's alone on its line.
pub fn find_margin(interior: ProofOnly<Interior>, tokens: [Token], end: Size) -> Span? {
  claim if interior.is_read_as(tokens) and interior.end == end {
    result?.range() == margin_from(interior.scope, interior.start)
  } by {
    margin_is_on_last_line(interior, tokens, 0)
  }

  last = try tokens.last()
  if last.kind is :blanks and starts_line(tokens, tokens.size - 1) { return last.span }
  if starts_line(tokens, tokens.size) { Span { start: end, end } } else { none }
}

// Takes the margin off each line. It also drops the rest of the opening quote's line if that's
// blank, and the closing quote's line if that sets the margin.
pub fn remove_margin(
  interior: ProofOnly<Interior>,
  source: Str,
  tokens: [Token],
  margin: Str,
) -> List<Token> {
  spec start = start_of_first(tokens)
  spec end = end_of_last(tokens)
  proved require is_body(source, tokens, 0, source.size)
  claim is_body(source, result, start, end) and (result.is_empty() or not tokens.is_empty())

  spec is_read = interior.is_read_as(tokens)
    and interior.scope.source == source
    and margins.margin_text(interior.scope, interior.start) == margin
  spec dedented = margins.dedented(interior.scope, interior.start)
  claim if is_read { items_of(source, result) == dedented }

  spec is_ready_to_trim = are_classified(interior.scope, interior.start, tokens)
  claim if is_ready_to_trim { are_classified(interior.scope, interior.start, result) }

  // Only whitespace is removed. Every escape, hole and other character is kept.
  claim every token in tokens { token.kind is :blanks | :line_break or result.has(token) }
  claim every item in items_of(source, tokens) {
    item.is_whitespace_in(source) or items_of(source, result).has(item)
  } by {
    layout_is_whitespace(source, tokens)
    items_come_from_tokens(source, tokens)
    items_come_from_tokens(source, result)
  }

  prove if is_read {
    remaining(interior, tokens, margin, content_start(tokens)) == dedented
  } by {
    line_at(interior, tokens, 0)
  }

  var kept = List<Token>()
  for index in content_start(tokens)..content_end(tokens) {
    invariant is_body(
      source,
      kept,
      start,
      if index < tokens.size { tokens[index].span.start } else { end },
    )

    invariant every done in 0..index {
      tokens[done].kind is :blanks | :line_break or kept.has(tokens[done])
    }

    invariant if is_read {
      items_of(source, kept) + remaining(interior, tokens, margin, index) == dedented
    }

    invariant if is_ready_to_trim { are_classified(interior.scope, interior.start, kept) }

    proof if is_read { content_follows_token(interior, tokens, margin, index) }
    spec before = kept
    token = tokens[index]
    if margin.is_empty() or not starts_line(tokens, index) or token.kind is :line_break {
      kept.push(token)
    } else if token.kind is not :blanks {
      kept.push(missing_margin(Span { start: token.span.start, end: token.span.start }))
      kept.push(token)
    } else if token.span.text_in(source).starts_with(margin) {
      rest = Span { start: token.span.start + margin.size, end: token.span.end }
      if rest.start < rest.end { kept.push(Token { kind: :blanks, span: rest }) }
    } else if not is_line_break(tokens, index + 1) {
      // A blank line doesn't need the margin, since editors trim and reindent those.
      kept.push(missing_margin(token.span))
    }

    prove items_of(source, kept)
      == items_of(source, before) + left_of(source, tokens, margin, index)
  }

  spec stop = max(content_start(tokens), content_end(tokens))
  proof if is_read { nothing_follows_content(interior, tokens, margin, stop) }
  kept
}

fn content_start(tokens: [Token]) -> Size {
  after_blanks = if tokens.first()?.kind is some(:blanks) { 1 } else { 0 }
  if is_line_break(tokens, after_blanks) { after_blanks + 1 } else { 0 }
}

fn content_end(tokens: [Token]) -> Size {
  last_line = if tokens.last()?.kind is some(:blanks) { tokens.size - 1 } else { tokens.size }
  if not starts_line(tokens, last_line) { return tokens.size }
  if is_line_break(tokens, last_line - 1) { last_line - 1 } else { last_line }
}

// The first token follows the opening quote, so it doesn't start a line.
fn starts_line(tokens: [Token], index: Size) -> Bool {
  tokens.get(index - 1)?.kind is some(:line_break | :line_join)
}

fn is_line_break(tokens: [Token], index: Size) -> Bool {
  tokens.get(index)?.kind is some(:line_break)
}

fn missing_margin(indentation: Span) -> Token {
  Token { kind: :mistake(:missing_margin), span: indentation }
}
