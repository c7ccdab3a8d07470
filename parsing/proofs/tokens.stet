// How tokens relate to the definition's steps. A token of text may be many steps long.

part of tokens

// True if the token is what the definition reads at its span.
pub spec fn Token.is_read_in(self, scope: Scope) -> Bool {
  if @kind is :plain | :blanks {
    is_text(scope, @span.start, @span.end)
  } else {
    @is_step(scope.step_at(@span.start))
  }
}

pub spec fn Token.is_step(self, step: Step) -> Bool {
  step.end == @span.end and match @kind {
    :plain | :blanks => step.kind is :text
    :line_break => step.kind is :line_break
    :line_join => step.kind is :line_join
    :escaped(value) => step.kind == :escaped(Int(value))
    :kept => step.kind is :kept
    :mistake(problem) => step.kind == :mistake(problem)
    :open(_, place) => step.kind == :open(place)
    :close => step.kind is :close
    :stray_closer => step.kind is :stray_closer
    :cut_off => step.kind is :cut_off
    :hole(_) => false
  }
}

// True if steps of text lead from `start` to exactly `end`.
pub spec fn is_text(scope: Scope, start: Int, end: Int) -> Bool {
  decreases max(end - start, 0)

  if start >= end { return start == end }
  step = scope.step_at(start)
  step.kind is :text and is_text(scope, step.end, end)
}

// What's between a literal's quotes.
pub spec data Interior { scope: Scope, start: Int, end: Int }

// True if the tokens are all of the interior, as the definition reads it.
pub spec fn Interior.is_read_as(self, tokens: [Token]) -> Bool {
  @is_covered_by(tokens)
    and @scope.step_at(@end).kind is :close
    and not is_blank(@scope.source, @end)
}

pub spec fn Interior.is_covered_by(self, tokens: [Token]) -> Bool {
  @position(tokens, tokens.size) == @end and every index, token in tokens {
    token.span.start == @position(tokens, index)
      and token.is_element_in(@scope)
      and token.is_layout_in(@scope)
  }
}

// Where the first `count` tokens end.
pub spec fn Interior.position(self, tokens: [Token], count: Int) -> Int {
  if 0 < count <= tokens.size { tokens[count - 1].span.end } else { @start }
}

// True if the token is one of the definition's elements, or a run of those that are text.
pub spec fn Token.is_element_in(self, scope: Scope) -> Bool {
  opaque

  if @kind is :plain | :blanks { return @span.start < @span.end and @is_read_in(scope) }
  ends_line = @ends_line()
  element_at(scope, @span.start)
    == Element { items: @items(scope.source), end: @span.end, ends_line }
}

pub spec fn Token.ends_line(self) -> Bool { @kind is :line_break | :line_join }

// True if the token's kind tells whether a line break or a run of blanks starts where it does, and
// plain text leaves no blank after it.
pub spec fn Token.is_layout_in(self, scope: Scope) -> Bool {
  opaque

  if @kind is :blanks {
    return @span.end == blanks_end(scope.source, @span.start)
      and @span.start < @span.end
      and every at in @span.start..@span.end + 1 { is_text(scope, at, @span.end) }
  }

  step = scope.step_at(@span.start)
  not is_blank(scope.source, @span.start)
    and (@kind is not :plain or not is_blank(scope.source, @span.end))
    and if @kind is :line_break { @is_step(step) } else { step.kind is not :line_break }
}

pub proof fn written_parts_join(source: [u8], start: Int, middle: Int, end: Int) {
  require start <= middle <= end
  decreases end - middle
  claim as_written(source, start, middle) + as_written(source, middle, end)
    == as_written(source, start, end)

  if middle < end { written_parts_join(source, start, middle, end - 1) }
}

proof fn text_is_as_written(scope: Scope, start: Int, end: Int) {
  require is_text(scope, start, end)
  decreases max(end - start, 0)
  claim items_from(scope, start) == as_written(scope.source, start, end) + items_from(scope, end)

  if start < end {
    next = scope.step_at(start).end
    text_is_as_written(scope, next, end)
    written_parts_join(scope.source, start, next, end)
  }
}

pub proof fn tokens_have_the_items(interior: Interior, tokens: [Token], count: Int) {
  require interior.is_covered_by(tokens) and 0 <= count <= tokens.size
  decreases count
  claim items_from(interior.scope, interior.start)
    == items_of(interior.scope.source, tokens[..count])
      + items_from(interior.scope, interior.position(tokens, count))

  if count == 0 { return }
  tokens_have_the_items(interior, tokens, count - 1)
  last = tokens[count - 1]
  if last.kind is :plain | :blanks {
    text_is_as_written(interior.scope, last.span.start, last.span.end)
  }
}
