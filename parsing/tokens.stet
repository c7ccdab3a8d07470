// Reads the source one token at a time.

part proofs/tokens

import ../definition/guesses
import ../definition/items { Element, Item, as_written, element_at, items_from }
import ../definition/margins { blanks_end, is_blank }
import ../definition/markers { Marker, Place }
import ../definition/steps { Scope, Step }
import ../definition/words { is_inside_word }
import ./grammar { Context, Grammar, Rule, blanks, first_is_longest, markers_of }
import ./hex
import ./marker_index { MarkerIndex }
import ./mistake { Problem }
import ./names { is_in_name }
import ./span { Span, char_at_boundary }
import ./syntax { Meaning, Syntax }

pub data Token { kind: TokenKind, span: Span }

pub type TokenKind =
  | plain
  | blanks  // Spaces and tabs. A line's indentation is always one of these.
  | line_break
  | line_join
  | escaped(Char)
  | kept  // An escape that stays as it's written.
  | mistake(Problem)
  | open(context: Size, place: ProofOnly<Place>)
  | close
  | stray_closer            // A closing bracket that isn't the one that's due.
  | hole(expression: Span)  // A whole hole, once its end has been found.
  | cut_off                 // The source or the line ended while the context was still open.

// True if these could be the tokens between the quotes of a literal, from `start` to `end`.
pub spec fn is_body(source: Str, tokens: [Token], start: Int, end: Int) -> Bool {
  (every token in tokens {
    start <= token.span.start and token.span.end <= end and token.fits(source)
  })
    and every later in 0..tokens.size {
      every earlier in 0..later { tokens[earlier].span.end <= tokens[later].span.start }
    }
}

// The characters, holes and mistakes that the tokens stand for.
pub spec fn items_of(source: [u8], tokens: [Token]) -> [Item] {
  tokens.flat_map(token => token.items(source))
}

pub spec fn Token.items(self, source: [u8]) -> List<Item> {
  match @kind {
    :plain | :blanks | :kept => as_written(source, @span.start, @span.end)
    :line_break => [@span.item(:char(Int('\n')))]
    :escaped(value) => [@span.item(:char(Int(value)))]
    :mistake(problem) => [@span.item(:mistake(problem))]
    :hole(expression) => [@span.item(:hole(expression.range()))]
    :line_join | :open(_, _) | :close | :stray_closer | :cut_off => []
  }
}

pub spec fn start_of_first(tokens: [Token]) -> Int { tokens.first()?.span.start else 0 }
pub spec fn end_of_last(tokens: [Token]) -> Int { tokens.last()?.span.end else 0 }

pub spec fn Token.fits(self, source: Str) -> Bool {
  @span.fits(source) and match @kind {
    :open(_, _) | :close | :stray_closer | :cut_off => false
    :mistake(_) => true
    :hole(expression) =>
      @span.start < expression.start and expression.end <= @span.end and expression.fits(source)
    :blanks => @span.start < @span.end
      and every at in @span.start..@span.end { blanks.has(source[at]) }
    :line_break => source.bytes[@span.start..@span.end] is ['\n'] | ['\r', '\n']
    :plain | :line_join | :escaped(_) | :kept => @span.start < @span.end
  }
}

// Returns the opening quote at `at`, if there is one, and the context that it opens.
pub fn opening_quote(grammar: Grammar, source: Str, at: Size) -> (Span, Size)? {
  require at <= source.size
  claim if result is some((quote, context)) {
    at == quote.start < quote.end and quote.fits(source) and context < grammar.contexts.size
  }

  claim match markers.style_at(grammar.syntax, source, at) {
    none => result is none
    some(style) => result is some((quote, context))
      and quote.end == at + style.open.size
      and grammar.syntax.styles.get(context) == style
      and grammar.contexts[context].place == :string(style)
  }

  proof first_is_longest(markers_of(grammar.quotes), markers.quotes(grammar.syntax), source, at, [])
  rule = try grammar.quotes.first_where(rule => is_at(source, at, rule.marker))
  proof utf8_match(source.bytes, rule.marker.bytes, at)
  :open(context, _) = rule.action else return none
  (Span { start: at, end: at + rule.marker.size }, context)
}

// Returns the token that starts at `at`.
pub fn next_token(scope: ProofOnly<Scope>, context: Context, source: Str, at: Size) -> Token {
  require source.is_boundary(at)
  claim if is_context_for(context, source, scope) {
    result.is_read_in(scope) and result.is_layout_in(scope)
  }

  claim result.span.start == at and source.is_boundary(result.span.end)
  claim result.kind is :cut_off or at < result.span.end
  claim result.kind is not :hole(_) | :mistake(:missing_margin)
  claim if result.kind is :open(inner, place) {
    any rule in context.rules { rule.opens(inner, place) }
  }

  claim never panics
  claim terminates
  claim result.kind is :open(_, _) | :close | :stray_closer | :cut_off or result.fits(source)

  if at == source.size { return token(:cut_off, at, at) }

  spec is_in_scope = is_context_for(context, source, scope)
  proof if is_in_scope { first_rule_wins(context, source, scope, at) }
  if blanks.has(source[at]) {
    end = source.bytes.skip(at, blanks)
    prove every start in at..end + 1 {
      if is_in_scope { is_text(scope, start, end) }
    } by {
      blanks_are_text(context, source, scope, start, end)
    }

    return token(:blanks, at, end)
  }

  if context.may_start_token[source[at]] {
    if winning_rule(context, source, at) is some(rule) { return marked_token(rule, source, at) }

    if line_break_end(source, at) is some(end) {
      if context.kind is :string(:single, _) { return token(:cut_off, at, at) }
      return token(:line_break, at, end)
    }
  }

  end = plain_end(context, source, at)
  proof if is_in_scope { plain_is_text(context, source, scope, at, end) }
  token(:plain, at, end)
}

fn marked_token(rule: Rule, source: Str, at: Size) -> Token {
  proved require at <= source.size and is_at(source, at, rule.marker)
  claim result.is_step(steps.marked_step(rule.as_marker(), source, at + rule.marker.size))
  claim at == result.span.start < result.span.end and result.span.fits(source)
  claim result.kind is not :hole(_) | :mistake(:missing_margin) | :blanks | :line_break
  claim if result.kind is :open(inner, place) { rule.opens(inner, place) }
  claim if result.kind is :plain { not is_blank(source, result.span.end) }

  // A marker is valid UTF-8, so it can only match whole characters of the source.
  proof utf8_match(source.bytes, rule.marker.bytes, at)
  end = at + rule.marker.size
  match rule.action {
    :close => token(:close, at, end)
    :stray_closer => token(:stray_closer, at, end)
    :open(context, place) => token(:open(context, place), at, end)
    :line_comment => token(:plain, at, end + source.bytes[end..].find_or_end('\n'))
    :escape(meaning) => escape_token(meaning, source, Span { start: at, end })
  }
}

fn escape_token(meaning: Meaning, source: Str, marker: Span) -> Token {
  proved require marker.fits(source)
  claim result.is_step(
    steps.escape_step(meaning, source.bytes[marker.start..marker.end], source, marker.end)
  )
  claim result.span.start == marker.start
    and marker.end <= result.span.end
    and result.span.fits(source)
  claim result.kind is :line_join | :escaped(_) | :kept | :mistake(_)
  claim result.kind is not :mistake(:missing_margin)

  reading = match meaning {
    :char(value) => return Token { kind: :escaped(value), span: marker }
    :nul => return nul_token(source, marker)
    :line_join => return Token { kind: :line_join, span: marker }
    :kept => return Token { kind: :kept, span: marker }
    :unknown => return token(:mistake(:unknown_escape), marker.start, char_end(source, marker.end))
    :lone => return Token { kind: :mistake(:lone_marker), span: marker }
    :hex(count) => hex.read_fixed(source, marker.end, count)
    :hex_until(closer) => hex.read_until(source, marker.end, closer)
    :utf16 => hex.read_utf16(source, marker.end, marker.text_in(source))
  }

  match reading.value {
    :char(value) => token(:escaped(value), marker.start, reading.end)
    :bad(problem) => token(:mistake(problem), marker.start, reading.end)
  }
}

// Whoever writes `\033` means an octal escape, and not a NUL and two digits.
fn nul_token(source: Str, marker: Span) -> Token {
  if source.get(marker.end) is some('0'..='7') {
    return token(:mistake(:unknown_escape), marker.start, marker.end + 1)
  }

  Token { kind: :escaped('\0'), span: marker }
}

// Returns the end of the character at `at`, or `at` itself at the end of a line or of the source.
fn char_end(source: Str, at: Size) -> Size {
  require source.is_boundary(at)
  claim at <= result and source.is_boundary(result)
  claim result == steps.unknown_escape(source, at).end

  if line_break_end(source, at) is not none { return at }
  (_, size) = source.bytes.decode_char(at) else return at
  proof char_at_boundary(source, at)
  at + size
}

// Returns where the plain text that starts at `at` ends.
fn plain_end(context: Context, source: Str, at: Size) -> Size {
  require at < source.size
  claim at < result and source.is_boundary(result) and not is_blank(source, result)
  claim is_unbroken(context, source, at, result)

  var end = at + 1
  while end < source.size {
    if context.may_start_token[source[end]] and not splits_word(context, source, end) { break }
    end += 1
  }

  end
}

// Returns the rule whose marker is recognized at `at`, in the grammar's context at `index`.
pub fn rule_at(grammar: Grammar, index: Size, source: Str, at: Size) -> read Rule? {
  require index < grammar.contexts.size and at <= source.size
  spec place = grammar.contexts[index].place
  claim result?.as_marker() == markers.marker_at(grammar.syntax, place, source, at)
  claim if result is some(rule) and rule.action is :open(inner, opened) {
    inner < grammar.contexts.size and grammar.contexts[inner].place == opened
  }

  context = grammar.contexts[index]
  proof first_rule_wins(context, source, Scope { syntax: grammar.syntax, source, place }, at)
  winning_rule(context, source, at)
}

inline fn winning_rule(context: Context, source: Str, at: Size) -> read Rule? {
  require at <= source.size
  claim result?.as_marker() == first_rule(context, source, at)
  claim if result is some(rule) { matches(context, source, at, rule) }

  inner = inner_rule(context, source, at)

  // A marker that could both close and open, as in `|x|`, closes.
  if (inner?.marker.size else 0) > context.closer.marker.size { return inner }
  if matches(context, source, at, context.closer) { return context.closer }
  inner else context.stray_closers.first_where(rule => matches(context, source, at, rule))
}

// Returns the first of the context's `rules` that matches.
inline fn inner_rule(context: Context, source: Str, at: Size) -> read Rule? {
  require at <= source.size
  claim result == context.rules.first_where(rule => matches(context, source, at, rule))

  if not context.may_start_rule[try source.get(at)] { return none }
  if context.index is some(index) { return indexed_rule(context, index, source, at) }
  context.rules.first_where(rule => matches(context, source, at, rule))
}

fn indexed_rule(context: Context, index: MarkerIndex, source: Str, at: Size) -> read Rule? {
  require at <= source.size
  proved require index.markers == context.rules.map(rule => rule.marker)
  claim result == context.rules.first_where(rule => matches(context, source, at, rule))

  written = index.prefixes_of(source.bytes[at..])
  var first = context.rules.size
  for done, prefix in reverse written {
    invariant first == context.rules.size
      or first < context.rules.size and matches(context, source, at, context.rules[first])
    invariant every longer in written[done..] {
      longer.position >= first or not matches(context, source, at, context.rules[longer.position])
    }

    if prefix.position < first and matches(context, source, at, context.rules[prefix.position]) {
      first = prefix.position
    }
  }

  prove every position in 0..first { not matches(context, source, at, context.rules[position]) }

  context.rules.get(first)
}

// Returns the context's closing marker if it matches at `at`, even where a longer marker does too.
pub fn closer_at(grammar: Grammar, index: Size, source: Str, at: Size) -> Span? {
  require index < grammar.contexts.size and at <= source.size
  spec scope = Scope { syntax: grammar.syntax, source, place: grammar.contexts[index].place }
  claim result?.range() == guesses.written_closer(scope, at)
  claim if result is some(closer) { closer.fits(source) }

  context = grammar.contexts[index]
  if not matches(context, source, at, context.closer) { return none }
  marker_span(context.closer, source, at)
}

pub fn marker_span(rule: Rule, source: Str, at: Size) -> Span {
  proved require at <= source.size and source.bytes[at..].starts_with(rule.marker)
  claim result.fits(source)

  Span { start: at, end: at + rule.marker.size }
}

// Returns the end of the word at `at`, or of that byte if it isn't in a word.
pub fn word_end(context: Context, source: Str, at: Size) -> Size {
  require at < source.size
  claim result == max(at + 1, words.word_end(context.letters(), source, at))

  var end = at + 1
  while splits_word(context, source, end) { end += 1 }
  end
}

// Returns the start of the next line break, or else the end of the source.
pub fn line_end(source: Str, at: Size) -> Size {
  require at <= source.size
  claim result == guesses.end_of_line(source, at) and source.is_boundary(result)

  var end = at
  while not is_line_end(source, end) { end += 1 }
  end
}

pub fn is_line_end(source: Str, at: Size) -> Bool {
  require at <= source.size

  at == source.size or line_break_end(source, at) is not none
}

fn matches(context: Context, source: Str, at: Size, rule: Rule) -> Bool {
  require at <= source.size
  claim result == rule.as_marker().is_at(source, at, context.letters())

  is_at(source, at, rule.marker)
    and (rule.may_end_in_word or not splits_word(context, source, at + rule.marker.size))
}

// In code, a marker can't be part of a word. Otherwise `or"\""` would start the raw string `r"\"`.
fn splits_word(context: Context, source: Str, at: Size) -> Bool {
  claim result == is_inside_word(context.letters(), source, at)

  context.kind is :code(listed)
    and 0 < at < source.size
    and is_in_name(listed, source, at - 1)
    and is_in_name(listed, source, at)
}

// Returns the end of the LF or CR LF at `at`, if there is one.
pub fn line_break_end(source: Str, at: Size) -> Size? {
  require at <= source.size

  if is_at(source, at, "\n") { at + 1 } else if is_at(source, at, "\r\n") { at + 2 } else { none }
}

fn is_at(source: Str, at: Size, marker: Str) -> Bool {
  require at <= source.size

  source.bytes[at..].starts_with(marker)
}

fn token(kind: TokenKind, start: Size, end: Size) -> Token {
  Token { kind, span: Span { start, end } }
}
