// Decides which marker is recognized at an offset.

part proofs/matching

import ../definition/markers { Marker }
import ../definition/steps { Scope }
import ../definition/words { is_inside_word }
import ./grammar { Context, Grammar, Rule, first_is_longest, markers_of }
import ./lookahead { is_at }
import ./marker_index { MarkerIndex }
import ./names { is_in_name }
import ./span { Span }

// Returns the opening quote at `at`, if there is one, and the context that it opens.
pub fn opening_quote(grammar: Grammar, source: Str, at: Size) -> (Span, Size)? {
  require at <= source.size
  claim if result is some((quote, context)) {
    at == quote.start < quote.end and quote.fits(source) and context < grammar.contexts.size
  }

  claim match markers.style_at(grammar.syntax, source, at) {
    none => result is none
    some(style) => result is some((quote, context))
      and quote.end == at + style.open.size
      and grammar.syntax.styles.get(context) == style
      and grammar.contexts[context].place == :string(style)
  }

  proof first_is_longest(markers_of(grammar.quotes), markers.quotes(grammar.syntax), source, at, [])
  rule = try grammar.quotes.first_where(rule => is_at(source, at, rule.marker))
  proof utf8_match(source.bytes, rule.marker.bytes, at)
  :open(context, _) = rule.action else return none
  (Span { start: at, end: at + rule.marker.size }, context)
}

// Returns the rule whose marker is recognized at `at`. The longest wins, but a stray closer only
// counts where nothing else matches.
pub inline fn winning_rule(context: Context, source: Str, at: Size) -> read Rule? {
  require at <= source.size
  claim result?.as_marker() == first_rule(context, source, at)
  claim if result is some(rule) { matches(context, source, at, rule) }

  inner = longest_inner_rule(context, source, at)
  if (inner?.marker.size else 0) > context.closer.marker.size { return inner }

  // The closer wins a tie, so a marker that could both close and open, as in `|x|`, closes.
  if matches(context, source, at, context.closer) { return context.closer }
  inner else context.stray_closers.first_where(rule => matches(context, source, at, rule))
}

// The context's `rules` are listed longest first, so this is the first of them that matches.
inline fn longest_inner_rule(context: Context, source: Str, at: Size) -> read Rule? {
  require at <= source.size
  claim result == context.rules.first_where(rule => matches(context, source, at, rule))

  if not context.may_start_rule[try source.get(at)] { return none }
  if context.index is some(index) { return indexed_rule(context, index, source, at) }
  context.rules.first_where(rule => matches(context, source, at, rule))
}

// The same, by the index, which only compares bytes. A marker that it finds may still end in the
// middle of a word, so each has to be matched again. The longest of those that pass has the lowest
// position in `rules`. Going by that lets the proof ignore the order that the index gives them in.
fn indexed_rule(context: Context, index: MarkerIndex, source: Str, at: Size) -> read Rule? {
  require at <= source.size
  proved require index.markers == context.rules.map(rule => rule.marker)
  claim result == context.rules.first_where(rule => matches(context, source, at, rule))

  written = index.prefixes_of(source.bytes[at..])
  var first = context.rules.size
  for done, prefix in reverse written {
    invariant first == context.rules.size
      or first < context.rules.size and matches(context, source, at, context.rules[first])
    invariant every longer in written[done..] {
      longer.position >= first or not matches(context, source, at, context.rules[longer.position])
    }

    if prefix.position < first and matches(context, source, at, context.rules[prefix.position]) {
      first = prefix.position
    }
  }

  prove every position in 0..first { not matches(context, source, at, context.rules[position]) }

  context.rules.get(first)
}

// Returns true if the rule's marker is at `at`, and doesn't run into a word unless it may.
pub fn matches(context: Context, source: Str, at: Size, rule: Rule) -> Bool {
  require at <= source.size
  claim result == rule.as_marker().is_at(source, at, context.letters())

  is_at(source, at, rule.marker)
    and (rule.may_end_in_word or not splits_word(context, source, at + rule.marker.size))
}

// In code, a marker can't be part of a word. Otherwise `or"\""` would start the raw string `r"\"`.
pub fn splits_word(context: Context, source: Str, at: Size) -> Bool {
  claim result == is_inside_word(context.letters(), source, at)

  context.kind is :code(listed)
    and 0 < at < source.size
    and is_in_name(listed, source, at - 1)
    and is_in_name(listed, source, at)
}
