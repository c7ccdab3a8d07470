// Checks a Syntax, and arranges it for scanning: which markers mean what, in each place.

part proofs/grammar

import ../definition/markers { Marker, Place, Role }
import ../definition/syntaxes { are_distinct, are_usable_pairs, is_marker }
import ../definition/words { name_letters }
import ./hex { hex_digits }
import ./marker_index { MarkerIndex }
import ./names
import ./syntax { CharRange, Comment, Escape, Lines, Meaning, Pair, Style, Syntax, SyntaxError }

pub const blanks = ascii_set(" \t")

// Trying this many rules in turn is about as quick as searching an index.
const max_unindexed_rules = 64

// The first contexts are the syntax's styles, in its order. `quotes` has the rules that open them.
pub type Grammar {
  pub readonly syntax: ProofOnly<Syntax>,
  pub readonly contexts: List<Context>,
  pub readonly quotes: List<Rule>,
}
  claim syntaxes.is_usable(@syntax)
  claim is_ranking(markers_of(@quotes), markers.quotes(@syntax))
  claim opens_among(@quotes, string_places(@syntax.styles))
  claim string_places(@syntax.styles).is_prefix_of(places_of(@contexts))
  claim every context in @contexts { context.follows(@syntax) }
  claim every context in @contexts { opens_among(context.rules, places_of(@contexts)) }

// A place that has its own markers, such as the inside of a string, or of a hole or a bracket.
// `matching.winning_rule` chooses among its closer, its rules and its stray closers.
pub type Context {
  pub readonly place: ProofOnly<Place>,
  pub readonly kind: ContextKind,
  pub readonly closer: Rule,
  pub readonly rules: List<Rule>,             // What opens or escapes there, longest first.
  pub readonly index: MarkerIndex?,           // Of `rules`, if there are many.
  pub readonly stray_closers: List<Rule>,     // In code, the closer of each kind of bracket.
  pub readonly may_start_rule: [Bool; 256],   // The first bytes of `rules`.
  pub readonly may_start_token: [Bool; 256],  // Plain text runs on until such a byte.
}
  claim @closer.action is :close and every rule in @stray_closers { rule.action is :stray_closer }
  claim if @index is some(index) { index.markers == @rules.map(rule => rule.marker) }
  claim every rule in @rules { @may_start_rule[rule.marker[0]] }
  // No token starts in the middle of a character.
  claim every byte in 0x80..0xc0 { not @may_start_token[byte] }
  // Plain text never runs over a marker or a line break.
  claim every rule in [@closer] + @rules + @stray_closers { @may_start_token[rule.marker[0]] }
  claim @may_start_token['\n'] and @may_start_token['\r']
  // It takes in all the blanks that follow it.
  claim not @may_start_token[' '] and not @may_start_token['\t']
  // No word runs over a blank.
  claim not words.has_blank(@letters())

pub type ContextKind =
  | string(lines: Lines, trims_line_ends: Bool)
  | code(name_characters: List<CharRange>)
  | comment

pub data Rule { marker: Text, action: Action, may_end_in_word: Bool = false }
  where marker.size > 0 and not blanks.has(marker[0])

pub type Action =
  | close
  | open(context: Size, place: ProofOnly<Place>)
  | escape(Meaning)
  | stray_closer
  | line_comment

// The marker that closes a hole or a bracket.
data Closer { marker: Text, is_hole: Bool }

pub fn Grammar.new(syntax: Syntax) -> Grammar fails SyntaxError {
  claim succeeds == syntaxes.is_usable(syntax)
  claim if succeeds { result.syntax == syntax }

  names.check_ranges(syntax.name_characters)

  spec strings = string_places(syntax.styles)
  var quotes = List<Rule>()
  for index, style in syntax.styles {
    invariant opens_among(quotes, strings)
    invariant markers_of(quotes) == markers.quotes(syntax)[..index]
    invariant every done in 0..index { is_marker(syntax.styles[done].open) }

    // An opening quote matches whatever its text starts with, as it does outside a hole.
    opener = Rule.new(style.open, :open(index, proof_only(:string(style))))
    quotes.push(Rule { ..opener, may_end_in_word: true })
  }

  var closers = List<Closer>(), contexts = List<Context>()
  first_code = syntax.styles.size
  for index, style in syntax.styles {
    invariant places_of(contexts) == strings[..index]
    invariant all_follow(contexts, syntax, strings + code_places(closers))
    invariant are_markers(closers)
      == every done in 0..index { syntaxes.has_usable_inside(syntax, syntax.styles[done]) }

    holes = code_rules(style.holes, edit closers, first_code, is_hole: true)
    contexts.push(string_context(proof_only(syntax), style, holes))
  }

  var openers = quotes + code_rules(syntax.brackets, edit closers, first_code, is_hole: false)
  var comments = List<Context>()
  first_comment = first_code + closers.size
  spec before_comments = strings + code_places(closers)
  for index, comment in syntax.comments {
    invariant opens_among(openers, before_comments + places_of(comments))
    invariant all_follow(comments, syntax, before_comments + places_of(comments))
    invariant markers_of(openers)
      == markers.quotes(syntax)
        + markers.code_openers(syntax.brackets, is_hole: false)
        + syntax.comments[..index].map(markers.comment_opener)
    invariant every done in 0..index { syntaxes.is_usable_comment(syntax.comments[done]) }

    openers.push(comment_rule(proof_only(syntax), comment, edit comments, first_comment))
  }

  check_distinct(openers)
  spec places = before_comments + places_of(comments)
  for closer in closers {
    invariant all_follow(contexts, syntax, places)

    contexts.push(code_context(syntax, closer, openers))
  }

  contexts.append(comments)
  prove places_of(contexts) == places
  Grammar { syntax: proof_only(syntax), contexts, quotes: longest_first(quotes) }
}

pub fn Grammar.has_margin(self, style: Size) -> Bool {
  require style < @contexts.size
  claim result == (@contexts[style].place is :string(written) and written.lines is :margin)

  @contexts[style].kind is :string(:margin, _)
}

// A single-line style never trims. A line break can follow its unfinished literal, but isn't in
// that literal's text.
pub fn Grammar.trims_line_ends(self, style: Size) -> Bool {
  require style < @contexts.size
  claim result
    == (@contexts[style].place is :string(written)
      and written.trims_line_ends
      and written.lines is not :single)

  @contexts[style].kind is :string(lines, asks_to_trim) and asks_to_trim and lines is not :single
}

// Returns the rules that open these holes or brackets. Inside one, all that matters is what closes
// it, so there's a context for each of `closers`. They're numbered from `first_code`.
fn code_rules(
  pairs: [Pair],
  edit closers: List<Closer>,
  first_code: Size,
  is_hole: Bool,
) -> List<Rule> {
  require first_code <= 1 << 48  // It's the size of a list.
  claim if are_usable_pairs(pairs) { succeeds }
  claim (old closers).is_prefix_of(closers)
  claim if succeeds {
    are_markers(closers) == (are_markers(old closers) and are_usable_pairs(pairs))
  }

  claim if succeeds { opens_from(result, code_places(closers), first_code) }
  claim if succeeds { markers_of(result) == markers.code_openers(pairs, is_hole) }
  claim if succeeds { are_as_written(result) }

  var rules = List<Rule>()
  for pair in pairs {
    closer = Closer { marker: pair.close, is_hole }
    index = closers.find(closer) else closers.size
    if index == closers.size { closers.push(closer) }
    rules.push(
      Rule.new(pair.open, :open(first_code + index, proof_only(:code(pair.close, is_hole))))
    )
  }

  rules
}

// Returns the rule that opens a comment. A block comment adds its context to `contexts`, which are
// numbered from `first_comment`.
fn comment_rule(
  syntax: ProofOnly<Syntax>,
  comment: Comment,
  edit contexts: List<Context>,
  first_comment: Size,
) -> Rule {
  require first_comment <= 1 << 49  // It's the size of two lists.
  claim succeeds == syntaxes.is_usable_comment(comment)
  claim (old contexts).is_prefix_of(contexts)
  claim if succeeds { result.as_marker() == markers.comment_opener(comment) }
  claim if succeeds { opens_from([result], places_of(contexts), first_comment) }
  claim if succeeds {
    every index in old contexts.size..contexts.size {
      contexts[index].follows(syntax) and opens_no_more(contexts[index].rules, [result])
    }
  }

  pair = match comment {
    :line(marker) => return Rule.new(marker, :line_comment)
    :block(block) | :nesting_block(block) => block
  }

  nests = comment is :nesting_block(_)
  place: ProofOnly<Place> = proof_only(:comment(pair, nests))
  opener = Rule.new(pair.open, :open(first_comment + contexts.size, place))
  closer = Rule.new(pair.close, :close)
  rules: List<Rule> = if nests { [opener] } else { [] }

  prove markers_of(rules) == markers.inner_markers(syntax, place)
  check_distinct([closer] + rules)
  contexts.push(Context.new(place, :comment, closer, rules, stray_closers: []))
  opener
}

fn code_context(syntax: Syntax, closer: Closer, openers: [Rule]) -> Context {
  proved require not words.has_blank(syntax.name_characters)
  claim succeeds
    == (is_marker(closer.marker) and syntax.brackets.all(pair => is_marker(pair.close)))
  claim if succeeds {
    result.place == closer.place() and opens_no_more(result.rules, openers)
  }

  claim if succeeds
      and markers_of(openers) == markers.openers(syntax)
      and is_unambiguous(markers_of(openers)) {
    result.follows(syntax)
  }

  // What follows a hole is text, so `%e` closes one in `%eb`. But `end` doesn't in `endpoint`.
  may_end_in_word =
    closer.is_hole and not names.could_be_name(syntax.name_characters, closer.marker)
  closing = Rule { ..Rule.new(closer.marker, :close), may_end_in_word }

  var strays = List<Rule>()
  for index, bracket in syntax.brackets {
    invariant markers_of(strays) == markers.stray_closers(syntax, closer.place())[..index]

    strays.push(Rule.new(bracket.close, :stray_closer))
  }

  Context.new(proof_only(closer.place()), :code(syntax.name_characters), closing, openers, strays)
}

fn string_context(syntax: ProofOnly<Syntax>, style: Style, holes: [Rule]) -> Context {
  proved require markers_of(holes) == markers.code_openers(style.holes, is_hole: true)
  proved require are_as_written(holes)
  claim if are_usable_pairs(style.holes) { succeeds == syntaxes.has_usable_inside(syntax, style) }
  claim if succeeds {
    result.place == :string(style) and opens_no_more(result.rules, holes) and result.follows(syntax)
  }

  closer = Rule.new(style.close, :close)
  var written = copy holes
  for index, escape in style.escapes {
    invariant opens_no_more(written, holes) and are_as_written(written)
    invariant matched_markers(written)
      == matched_markers(holes) + style.escapes[..index].flat_map(markers.escape_markers)

    written.push(escape_rule(escape))
  }

  proof no_line_join_is_matched_as_written(holes)
  proof line_breaks_keep_markers_apart([closer] + written)
  check_distinct([closer] + written)
  rules = with_line_breaks(written)
  kind = ContextKind.string(style.lines, style.trims_line_ends)
  Context.new(proof_only(:string(style)), kind, closer, rules, stray_closers: [])
}

fn escape_rule(escape: Escape) -> Rule {
  claim succeeds == syntaxes.is_usable_escape(escape)
  claim if succeeds {
    result == Rule { marker: escape.marker, action: :escape(escape.meaning) }
  }

  if escape.meaning is :hex_until(closer) {
    check_marker(closer)

    // It would be read as one of the digits, so the escape could never be closed.
    if hex_digits.has(closer[0]) { fail SyntaxError.closer_like_digit(closer) }
  }

  Rule.new(escape.marker, :escape(escape.meaning))
}

// A line join only matches at the end of a line, so it gets a rule for each kind of line break.
// Those are longer than its marker, so they win over any other meaning that the marker has.
fn with_line_breaks(take written: List<Rule>) -> List<Rule> {
  claim markers_of(result) == matched_markers(old written)
  claim opens_no_more(result, old written)

  var rules = List<Rule>()
  for index, rule in take written {
    invariant markers_of(rules) == matched_markers((old written)[..index])

    if rule.is_line_join() {
      rules.push(Rule { ..rule, marker: "{rule.marker}\n" })
      rules.push(Rule { ..rule, marker: "{rule.marker}\r\n" })
    } else {
      rules.push(rule)
    }
  }

  rules
}

fn Context.new(
  place: ProofOnly<Place>,
  kind: ContextKind,
  take closer: Rule,
  rules: [Rule],
  take stray_closers: List<Rule>,
) -> Context {
  proved require if kind is :code(listed) { not words.has_blank(listed) }
  proved require closer.action is :close
  proved require every rule in stray_closers { rule.action is :stray_closer }
  claim result.place == place and result.kind == kind
  claim result.closer == old closer and result.stray_closers == old stray_closers
  claim is_permutation(result.rules, rules)
  claim if is_unambiguous(markers_of(rules)) {
    is_ranking(markers_of(result.rules), markers_of(rules))
  }

  var may_start_rule = [false; 256]
  for rule in rules { may_start_rule[rule.marker[0]] = true }

  var may_start_token = may_start_rule
  may_start_token['\n'] = true
  may_start_token['\r'] = true
  may_start_token[closer.marker[0]] = true
  for rule in stray_closers { may_start_token[rule.marker[0]] = true }

  ranked = longest_first(rules)
  var index: MarkerIndex? = none
  if ranked.size > max_unindexed_rules { index = MarkerIndex.new(ranked.map(rule => rule.marker)) }

  Context {
    place,
    kind,
    closer,
    rules: ranked,
    index,
    stray_closers,
    may_start_rule,
    may_start_token,
  }
}

fn Rule.new(marker: Str, take action: Action) -> Rule {
  check_marker(marker)
  Rule { marker, action }
}

fn Rule.is_line_join(self) -> Bool { @action is :escape(:line_join) }

// A marker that started with a blank or had a line break could be mistaken for a line's layout.
fn check_marker(marker: Str) {
  claim succeeds == is_marker(marker)

  if marker.is_empty() or blanks.has(marker[0]) or marker.has('\n') or marker.has('\r') {
    fail SyntaxError.invalid_marker(marker)
  }
}

// Checks the markers as their author wrote them. A line join can share its marker with another
// rule.
fn check_distinct(rules: [Rule]) {
  claim succeeds == are_told_apart(rules)
  claim if has_no_line_join(markers_of(rules)) {
    succeeds == are_distinct(markers_of(rules)) and (fails or is_unambiguous(markers_of(rules)))
  }

  var seen = Set<(Text, Bool)>()
  for index, rule in rules {
    invariant every earlier in 0..index { seen.has(rules[earlier].key()) }
    invariant every key in seen {
      any earlier in 0..index { rules[earlier].key() == key }
    }

    invariant are_told_apart(rules[..index])

    if not seen.add((rule.marker, rule.is_line_join())) {
      fail SyntaxError.ambiguous_marker(rule.marker)
    }
  }
}

fn longest_first(rules: [Rule]) -> List<Rule> {
  claim is_permutation(result, rules)
  claim if is_unambiguous(markers_of(rules)) { is_ranking(markers_of(result), markers_of(rules)) }

  rules.sorted_by(rule => -rule.marker.size)
}
