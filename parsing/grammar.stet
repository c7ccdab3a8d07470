// Checks a Syntax, and arranges it for scanning: which markers mean what, in each place.

import ./syntax { Comment, Escape, Lines, Meaning, Pair, Style, Syntax, SyntaxError }

pub const blanks = ascii_set(" \t")

// The first contexts are the syntax's styles, in its order. `quotes` has the rules that open them.
pub type Grammar { pub readonly contexts: List<Context>, pub readonly quotes: List<Rule> }
  claim opens_below(@quotes, @contexts.size)
  claim every context in @contexts { opens_below(context.rules, @contexts.size) }

// True if the rules only open the first `count` contexts.
pub spec fn opens_below(rules: [Rule], count: Int) -> Bool {
  every rule in rules {
    if rule.action is :open(context) { context < count }
  }
}

// A place that has its own markers, such as the inside of a string, or of a hole or a bracket.
pub type Context {
  pub readonly kind: ContextKind,
  pub readonly closer: Text,
  pub readonly rules: List<Rule>,             // The first that matches wins.
  pub readonly may_start_token: [Bool; 256],  // Plain text runs on until such a byte.
}
  // No token starts in the middle of a character.
  claim every byte in 0x80..0xc0 { not @may_start_token[byte] }

// True if the only rules that open a context are among `openers`.
spec fn opens_no_more(rules: [Rule], openers: [Rule]) -> Bool {
  every rule in rules {
    if rule.action is :open(_) { openers.has(rule) }
  }
}

pub type ContextKind = string(Lines) | code | comment

pub data Rule { marker: Text, action: Action } where marker.size > 0

pub type Action = close | open(context: Size) | escape(Meaning) | stray_closer | line_comment

pub fn Grammar.new(syntax: Syntax) -> Grammar fails SyntaxError {
  var quotes = List<Rule>()
  for index, style in syntax.styles {
    invariant opens_below(quotes, index)

    quotes.push(Rule.new(style.open, :open(index)))
  }

  var closers = List<Text>(), contexts = List<Context>()
  first_code = syntax.styles.size
  for style in syntax.styles {
    contexts.push(string_context(style, code_rules(style.holes, edit closers, first_code)))
  }

  var openers = quotes + code_rules(syntax.brackets, edit closers, first_code)
  var comments = List<Context>()
  first_comment = first_code + closers.size
  for comment in syntax.comments {
    invariant opens_below(openers, first_comment + comments.size)
    invariant every context in comments {
      opens_below(context.rules, first_comment + comments.size)
    }

    openers.push(comment_rule(comment, edit comments, first_comment))
  }

  check_distinct(openers)
  for closer in closers {
    invariant every context in contexts {
      opens_below(context.rules, first_comment + comments.size)
    }

    contexts.push(code_context(closer, openers, syntax.brackets))
  }

  contexts.append(comments)
  Grammar { contexts, quotes: longest_first(quotes) }
}

// Returns the rules that open these holes or brackets. Inside one, all that matters is what closes
// it, so there's a context for each of `closers`. They're numbered from `first_code`.
fn code_rules(pairs: [Pair], edit closers: List<Text>, first_code: Size) -> List<Rule> {
  require first_code <= 1 << 48  // It's the size of a list.
  claim closers.size >= old closers.size
  claim if succeeds { opens_below(result, first_code + closers.size) }

  var rules = List<Rule>()
  for pair in pairs {
    index = closers.find(pair.close) else closers.size
    if index == closers.size { closers.push(pair.close) }
    rules.push(Rule.new(pair.open, :open(first_code + index)))
  }

  rules
}

// Returns the rule that opens a comment. A block comment adds its context to `contexts`, which are
// numbered from `first_comment`.
fn comment_rule(comment: Comment, edit contexts: List<Context>, first_comment: Size) -> Rule {
  require first_comment <= 1 << 49  // It's the size of two lists.
  proved require every context in contexts {
    opens_below(context.rules, first_comment + contexts.size)
  }

  claim contexts.size >= old contexts.size
  claim if succeeds { opens_below([result], first_comment + contexts.size) }
  claim every context in contexts { opens_below(context.rules, first_comment + contexts.size) }

  pair = match comment {
    :line(marker) => return Rule.new(marker, :line_comment)
    :block(block) | :nesting_block(block) => block
  }

  opener = Rule.new(pair.open, :open(first_comment + contexts.size))
  var rules: List<Rule> = [Rule.new(pair.close, :close)]
  if comment is :nesting_block(_) { rules.push(opener) }

  check_distinct(rules)
  contexts.push(Context.new(:comment, pair.close, longest_first(rules)))
  opener
}

fn code_context(closer: Str, openers: [Rule], brackets: [Pair]) -> Context {
  claim if succeeds { opens_no_more(result.rules, openers) }

  // The sort is stable, so a marker that both closes and opens, as in `|x|`, closes.
  var rules: List<Rule> = [Rule.new(closer, :close)]
  rules.extend(openers)
  rules = longest_first(rules)

  for bracket in brackets { rules.push(Rule.new(bracket.close, :stray_closer)) }
  Context.new(:code, closer, rules)
}

fn string_context(style: Style, holes: [Rule]) -> Context {
  claim if succeeds { opens_no_more(result.rules, holes) }

  var rules: List<Rule> = [Rule.new(style.close, :close)]
  rules.extend(holes)
  for escape in style.escapes { rules.append(escape_rules(escape)) }

  check_distinct(rules)
  Context.new(:string(style.lines), style.close, longest_first(rules))
}

fn escape_rules(escape: Escape) -> List<Rule> {
  claim if succeeds {
    every rule in result { rule.action is :escape(_) }
  }

  if escape.meaning is :hex_until(closer) { check_marker(closer) }
  rule = Rule.new(escape.marker, :escape(escape.meaning))
  if escape.meaning is not :line_join { return [rule] }

  // The line break is part of what has to match, so `\` can mean something else within a line.
  [Rule { ..rule, marker: "{rule.marker}\n" }, Rule { ..rule, marker: "{rule.marker}\r\n" }]
}

fn Context.new(kind: ContextKind, closer: Str, take rules: List<Rule>) -> Context {
  claim result.rules == old rules

  var may_start_token = [false; 256]
  may_start_token['\n'] = true
  may_start_token['\r'] = true
  for rule in rules { may_start_token[rule.marker[0]] = true }

  Context { kind, closer, rules, may_start_token }
}

fn Rule.new(marker: Str, take action: Action) -> Rule {
  check_marker(marker)
  Rule { marker, action }
}

// A marker that started with a blank or had a line break could be mistaken for a line's layout.
fn check_marker(marker: Str) {
  if marker.is_empty() or blanks.has(marker[0]) or marker.has('\n') or marker.has('\r') {
    fail SyntaxError.invalid_marker(marker)
  }
}

fn check_distinct(rules: [Rule]) {
  var seen = Set<Text>()
  for rule in rules {
    if seen.has(rule.marker) { fail SyntaxError.ambiguous_marker(rule.marker) }
    seen.add(rule.marker)
  }
}

fn longest_first(rules: [Rule]) -> List<Rule> { rules.sorted_by(rule => -rule.marker.size) }
