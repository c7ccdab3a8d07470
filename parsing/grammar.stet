// Checks a Syntax, and arranges it for scanning: which markers mean what, in each place.

import ./syntax { Comment, Escape, Lines, Meaning, Pair, Style, Syntax, SyntaxError }

pub const blanks = ascii_set(" \t")

// The first contexts are the syntax's styles, in its order. `quotes` has the rules that open them.
pub data Grammar { contexts: List<Context>, quotes: List<Rule> }

// A place that has its own markers, such as the inside of a string, or of a hole or a bracket.
pub data Context {
  kind: ContextKind,
  closer: Text,
  rules: List<Rule>,             // The first that matches wins.
  may_start_token: [Bool; 256],  // Plain text runs on until a byte for which this is true.
}

pub type ContextKind = string(Lines) | code | comment

pub data Rule { marker: Text, action: Action }

pub type Action = close | open(context: Size) | escape(Meaning) | stray_closer | line_comment

pub fn Grammar.new(syntax: Syntax) -> Grammar fails SyntaxError {
  var quotes = List<Rule>()
  for index, style in syntax.styles { quotes.push(Rule.new(style.open, :open(index))) }

  var closers = List<Text>(), contexts = List<Context>()
  first_code = syntax.styles.size
  for style in syntax.styles {
    contexts.push(string_context(style, code_rules(style.holes, edit closers, first_code)))
  }

  var openers = quotes + code_rules(syntax.brackets, edit closers, first_code)
  var comments = List<Context>()
  first_comment = first_code + closers.size
  for comment in syntax.comments {
    openers.push(comment_rule(comment, edit comments, first_comment))
  }

  check_distinct(openers)
  for closer in closers {
    contexts.push(code_context(closer, openers, syntax.brackets))
  }

  contexts.append(comments)
  Grammar { contexts, quotes: longest_first(quotes) }
}

// Returns the rules that open these holes or brackets. Inside one, all that matters is what closes
// it, so there's a context for each of `closers`. They're numbered from `first_code`.
fn code_rules(pairs: [Pair], edit closers: List<Text>, first_code: Size) -> List<Rule> {
  var rules = List<Rule>()
  for pair in pairs {
    index = closers.find(pair.close) else closers.size
    if index == closers.size { closers.push(pair.close) }
    rules.push(Rule.new(pair.open, :open(first_code + index)))
  }

  rules
}

// Returns the rule that opens a comment. A block comment adds its context to `contexts`, which are
// numbered from `first_comment`.
fn comment_rule(comment: Comment, edit contexts: List<Context>, first_comment: Size) -> Rule {
  pair = match comment {
    :line(marker) => return Rule.new(marker, :line_comment)
    :block(block) | :nesting_block(block) => block
  }

  opener = Rule.new(pair.open, :open(first_comment + contexts.size))
  var rules: List<Rule> = [Rule.new(pair.close, :close)]
  if comment is :nesting_block(_) { rules.push(opener) }

  check_distinct(rules)
  contexts.push(Context.new(:comment, pair.close, longest_first(rules)))
  opener
}

fn code_context(closer: Str, openers: [Rule], brackets: [Pair]) -> Context {
  // The sort is stable, so a marker that both closes and opens, as in `|x|`, closes.
  var rules: List<Rule> = [Rule.new(closer, :close)]
  rules.extend(openers)
  rules = longest_first(rules)

  for bracket in brackets { rules.push(Rule.new(bracket.close, :stray_closer)) }
  Context.new(:code, closer, rules)
}

fn string_context(style: Style, holes: [Rule]) -> Context {
  var rules: List<Rule> = [Rule.new(style.close, :close)]
  rules.extend(holes)
  for escape in style.escapes { rules.append(escape_rules(escape)) }

  check_distinct(rules)
  Context.new(:string(style.lines), style.close, longest_first(rules))
}

fn escape_rules(escape: Escape) -> List<Rule> {
  if escape.meaning is :hex_until(closer) { check_marker(closer) }
  rule = Rule.new(escape.marker, :escape(escape.meaning))
  if escape.meaning is not :line_join { return [rule] }

  // The line break is part of what has to match, so `\` can mean something else within a line.
  [Rule { ..rule, marker: "{rule.marker}\n" }, Rule { ..rule, marker: "{rule.marker}\r\n" }]
}

fn Context.new(kind: ContextKind, closer: Str, take rules: List<Rule>) -> Context {
  var may_start_token = [false; 256]
  may_start_token['\n'] = true
  may_start_token['\r'] = true
  for rule in rules { may_start_token[rule.marker[0]] = true }

  Context { kind, closer, rules, may_start_token }
}

fn Rule.new(marker: Str, take action: Action) -> Rule {
  check_marker(marker)
  Rule { marker, action }
}

// A marker that started with a blank or had a line break could be mistaken for a line's layout.
fn check_marker(marker: Str) {
  if marker.is_empty() or blanks.has(marker[0]) or marker.has('\n') or marker.has('\r') {
    fail SyntaxError.invalid_marker(marker)
  }
}

fn check_distinct(rules: [Rule]) {
  var seen = Set<Text>()
  for rule in rules {
    if seen.has(rule.marker) { fail SyntaxError.ambiguous_marker(rule.marker) }
    seen.add(rule.marker)
  }
}

fn longest_first(rules: [Rule]) -> List<Rule> { rules.sorted_by(rule => -rule.marker.size) }
