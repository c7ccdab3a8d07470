// Checks a Syntax, and arranges it for scanning: which markers mean what, in each place.

import ./syntax { Escape, Lines, Meaning, Style, Syntax, SyntaxError }

pub const blanks = ascii_set(" \t")

// The first contexts are the syntax's styles, in its order. `quotes` has the rules that open them.
pub data Grammar { contexts: List<Context>, quotes: List<Rule> }

// A place that has its own markers, such as the inside of one style of string.
pub data Context {
  kind: ContextKind,
  closer: Text,
  rules: List<Rule>,             // The first that matches wins.
  may_start_token: [Bool; 256],  // Plain text runs on until a byte for which this is true.
}

pub type ContextKind = string(Lines)

pub data Rule { marker: Text, action: Action }

pub type Action = close | open(context: Size) | escape(Meaning)

pub fn Grammar.new(syntax: Syntax) -> Grammar fails SyntaxError {
  var contexts = List<Context>(), quotes = List<Rule>()
  for style in syntax.styles {
    quotes.push(Rule.new(style.open, :open(contexts.size)))
    contexts.push(string_context(style))
  }

  check_distinct(quotes)
  Grammar { contexts, quotes: longest_first(quotes) }
}

fn string_context(style: Style) -> Context {
  var rules: List<Rule> = [Rule.new(style.close, :close)]
  for escape in style.escapes { rules.append(escape_rules(escape)) }

  check_distinct(rules)
  Context.new(:string(style.lines), style.close, longest_first(rules))
}

fn escape_rules(escape: Escape) -> List<Rule> {
  if escape.meaning is :hex_until(closer) { check_marker(closer) }
  rule = Rule.new(escape.marker, :escape(escape.meaning))
  if escape.meaning is not :line_join { return [rule] }

  // The line break is part of what has to match, so `\` can mean something else within a line.
  [Rule { ..rule, marker: "{rule.marker}\n" }, Rule { ..rule, marker: "{rule.marker}\r\n" }]
}

fn Context.new(kind: ContextKind, closer: Str, take rules: List<Rule>) -> Context {
  var may_start_token = [false; 256]
  may_start_token['\n'] = true
  may_start_token['\r'] = true
  for rule in rules { may_start_token[rule.marker[0]] = true }

  Context { kind, closer, rules, may_start_token }
}

fn Rule.new(marker: Str, take action: Action) -> Rule {
  check_marker(marker)
  Rule { marker, action }
}

// A marker that started with a blank or had a line break could be mistaken for a line's layout.
fn check_marker(marker: Str) {
  if marker.is_empty() or blanks.has(marker[0]) or marker.has('\n') or marker.has('\r') {
    fail SyntaxError.invalid_marker(marker)
  }
}

fn check_distinct(rules: [Rule]) {
  var seen = Set<Text>()
  for rule in rules {
    if seen.has(rule.marker) { fail SyntaxError.ambiguous_marker(rule.marker) }
    seen.add(rule.marker)
  }
}

fn longest_first(rules: [Rule]) -> List<Rule> { rules.sorted_by(rule => -rule.marker.size) }
