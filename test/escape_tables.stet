// Checks that the escapes that a literal doesn't use cost it little, and prints the times.

import interpolated { Escape, Literal, Pair, Parser, Style, Syntax, common_escapes }

const table_size = 30_000
const copies = 20_000
const max_slowdown = 10

type Failure = wrong_answer(Text) | too_slow(Text)

fn named(marker: Str) -> Escape { Escape { marker, meaning: :char('x') } }

fn verbatim(added: [Escape]) -> Style {
  Style { open: "~", close: "~", lines: :verbatim, escapes: common_escapes() + added }
}

fn with_holes(added: [Escape]) -> Style {
  holes: List<Pair> = [Pair { open: `${`, close: "}" }]
  Style { open: "~", close: "~", escapes: added + common_escapes(), holes }
}

fn literal_of(text: Str) -> Text { "~{text.repeat(copies)}~" }

fn time_of<E>(work: fn() fails E) -> Duration {
  start = Clock.monotonic()
  work()
  Clock.monotonic() - start
}

// Parses literals that have one byte between them.
fn lex(parser: Parser, source: Str) -> List<Literal> {
  var literals = List<Literal>(), at = 0
  while at < source.size {
    literal = parser.parse_forgiving(source, at)
    at = literal.span.end + 1
    literals.push(literal)
  }

  literals
}

// Two parsers that differ only in escapes that the sources don't use.
data Rivals { short: Parser, long: Parser }

fn Rivals.new(name: Str, short: Style, long: Style) -> Rivals {
  syntax = Syntax { styles: [long] }
  making = time_of(() => { _ = Parser.new(syntax) })
  Console.print("{name}: the parser is made in {making}")
  if making >= 1s { fail Failure.too_slow(name) }

  Rivals { short: Parser.new(Syntax { styles: [short] }), long: Parser.new(syntax) }
}

fn Rivals.compare(self, name: Str, source: Str) {
  if lex(@long, source) != lex(@short, source) { fail Failure.wrong_answer(name) }

  // Other work on the machine can hold any run up, so the two take turns, and their best runs
  // count.
  var usual = 24h, found = 24h
  for _ in 0..20 {
    usual = min(usual, time_of(() => { _ = lex(@short, source) }))
    found = min(found, time_of(() => { _ = lex(@long, source) }))
  }

  Console.print("  {name}: {found}, against {usual} with a short table")
  if found > usual * max_slowdown { fail Failure.too_slow(name) }
}

fn numbered(number: Int) -> Escape { named("\\N\{{number}}") }

fn try_verbatim() {
  table = List.filled_by(table_size, numbered)
  rivals = Rivals.new("a verbatim style", verbatim([numbered(7)]), verbatim(table))
  rivals.compare("common escapes", literal_of(`abc\n`))
  rivals.compare("named escapes", literal_of(`abc\N{7}`))
  rivals.compare("line breaks", literal_of("abc\n"))
}

// Tries each kind of thing that the parser looks for in a string.
fn try_table(name: Str, escape_for: fn(Int) -> Escape) {
  table = List.filled_by(table_size, escape_for)
  used = table[table_size - 1]
  rivals = Rivals.new(name, with_holes([used]), with_holes(table))
  rivals.compare("the last escape", literal_of("abc{used.marker}"))
  rivals.compare("near misses", literal_of("abc{used.marker.first_bytes(used.marker.size - 1)}?"))
  rivals.compare("bad escapes", literal_of(`abc\q`))
  rivals.compare("line joins", literal_of("abc\\\n"))
  rivals.compare("nested strings", literal_of(`abc${~\n~}`))
  rivals.compare("closing quotes", "~abc~\n".repeat(copies))
  rivals.compare("broken holes", "~$\{name~\n".repeat(copies))
}

fn main() {
  try_verbatim()
  try_table("numbered escapes", numbered)
  try_table("entities of many lengths", number => named("&{"a".repeat(number % 80)}{number};"))
  try_table("entities of many initials", number => named("&{number.to_radix(36, 1)};"))
}
