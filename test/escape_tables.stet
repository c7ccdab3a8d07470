// Checks that the escapes that a literal doesn't use cost it little, and prints the times.

import interpolated { Escape, Parser, Style, Syntax, common_escapes }

const table_size = 30_000
const copies = 20_000
const max_slowdown = 10

type Failure = wrong_answer(Text) | too_slow(Text)

fn named(marker: Str) -> Escape { Escape { marker, meaning: :char('x') } }

fn with_escapes(added: [Escape]) -> Syntax {
  escapes = common_escapes() + added
  Syntax { styles: [Style { open: "~", close: "~", lines: :verbatim, escapes }] }
}

// Takes the best of several runs, since other work on the machine can hold any one of them up.
fn time_of<E>(work: fn() fails E) -> Duration {
  var best = 24h
  for _ in 0..7 {
    start = Clock.monotonic()
    work()
    best = min(best, Clock.monotonic() - start)
  }

  best
}

fn compare(name: Str, short: Parser, long: Parser, source: Str) {
  if long.parse(source, 0) != short.parse(source, 0) { fail Failure.wrong_answer(name) }

  usual = time_of(() => { _ = short.parse(source, 0) })
  found = time_of(() => { _ = long.parse(source, 0) })
  Console.print("{name}: {found}, against {usual} with a short table")
  if found > usual * max_slowdown { fail Failure.too_slow(name) }
}

fn main() {
  syntax = with_escapes(List.filled_by(table_size, number => named("\\N\{{number}}")))
  making = time_of(() => { _ = Parser.new(syntax) })
  Console.print("making the parser: {making}")
  if making >= 1s { fail Failure.too_slow("making the parser") }

  short = Parser.new(with_escapes([named(`\N{7}`)]))
  long = Parser.new(syntax)
  compare("common escapes", short, long, "~" + `abc\n`.repeat(copies) + "~")
  compare("named escapes", short, long, "~" + `abc\N{7}`.repeat(copies) + "~")
  compare("line breaks", short, long, "~" + "abc\n".repeat(copies) + "~")
}
