// Parses large and hostile literals, and prints how long each took. Work that grew with the square
// of the input would take hours at these sizes.

import interpolated { CharRange, Escape, Literal, Pair, Parser, Style, Syntax, common_escapes }

const count = 1_000_000

data WrongAnswer { name: Text }

fn new_parser(trims_line_ends: Bool = false) -> Parser {
  holes: List<Pair> = [Pair { open: `${`, close: "}" }, Pair { open: "%s", close: "%e" }]
  escapes = common_escapes() + [Escape { marker: "$", meaning: :lone }]
  Parser.new(Syntax {
    styles: [
      Style { open: "<<", close: ">>", lines: :margin, escapes, holes, trims_line_ends },
      Style { open: `"`, close: `"`, escapes, holes },
      Style { open: "😀<", close: ">" },
    ],
    comments: [:line("//"), :nesting_block(Pair { open: "/*", close: "*/" })],
    name_characters: [CharRange { first: '\u{c0}', last: '\u{10ffff}' }],
  })
}

// Parses the source, prints how long that took, and then checks the answer.
fn try_source<E>(
  name: Str,
  source: Str,
  parse: fn(Str) -> Literal fails E,
  is_right: fn(Literal) -> Bool,
) {
  start = Clock.monotonic()
  literal = parse(source)
  Console.print("{name}: {source.size.with_commas()} bytes in {Clock.monotonic() - start}")
  if not is_right(literal) { fail WrongAnswer { name } }
}

// Parses a multi-line literal, which has to end with the source.
fn try_body(name: Str, body: Str, is_right: fn(Literal) -> Bool, trims_line_ends: Bool = false) {
  parser = new_parser(trims_line_ends)
  whole = "<<{body}>>"
  try_source(
    name,
    whole,
    source => parser.parse(source, 0),
    literal => { literal.span.end == whole.size and is_right(literal) },
  )
}

fn try_good_literals() {
  line = "the quick brown fox jumps over the lazy dog\n"
  try_body("lines", "\n" + "    {line}".repeat(count) + "\n    ", literal => {
    literal.plain_text() == line.repeat(count)
  })

  try_body("escapes", `é\u{e9}`.repeat(count), literal => {
    [:text(piece)] = literal.parts else return false
    characters = piece.characters()
    characters.size == 2 * count and characters.last()?.source.end == literal.span.end - 2
  })

  try_body("bad escapes", `\u{1`.repeat(count), literal => literal.mistakes().size == count)
  try_body("holes", `a${f(x)}`.repeat(count), literal => literal.expressions().size == count)
  try_body("lone markers", "$".repeat(count), literal => literal.mistakes().size == count)
  try_body("lettered closers", "%sa%eb".repeat(count), literal => literal.parts.size == 2 * count)
  try_body("a long name", `${` + "😀".repeat(count) + "<}", literal => literal.parts.size == 1)
  try_body("nested strings", `${<<`.repeat(count) + ">>}".repeat(count), literal => {
    literal.parts.size == 1
  })

  try_body("nested comments", `${` + "/*".repeat(count) + " */".repeat(count) + "}", literal => {
    literal.parts.size == 1
  })

  try_body("a wide margin", "\n a".repeat(count) + "\n" + " ".repeat(count), literal => {
    literal.mistakes().size == count
  })
}

// Parses a literal that has no end, and checks where it's ended and how many mistakes it has.
fn try_broken(name: Str, literal: Str, rest: Str, mistakes: Int) {
  parser = new_parser()
  try_source(
    name,
    literal + rest,
    source => parser.parse_forgiving(source, 0),
    found => {
      found.span.end == literal.size and found.mistakes().size == mistakes
    },
  )
}

fn try_broken_literals() {
  try_broken("unfinished lines", "<<" + " a\\q\n".repeat(count), "", mistakes: count + 1)
  try_broken("unfinished holes", `"` + `a${f("")}`.repeat(count), "\n", mistakes: 1)
  try_broken("open brackets", `"${` + "(".repeat(count) + `}"`, ";", mistakes: 1)
  try_broken("stray brackets", `"${` + ")".repeat(count) + `"`, ";", mistakes: 1)
  try_broken("false closers", `"%s(` + "%".repeat(count) + `%e"`, ";", mistakes: 1)
  try_broken("closed strings", `"${` + `"}"`.repeat(count), "\n", mistakes: 2)
  try_broken("open strings", `"${"`, `${"`.repeat(count), mistakes: 1)
  try_broken("open comments", `"${` + "/* ".repeat(count), "", mistakes: 2)

  // Each of the twenty holes is read to the end of the source, and so is a string that opens in
  // one.
  try_broken("open holes", "<<" + "\n$\{x".repeat(20), "\n$\{x".repeat(count), mistakes: 21)
  line = "\n$\{<<"
  try_broken("open holes and strings", "<<" + line.repeat(20), line.repeat(count), mistakes: 21)
}

// Parses a literal in a style that trims, and checks its value.
fn try_trimmed(name: Str, body: Str, value: Str) {
  try_body(name, body, literal => literal.plain_text() == value, trims_line_ends: true)
}

fn try_trimmed_literals() {
  spaces = " ".repeat(count)
  try_trimmed("trimmed lines", "\n  a b \t".repeat(count) + "\n\n  ", "a b\n".repeat(count))
  try_trimmed("trimmed spaces", "a{spaces}\n{spaces}\nb", "a\n\nb")
  inner = "{spaces}a{spaces}b\n{spaces}c{spaces}"
  try_trimmed("spaces that stay", inner, inner)
  try_trimmed("spaces between escapes", ` \t`.repeat(count) + " \nb", " \t".repeat(count) + "\nb")
}

fn main() {
  try_good_literals()
  try_broken_literals()
  try_trimmed_literals()
}
