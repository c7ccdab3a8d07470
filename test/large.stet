// Parses large and hostile literals, and prints how long each took. Work that grew with the square
// of the input would take hours at these sizes.

import interpolated { CharRange, Escape, Literal, Pair, Parser, Style, Syntax, common_escapes }

const count = 1_000_000

data WrongAnswer { name: Text }

fn new_parser(trims_line_ends: Bool = false) -> Parser {
  holes: List<Pair> = [Pair { open: `${`, close: "}" }, Pair { open: "%s", close: "%e" }]
  escapes = common_escapes() + [Escape { marker: "$", meaning: :lone }]
  Parser.new(Syntax {
    styles: [
      Style { open: "<<", close: ">>", lines: :margin, escapes, holes, trims_line_ends },
      Style { open: `"`, close: `"`, escapes, holes },
      Style { open: "😀<", close: ">" },
    ],
    comments: [:line("//"), :nesting_block(Pair { open: "/*", close: "*/" })],
    name_characters: [CharRange { first: '\u{c0}', last: '\u{10ffff}' }],
  })
}

fn try_body(name: Str, body: Str, is_right: fn(Literal) -> Bool) {
  parser = new_parser()
  source = "<<{body}>>"
  start = Clock.monotonic()
  literal = parser.parse(source, 0)
  Console.print("{name}: {source.size.with_commas()} bytes in {Clock.monotonic() - start}")
  if literal.span.end != source.size or not is_right(literal) { fail WrongAnswer { name } }
}

// Parses a literal that has no end, and checks where it's ended and how many mistakes it has.
fn try_broken(name: Str, literal: Str, rest: Str, mistakes: Int) {
  parser = new_parser()
  source = literal + rest
  start = Clock.monotonic()
  found = parser.parse_forgiving(source, 0)
  Console.print("{name}: {source.size.with_commas()} bytes in {Clock.monotonic() - start}")
  if found.span.end != literal.size or found.mistakes().size != mistakes {
    fail WrongAnswer { name }
  }
}

fn try_broken_literals() {
  try_broken("unfinished lines", "<<" + " a\\q\n".repeat(count), "", mistakes: count + 1)
  try_broken("unfinished holes", `"` + `a${f("")}`.repeat(count), "\n", mistakes: 1)
  try_broken("open brackets", `"${` + "(".repeat(count) + `}"`, ";", mistakes: 1)
  try_broken("stray brackets", `"${` + ")".repeat(count) + `"`, ";", mistakes: 1)
  try_broken("false closers", `"%s(` + "%".repeat(count) + `%e"`, ";", mistakes: 1)
  try_broken("closed strings", `"${` + `"}"`.repeat(count), "\n", mistakes: 2)
  try_broken("open strings", `"${"`, `${"`.repeat(count), mistakes: 1)
  try_broken("open comments", `"${` + "/* ".repeat(count), "", mistakes: 2)

  // Each of the twenty holes is read to the end of the source, and so is a string that opens in
  // one.
  try_broken("open holes", "<<" + "\n$\{x".repeat(20), "\n$\{x".repeat(count), mistakes: 21)
  line = "\n$\{<<"
  try_broken("open holes and strings", "<<" + line.repeat(20), line.repeat(count), mistakes: 21)
}

// Parses a literal in a style that trims, and checks its value.
fn try_trimmed(name: Str, body: Str, value: Str) {
  parser = new_parser(trims_line_ends: true)
  source = "<<{body}>>"
  start = Clock.monotonic()
  literal = parser.parse(source, 0)
  Console.print("{name}: {source.size.with_commas()} bytes in {Clock.monotonic() - start}")
  if literal.plain_text() != value { fail WrongAnswer { name } }
}

fn try_trimmed_literals() {
  spaces = " ".repeat(count)
  try_trimmed("trimmed lines", "\n  a b \t".repeat(count) + "\n\n  ", "a b\n".repeat(count))
  try_trimmed("trimmed spaces", "a{spaces}\n{spaces}\nb", "a\n\nb")
  inner = "{spaces}a{spaces}b\n{spaces}c{spaces}"
  try_trimmed("spaces that stay", inner, inner)
  try_trimmed("spaces between escapes", ` \t`.repeat(count) + " \nb", " \t".repeat(count) + "\nb")
}

fn main() {
  line = "the quick brown fox jumps over the lazy dog\n"
  try_body("lines", "\n" + "    {line}".repeat(count) + "\n    ", literal => {
    literal.plain_text() == line.repeat(count)
  })

  try_body("escapes", `é\u{e9}`.repeat(count), literal => {
    [:text(piece)] = literal.parts else return false
    characters = piece.characters()
    characters.size == 2 * count and characters.last()?.source.end == literal.span.end - 2
  })

  try_body("bad escapes", `\u{1`.repeat(count), literal => literal.mistakes().size == count)
  try_body("holes", `a${f(x)}`.repeat(count), literal => literal.expressions().size == count)
  try_body("lone markers", "$".repeat(count), literal => literal.mistakes().size == count)
  try_body("lettered closers", "%sa%eb".repeat(count), literal => literal.parts.size == 2 * count)
  try_body("a long name", `${` + "😀".repeat(count) + "<}", literal => literal.parts.size == 1)
  try_body("nested strings", `${<<`.repeat(count) + ">>}".repeat(count), literal => {
    literal.parts.size == 1
  })

  try_body("nested comments", `${` + "/*".repeat(count) + " */".repeat(count) + "}", literal => {
    literal.parts.size == 1
  })

  try_body("a wide margin", "\n a".repeat(count) + "\n" + " ".repeat(count), literal => {
    literal.mistakes().size == count
  })

  try_broken_literals()
  try_trimmed_literals()
}
