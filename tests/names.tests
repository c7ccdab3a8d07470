import interpolated { CharRange, Pair, Parser, Style, Syntax }
import random
import ./helpers { parts_of, pick, span, usual_style }

const accented = CharRange { first: '\u{c0}', last: '\u{10ffff}' }

fn only(char: Char) -> CharRange { CharRange { first: char, last: char } }

fn syntax(name_characters: List<CharRange>) -> Syntax {
  Syntax {
    styles: [usual_style(), Style { open: `r"`, close: `"` }, Style { open: "'", close: "'" }],
    name_characters,
  }
}

fn with_names(ranges: List<CharRange>) -> Parser { Parser.new(syntax(ranges)) }

test "the end of a name that isn't ASCII isn't a raw string's prefix" {
  parser = with_names([accented])
  joined = parser.parse(`"${für"\"}"}"`, 0)
  expect joined.span.end == 14 and joined.expressions() == [span(3, 12)]

  apart = parser.parse(`"${ü r"\"}"`, 0)
  expect apart.span.end == 12 and apart.expressions() == [span(3, 10)]
}

test "names are ASCII unless the syntax lists more" {
  expect with_names([]).parse(`"${für"\"}"}"`, 0).span.end == 12
}

test "a quote that a name can have only opens a string at the start of a word" {
  parser = with_names([only('\'')])
  expect parts_of(parser, `"${x'} and ${y'}"`) == ["hole(x')", " and ", "hole(y')"]
  expect parts_of(parser, `"${f x' '}'}"`) == ["hole(f x' '}')"]
}

// This uses no model, which could share a wrong rule with the parser.
test "a name is passed over whole, whichever characters it has and markers it spells" (seed: u64) {
  var rng = random.new(seed)
  choices = "#$'()[]\\\{\u{7f}\u{80}ü\u{7ff}\u{800}名\u{ffff}😀\u{10ffff}".char_list()
  var ranges = List<CharRange>(), name = "x"
  for _ in 0..rng.between(1, 5) {
    char = pick(edit rng, choices)
    ranges.push(only(char))
    name.add(if rng.chance(0.5) { "{char}r" } else { "{char}" })
  }

  expression = name + each("", `"\"}"`)
  hole = `${` + expression + "}"
  expect parts_of(with_names(ranges), "\"{hole}, {hole}\"")
    == ["hole({expression})", ", ", "hole({expression})"]
}

test "a range includes both of its ends, and nothing beyond them" {
  parser = with_names([CharRange { first: 'β', last: 'δ' }])
  expression = each(`αr"\"`, `βr"\""`, `γr"\""`, `δr"\""`, `εr"\"`)
  expect parts_of(parser, `"${` + expression + `}"`) == ["hole({expression})"]
}

test "ranges may overlap, and come in any order" {
  parser = with_names([only('名'), accented, only('\''), accented])
  expect parts_of(parser, `"${名'}${é'}"`) == ["hole(名')", "hole(é')"]
}

test "a marker can't end just before a listed character" {
  brackets: List<Pair> = [Pair { open: "do", close: "end" }]
  parser = Parser.new(Syntax { ..syntax([accented]), brackets, comments: [:line("rem")] })
  expect parts_of(parser, `"${doña remède do endé } end}"`) == ["hole(doña remède do endé } end)"]
}

test "a listed character changes nothing in a string's text or a comment" {
  comment = Pair { open: "«", close: "»" }
  ranges: List<CharRange> = [only('\''), only('$'), only('\\'), only('»')]
  parser = Parser.new(Syntax { ..syntax(ranges), comments: [:block(comment)] })
  expect parts_of(parser, `"a\tb${'c'd «e»f}"`) == ["a\tb", "hole('c'd «e»f)"]
}

test "listed characters can make a hole's closer wholly a word" {
  styles: List<Style> = [Style { open: `"`, close: `"`, holes: [Pair { open: "<", close: "§e" }] }]
  source = `"<a §eb §e"`
  expect parts_of(Parser.new(Syntax { styles }), source) == ["hole(a )", "b §e"]
  expect parts_of(Parser.new(Syntax { styles, name_characters: [only('§')] }), source)
    == ["hole(a §eb )"]
}
