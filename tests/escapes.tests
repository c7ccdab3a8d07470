import interpolated { Escape, Parser, Style, Syntax, common_escapes }
import random
import ./generators { random_escape }
import ./helpers {
  character_spans, origins, outline_with_offsets, parser_of, parts_of, span, whole_literal,
  with_escapes,
}

fn parser() -> Parser {
  with_escapes(common_escapes() + [Escape { marker: `\u`, meaning: :utf16 }])
}

fn parts(source: Str) -> List<Text> { parts_of(parser(), source) }

test parts {
  `"\n\r\t\0\\\"\'\$\{\}"`                        => ["\n\r\t\0\\\"'$\{}"]
  `"\\n"`                                         => [`\n`]
  `"\x414\xe9"`                                   => ["A4é"]
  `"\u{41}\u{1F600}\u{00000000000000000041}\u{10ffff}"` => ["A😀A\u{10ffff}"]
  `"\u00e9f\uD83D\ude00\uDBFF\uDFFF\ud800\udc00"` => ["éf😀\u{10ffff}\u{10000}"]
  `"\ud7ff\ue000"`                                => ["\u{d7ff}\u{e000}"]
  "\"a\\\n b\\\r\nc\""                            => ["a bc"]
}

test "an escaped character maps to its whole escape" {
  expect origins(parser(), `"a\té\u{e9}\ud83d\ude00"`) == ["a", `\t`, "é", `\u{e9}`, `\ud83d\ude00`]
}

test "every bad escape is reported, in its place" {
  source = `"a\qb\x4\é\u{d800}\n"`
  expect parts(source) == [
    "a",
    `unknown_escape(\q)`,
    "b",
    `malformed_escape(\x4)`,
    `unknown_escape(\é)`,
    `not_a_character(\u{d800})`,
    "\n",
  ]

  expect parser().parse(source, 0).mistakes().map(mistake => mistake.span)
    == [span(2, 4), span(5, 8), span(8, 11), span(11, 19)]
}

test "an incomplete escape leaves the closing quote alone" {
  escape = each(`\x`, `\x4`, `\u`, `\u004`, `\u{`, `\u{41`, `\u{}`)
  expect parts("\"{escape}\"") == ["malformed_escape({escape})"]
}

test "a number that's no character is reported" {
  escape = each(`\u{110000}`, `\u{dfff}`, `\u{10000000000000041}`, `\ud800`, `\udc00`)
  expect parts("\"{escape}\"") == ["not_a_character({escape})"]
}

test "an escape with eight digits can be a character, too large or incomplete" {
  wide = with_escapes(common_escapes() + [Escape { marker: `\U`, meaning: :hex(8) }])
  literal = whole_literal(wide, `"\U0001F600\U00110000\U0041"`)
  expect outline_with_offsets(literal)
    == ["😀", "not_a_character 11..21", "malformed_escape 21..27"]
  expect character_spans(literal) == [span(1, 11)]
}

test "half of a surrogate pair doesn't take the next escape with it" {
  expect parts(`"\ud83d\u0041"`) == [`not_a_character(\ud83d)`, "A"]
  expect parts(`"\ud83d\ud83d\ude00"`) == [`not_a_character(\ud83d)`, "😀"]
  expect parts(`"\ud83d\ude"`) == [`not_a_character(\ud83d)`, `malformed_escape(\ude)`]
}

test "an escape at the end of the source leaves the literal unclosed" {
  expect parser().parse(each(`"\`, `"\"`, `"\x4`, `"\u{4`, `"\ud83d\u`), 0) fails :unclosed(_)
}

test "an unknown escape doesn't take a line break" {
  escapes: List<Escape> = [Escape { marker: `\`, meaning: :unknown }]
  verbatim = parser_of([Style { open: "'", close: "'", lines: :verbatim, escapes }])
  expect parts_of(verbatim, "'\\\r\na'") == [`unknown_escape(\)`, "\na"]
  expect with_escapes(escapes).parse("\"\\\n\"", 0) fails :unclosed(_)
}

test "a doubled quote can be an escape" {
  doubled = with_escapes([Escape { marker: `""`, meaning: :char('"') }])
  expect parts_of(doubled, `""`).is_empty()
  expect origins(doubled, `"a"""`) == ["a", `""`]
}

test "a kept escape stays as it's written, and doesn't close the literal" {
  raw = with_escapes([
    Escape { marker: `\"`, meaning: :kept },
    Escape { marker: `\\`, meaning: :kept },
  ])
  expect origins(raw, `"\"\\"`) == [`\`, `"`, `\`, `\`]
}

test "only a literal without mistakes has a plain text" {
  expect parser().parse(`""`, 0).plain_text() == ""
  expect parser().parse(`"a\tb"`, 0).plain_text() == "a\tb"
  expect parser().parse(each(`"\q"`, `"a\q"`), 0).plain_text() is none
}

test "an escape that's accepted decodes when it's written correctly" (seed: u64) {
  var rng = random.new(seed)
  for _ in 0..20 {
    escape = random_escape(edit rng)
    (rest, value): (Text, Text) = match escape.meaning {
      :char(char) => ("", "{char}")
      :nul => ("", "\0")
      :hex(count) => ("9".pad_start(count, '0'), "\t")
      :hex_until(closer) => ("9{closer}", "\t")
      :utf16 => ("0009", "\t")
      :line_join => ("\n", "")
      :kept => ("", escape.marker)
      :unknown | :lone => continue
    }

    style = Style { open: "<", close: ">", escapes: [escape] }
    parser = Parser.new(Syntax { styles: [style] }) catch _ { continue }
    expect parser.parse("<{escape.marker}{rest}>", 0).plain_text() == value
  }
}
