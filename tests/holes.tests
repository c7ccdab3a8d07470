import interpolated { CharRange, Hole, Pair, Parser, Style, Syntax, Unclosed, common_escapes }
import random
import ./generators { Writer, marker_parts, random_marker, random_range }
import ./helpers { parser_of, parts_of, pick, python_style, span, style_with_hole }
import ./model { code_openers }

fn styles() -> List<Style> {
  holes: List<Pair> = [
    Pair { open: `${`, close: "}" },
    Pair { open: `\(`, close: ")" },
    Pair { open: `{{`, close: "}}" },
    Pair { open: "|", close: "|" },
  ]

  [
    Style { open: `"`, close: `"`, escapes: common_escapes(), holes },
    Style { open: "'", close: "'", escapes: common_escapes() },
    Style { open: `r"`, close: `"` },
  ]
}

fn parser() -> Parser { parser_of(styles()) }

fn parts(source: Str) -> List<Text> { parts_of(parser(), source) }

test parts {
  `"a${x}b\( y )c"`     => ["a", "hole(x)", "b", "hole( y )", "c"]
  `"${}|x|"`            => ["hole()", "hole(x)"]
  `"$ { } \${x} $${x}"` => [`$ { } ${x} $`, "hole(x)"]
  `'${x}'`              => [`${x}`]
  `"${f({a: [1]})}}"`   => [`hole(f({a: [1]}))`, "}"]
  `"{{{a: {b: 1}}}}"`   => [`hole({a: {b: 1}})`]
  `"|(a | b)|"`         => ["hole((a | b))"]
  "\"$\{a +\r\n b}\""   => ["hole(a +\r\n b)"]
  `"\x4${x}\u{\(y)"`    => [`malformed_escape(\x4)`, "hole(x)", `malformed_escape(\u{)`, "hole(y)"]
}

test "a hole has a span with its markers, and one without" {
  literal = parser().parse(`x = "a${bc}\(d)"`, 4)
  expect literal.parts[1] == :hole(Hole { span: span(6, 11), expression: span(8, 10) })
  expect literal.expressions() == [span(8, 10), span(13, 14)]
  expect literal.plain_text() is none
}

test "a brace or quote inside a nested string doesn't close the hole" {
  nested = each(`"}"`, `"{"`, `'"'`, `"\"}"`, `'${'`, `r"\"`, `"${"}"}}"`, `"\(')}')"`, `"\u{7d"`)
  expect parts(`"<${` + nested + `}>"`) == ["<", "hole({nested})", ">"]
}

test "a nested string's bad escapes are reported when it's parsed" {
  source = `"${"\q"}"`
  expect parser().parse(source, 0).mistakes().is_empty()
  expect parser().parse(source, 3).mistakes().map(mistake => mistake.span) == [span(4, 6)]
}

test "a marker in an expression isn't part of a word" {
  expect parts(`"${a or"\"}"}"`) == [`hole(a or"\"}")`]

  brackets: List<Pair> = [Pair { open: "do", close: "end" }]
  wordy = Parser.new(Syntax { styles: styles(), brackets })
  expect parts_of(wordy, `"${do undo dot bend end_ } end}"`)
    == ["hole(do undo dot bend end_ } end)"]
}

test "a marker that ends with a letter doesn't hide the string that follows it" {
  lettered = parser_of([
    Style { open: "'", close: "'", holes: [Pair { open: "%e", close: ";" }] },
    Style { open: "q<", close: ">q" },
  ])

  // The caller's lexer finds both strings, so neither one's semicolon may close the hole.
  source = "'%eq<;>qq<;>q;'"
  expect lettered.opens_at(source, 3) and lettered.opens_at(source, 8)
  expect parts_of(lettered, source) == ["hole(q<;>qq<;>q)"]
}

test "a quote that ends with a letter opens a nested string, even if its text starts with one" {
  lettered = parser_of(styles() + [Style { open: "%q", close: ";" }])
  expect parts_of(lettered, `%qa}"b;`) == [`a}"b`]
  expect parts_of(lettered, `"${%qa}"b;}"`) == [`hole(%qa}"b;)`]
}

test "a quote that's a word opens a string at the start of a longer one, in a hole as outside" {
  wordy = parser_of(styles() + [Style { open: "text", close: ";" }])
  source = `"${texture};}"`
  expect wordy.opens_at(source, 3)
  expect parts_of(wordy, source) == ["hole(texture};)"]
}

test "a hole's closer that isn't wholly a word closes it before a letter, in a nested string too" {
  lettered = parser_of([style_with_hole("%s", "%e")])
  expect parts_of(lettered, `"%s a %eb%s c %e"`) == ["hole( a )", "b", "hole( c )"]
  expect parts_of(lettered, `"%s"%sa%eb"%ec"`) == [`hole("%sa%eb")`, "c"]
}

test "a hole's closer that's wholly a word closes nothing in a longer one" {
  wordy = parser_of([style_with_hole("%do", "end")])
  expect parts_of(wordy, `"%do endpoint end!"`) == ["hole( endpoint )", "!"]
}

test "a bracket's closer can't run into a word, even if it's spelled like a hole's" {
  brackets: List<Pair> = [Pair { open: "%b", close: "%e" }]
  both = Parser.new(Syntax { styles: [style_with_hole("%s", "%e")], brackets })
  expect parts_of(both, `"%s %b %ex %e %ey"`) == ["hole( %b %ex %e )", "y"]

  braced = Parser.new(Syntax { styles: styles(), brackets })
  expect parts_of(braced, `"${a %ex}"`) == ["hole(a %ex)"]
}

test "a hole's closer doesn't start inside a word, or win over a longer marker" {
  lettered = parser_of([style_with_hole("%s", "e%e"), Style { open: "e%eq", close: ";" }])
  expect parts_of(lettered, `"%s size%e e%eq e%e; e%eb"`) == ["hole( size%e e%eq e%e; )", "b"]
}

test "a closing bracket that isn't due gives way to any other marker, even a shorter one" {
  doubled = Parser.new(Syntax { styles: styles(), brackets: [Pair { open: `{{`, close: "}}" }] })
  expect parts_of(doubled, `"${x}}"`) == ["hole(x)", "}"]
}

test "a doubled brace can be an escape beside a hole" {
  expect parts_of(parser_of([python_style()]), `f"{{{x}}}"`) == [`{`, "hole(x)", "}"]
}

test "the innermost thing that's left open is reported, with the hole that it's in" {
  (source, opener, expected) = each(
    (`"${abc`, span(1, 3), "}"),
    (`"${a[b`, span(4, 5), "]"),
    (`"${ab"`, span(5, 6), `"`),
    ("\"$\{a'b\n'}\"", span(4, 5), "'"),
  )

  expect parser().parse(source, 0) fails :unclosed(Unclosed {
    opener,
    expected,
    stopped_at: 6,
    hole: span(1, 3),
  })
}

test "a closing bracket of the wrong kind is refused" {
  (source, opener, expected) = each((`"${(a}"`, span(3, 4), ")"), (`"${ab]}"`, span(1, 3), "}"))
  expect parser().parse(source, 0) fails :mismatched(Unclosed {
    opener,
    expected,
    stopped_at: 5,
    hole: span(1, 3),
  })
}

test "nesting has no limit" {
  depth = 20_000
  source = `"${(`.repeat(depth) + `)}"`.repeat(depth)
  expect parser().parse(source, 0).expressions() == [span(3, source.size - 2)]
}

// This uses no model, which could share a wrong rule with the parser. No random marker has any of
// the outer style's characters, but a literal's text often has the © that closes its hole.
test "a literal that parses by itself is passed over whole in a hole" (seed: u64) {
  set_time_limit(120s)
  outer = Style { open: "<", close: ">", holes: [Pair { open: "[", close: "©" }] }
  var seeds = random.new(seed)
  for _ in 0..10 {
    var writer = Writer.new(seeds.next())
    parser = Parser.new(Syntax { ..writer.syntax, styles: writer.syntax.styles + [outer] })
    for _ in 0..20 {
      nested = writer.next_literal()
      source = "<[{nested}© >"  // Without the space, `©>` would be one word in some syntaxes.
      alone = parser.parse(source, 2) catch _ { continue }
      if alone.span.text_in(source) != nested { continue }

      // The longest marker wins, so the text may spell a bracket or a comment instead.
      quote = writer.syntax.styles[alone.style].open
      longer = code_openers(writer.syntax).filter(marker => marker.size > quote.size)
      if longer.any(marker => nested.starts_with(marker)) { continue }

      expect parser.parse(source, 0).expressions() == [alone.span]

      // It's passed over in a broken hole too, which then ends with the source. But it has to parse
      // by itself there as well, which the next test shows that it may not.
      broken = "<[{nested}"
      still_alone = parser.parse(broken, 2) catch _ { continue }
      if still_alone.span != alone.span { continue }
      expect parser.parse_forgiving(broken, 0).expressions() == [alone.span]
    }
  }
}

// The bracket `}e` is recognized at the end of the source, but not in the middle of the word `e©`.
test "whether a nested literal has an end can depend on the character after it" {
  parser = Parser.new(Syntax {
    styles: [
      Style { open: "1", close: "e", lines: :verbatim, holes: [Pair { open: "1", close: "}" }] },
      Style { open: "<", close: ">", holes: [Pair { open: "[", close: "©" }] },
    ],
    brackets: [Pair { open: "}e", close: ")" }],
    name_characters: [CharRange { first: '©', last: '©' }],
  })

  expect parser.parse("<[11\n}e© >", 2).span == span(2, 7)
  expect parser.parse("<[11\n}e", 2) fails :unclosed(_)
  expect parser.parse_forgiving("<[11\n}e", 0).expressions() == [span(2, 4)]
}

// This uses no model either. No random range has `!`, so the closer is never wholly a word.
test "a closer that isn't wholly a word ends its hole, whatever text follows" (seed: u64) {
  var rng = random.new(seed)
  for _ in 0..20 {
    close = pick(edit rng, marker_parts + [""]) + "!" + random_marker(edit rng)
    style = Style { open: "<", close: ">", holes: [Pair { open: "#", close }] }
    parser = Parser.new(Syntax { styles: [style], name_characters: [random_range(edit rng)] })
    text = random_marker(edit rng)
    inner = "<# {close}{text}>"
    expect parts_of(parser, inner) == ["hole( )", text]
    expect parts_of(parser, "<#{inner}{close}{text}>") == ["hole({inner})", text]
  }
}
