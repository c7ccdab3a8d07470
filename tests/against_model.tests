// Compares the parser with the model, for one syntax that's like a real language's.

import interpolated { Escape, Pair, Style, Syntax }
import random
import ./comparison { Comparison }
import ./helpers { pick }

fn usual(trims_line_ends: Bool = false) -> Comparison {
  holes: List<Pair> = [Pair { open: `${`, close: "}" }]
  escapes: List<Escape> = [
    Escape { marker: `\t`, meaning: :char('\t') },
    Escape { marker: `\\`, meaning: :char('\\') },
    Escape { marker: `\"`, meaning: :char('"') },
    Escape { marker: `\x`, meaning: :hex(2) },
    Escape { marker: `\`, meaning: :line_join },
    Escape { marker: `\`, meaning: :unknown },
  ]

  Comparison.new(Syntax {
    styles: [
      Style { open: `"`, close: `"`, escapes, holes, trims_line_ends },
      Style { open: "<<", close: ">>", lines: :margin, escapes, holes, trims_line_ends },
      Style { open: "'", close: "'", lines: :verbatim, trims_line_ends },
    ],
    brackets: [Pair { open: `{`, close: "}" }, Pair { open: "(", close: ")" }],
    comments: [:line("#"), :block(Pair { open: "/*", close: "*/" })],
  })
}

// Compares every way to put up to `most` of the fragments between `before` and `after`.
fn compare_all(comparison: Comparison, before: Str, fragments: [Str], most: Int, after: Str) {
  comparison.check(before + after)
  if most == 0 { return }
  for fragment in fragments {
    compare_all(comparison, before + fragment, fragments, most - 1, after)
  }
}

test "every short multi-line literal agrees with the model" {
  set_time_limit(120s)
  fragments = [" ", "\t", "\n", "\r", "t", `\`, "$\{\n}"]
  compare_all(usual(), "<<", fragments, 5, each(">>", "\n \t>>"))
}

test "every short trimmed literal agrees with the model" {
  set_time_limit(120s)
  fragments = [" ", "\t", "\n", "\r", "t", `\`, `${`, "}"]
  (open, close) = each(("<<", ">>"), ("<<\n ", "\n >>"), ("'", "'"), (`"`, `"`))
  compare_all(usual(trims_line_ends: true), open, fragments, 4, close)
}

test "every short hole agrees with the model" {
  set_time_limit(120s)
  compare_all(usual(), `"${`, [`"`, "'", `${`, "}", "(", ")", `\`], 5, `}"`)
}

test "every short broken hole agrees with the model" {
  set_time_limit(120s)
  fragments = [`"`, "'", `${`, "}", "(", "#", "\r\n "]
  compare_all(usual(), each(`"${`, `<<${`), fragments, 4, each("", "\n >>"))
}

const text_fragments: List<Text> = [
  "a",
  "é",
  "😀",
  " ",
  "\t",
  "$",
  `{`,
  "}",
  ")",
  "#",
  "/*",
  "<",
  "4",
  `\t`,
  `\\`,
  `\"`,
  `\q`,
  `\é`,
  `\x`,
  `\x20`,
  `\${`,
  "\\\n",
  "\r",
]

const line_starts: List<Text> = ["\n", "\n ", "\n  ", "\r\n  ", "\n   ", "\n\t"]
const code_fragments: List<Text> = ["x", " ", "\n", `\`, "é", ">>", "# }\"\n", `/*'}*/`, `'}"\'`]

// Writes a literal that has an end, with others nested up to `depth` deep.
fn random_literal(edit rng: random.Rng, depth: Int) -> Text {
  is_multi_line = rng.below(2) == 0
  var text = ""
  for _ in 0..rng.below(10) {
    kind = rng.below(4)
    if kind == 0 and is_multi_line {
      text.add(pick(edit rng, line_starts))
    } else if kind == 1 and depth > 0 {
      text.add(`${` + random_code(edit rng, depth - 1) + "}")
    } else {
      fragment = pick(edit rng, text_fragments)
      if not (text.ends_with("$") and fragment == `{`) { text.add(fragment) }
    }
  }

  if is_multi_line { "<<{text}{pick(edit rng, line_starts)}>>" } else { "\"{text}\"" }
}

fn random_code(edit rng: random.Rng, depth: Int) -> Text {
  var code = ""
  for _ in 0..rng.below(4) {
    match rng.below(4) {
      0 if depth > 0 => code.add(`{(` + random_code(edit rng, depth - 1) + ")}")
      1 => code.add(pick(edit rng, code_fragments))
      else => code.add(random_literal(edit rng, depth))
    }
  }

  code
}

test "a nested literal ends where it was written to, and agrees with the model" (seed: u64) {
  comparison = usual(trims_line_ends: each(false, true))
  var rng = random.new(seed)
  for _ in 0..20 {
    literal = random_literal(edit rng, 3)
    source = literal + `}">>'`
    expect comparison.parser.parse(source, 0).span.text_in(source) == literal
    comparison.check(source)
  }
}

test "a literal with a character missing agrees with the model" (seed: u64) {
  comparison = usual(trims_line_ends: each(false, true))
  var rng = random.new(seed)
  for _ in 0..20 {
    var chars = random_literal(edit rng, 3).char_list()
    if chars.size > 2 { chars.remove(2 + rng.below(chars.size - 2)) }
    comparison.check(Text.from_chars(chars))
  }
}

test "any text after a quote agrees with the model" (text: Text) {
  quote = each(`"`, "'", "<<")
  usual().check(quote + text + `">>'`)
}
