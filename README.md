# interpolated

A Stet package that parses quoted, raw and multi-line string literals with embedded expressions, and maps every decoded character back to the source text that produced it.

You describe your language's quotes, escapes and hole markers, and your lexer calls the parser at an opening quote. It finds the true end through nested brackets, strings and comments, removes the margin and decodes the escapes. It returns the text pieces, the expressions' spans and every bad escape.

## Using it
Add it to your project with `stet add PATH/TO/THIS/FOLDER local/interpolated`.

```stet
import local/interpolated { Pair, Parser, Style, Syntax, common_escapes }

fn main() {
  holes: List<Pair> = [Pair { open: `${`, close: "}" }]
  parser = Parser.new(Syntax {
    styles: [
      Style { open: `"`, close: `"`, escapes: common_escapes(), holes },
      Style { open: `"""`, close: `"""`, lines: :margin, escapes: common_escapes(), holes },
      Style { open: `r"`, close: `"` },
    ],
  })

  source = `say "\u{48}i ${name("}")}\q" twice`
  literal = parser.parse(source, 4)
  for part in literal.parts {
    match part {
      :text(piece) => for character in piece.characters() {
        Console.print("'{character.value}' from '{character.source.text_in(source)}'")
      }
      :hole(hole) => Console.print("expression {hole.expression.text_in(source)}")
      :mistake(mistake) => Console.print("{mistake.problem} at byte {mistake.span.start}")
    }
  }

  Console.print("the lexer carries on at byte {literal.span.end}")
}
```
```text
'H' from '\u{48}'
'i' from 'i'
' ' from ' '
expression name("}")
unknown escape at byte 25
the lexer carries on at byte 28
```
demo/main.stet is a tiny language that evaluates nested strings, and reports mistakes by line and column. Build it with `stet build demo/main.stet -o tmp/demo`, and run `tmp/demo`, or `tmp/demo '"Hi ${guest}"'`.

## Carrying on after a broken literal
`parse` fails on a literal that has no end. An editor, or a compiler that reports more than one error, can call `parse_forgiving`, which fails only where there's no opening quote. It returns just what `parse` does if that succeeds. Otherwise the literal has `:unfinished_literal` or `:broken_hole` among its mistakes, so it has no `plain_text()`.

```stet
import local/interpolated { Pair, Parser, Style, Syntax, common_escapes }

fn main() {
  holes: List<Pair> = [Pair { open: `${`, close: "}" }]
  parser = Parser.new(Syntax {
    styles: [Style { open: `"`, close: `"`, escapes: common_escapes(), holes }],
  })

  source = [`say("Hi ${name");`, `say("Bye \q`, `say("${a}");`].join("\n")
  var at = 0
  while at < source.size {
    if not parser.opens_at(source, at) {
      at += 1  // A real lexer reads its other tokens here.
      continue
    }

    literal = parser.parse_forgiving(source, at)
    Console.print(literal.span.text_in(source))
    for mistake in literal.mistakes() {
      Console.print("  {mistake.problem} at byte {mistake.span.start}")
    }

    at = literal.span.end
  }
}
```
```text
"Hi ${name"
  broken hole at byte 14
"Bye \q
  unknown escape at byte 27
  unfinished literal at byte 29
"${a}"
```
**A literal is unfinished** if its text meets the end of the source, or a line break that a `:single` style forbids. It ends just before that, and its last part is `:unfinished_literal`, with an empty span there. It's decoded as if a closing quote that sets no margin stood there.

**A hole is broken** if the strict rules give it no end, or if, in a `:single` style, it has a line break outside its nested strings and comments. It comes back as a hole, followed by `:broken_hole` with an empty span at its end, and the text goes on from there. Nested strings and comments that have an end are passed over whole, and a closing bracket that isn't due is plain code. The hole ends at the first of these:
- Its closing marker. That counts inside open brackets too, wherever nothing opens and the bracket's own closer isn't recognized.
- A line break, which it doesn't take, or the end of the source.
- A nested string or comment that has no end. If the literal's closing quote is written where that opens, the hole ends just before it. Otherwise it takes the rest of that line.

The forgiving parse has limits.
- These ends are guesses. In `f("${a", "b")`, the hole takes `", "` for a nested string. A closing quote that opens nothing, such as `>>`, is plain code in a hole.
- A broken hole's later lines aren't read as its code. They're text in a multi-line style, and are left to your lexer in a single-line one.
- At the end of its twentieth broken hole the literal ends as unfinished, whatever follows.
- Each call may look as far as the end of the source, even if it returns a short literal. One call takes time in proportion to the source at worst, so lexing a file that's full of broken literals can take time in proportion to the square of its size.

## Describing a language
A `Syntax` has `styles`, and the `brackets` and `comments` that can appear in a hole. The brackets are `()`, `[]` and `{}` unless you list others. A `Style` has its `open` and `close` quotes, and any `escapes` and `holes`. Its `lines` are `:single`, `:verbatim` or `:margin`, and it can ask for `trims_line_ends`, which is described below.

Where several markers match, the longest wins, so `"""` can stand beside `"`, `\(` beside `\`, and `{{` beside `{`. `Parser.new` fails if a marker has two meanings in one place, is empty, starts with a space or a tab, or has a line break. It also fails if a `:hex_until` escape's closing marker starts with a hex digit, or if a range of `name_characters` runs backwards or holds a space, a tab, a CR or an LF. A refusal spells any marker just as your syntax does.

One place is a style's text, with its closing quote, holes and escapes. Another is the inside of a nesting comment. All the markers that open a string, a bracket or a comment share a third, so a style that opens with `[` needs `brackets` without it. Listing a marker twice in one place counts as two meanings, though a `:line_join` can share its marker with something else.

No marker in a hole starts in the middle of a name, so `fur"x"` doesn't hold the raw string `r"x"`. A name has ASCII letters, digits and underscores, and whatever you list in `name_characters`. Use `CharRange { first: '\'', last: '\'' }` for `x'`, or `CharRange { first: '\u{c0}', last: '\u{10ffff}' }` for `für`. Ranges include both ends, and may overlap and come in any order. A listed character counts as a letter even in a marker, so leave `“` out of your ranges if `f“x”` should hold a string, and `⟩` if it should close a hole in `x⟩`.

An `Escape` is a marker and one of these meanings. `common_escapes()` has the usual ones.

| Meaning | Marker | What it does |
|-|-|-|
| `:char('\t')` | `\t`, or a doubled quote | Stands for that character |
| `:nul` | `\0` | Stands for NUL, but with a digit from 0 to 7 after it, the two are an unknown escape |
| `:hex(2)` | `\x` | Reads that many hex digits, as a code point |
| `:hex_until("}")` | `\u{` | Reads hex digits up to a closing marker |
| `:utf16` | `\u` | Reads four hex digits, and joins a surrogate pair |
| `:line_join` | `\` | At the end of a line, joins it to the next |
| `:kept` | `\"` | Stays as it's written, but doesn't close the literal |
| `:unknown` | `\` | With the next character, is a bad escape |
| `:lone` | `$` in Dart | Is a bad escape by itself, and what follows is read as usual |

Octal isn't decoded, so with `common_escapes()`, `\012` is the unknown escape `\01` and a `2`. Named escapes have to be listed one by one. There are no holes without a closing marker (`$name`), and no heredocs. For Rust's `r#"…"#`, list a style for each number of `#` that you allow. A line join keeps the next line's indentation beyond any margin.

A hole is scanned for your strings, brackets and comments alone. So a quote or a comment's marker is read as code in a regex literal, and in a format such as `{x:#x}` or `{x:'>9}`.

`:unknown` and hex digits can take the start of another marker. If `$` is `:unknown`, then `"5$"` is never closed, and the only mistake in `"$\q"` is `$\`. Likewise `\x` takes the `E` of a closing `EOF`, and `\0` takes any octal digit. So give `:lone` to a marker that's wrong by itself. Its problem is `:lone_marker`.

## What you get back
Offsets and spans count bytes of the source that you passed.

| Call | What it returns |
|-|-|
| `parser.opens_at(source, at)` | Whether an opening quote is there |
| `parser.parse(source, at)` | A `Literal`, with its `style`, `span`, `margin` and `parts`. It fails if there's no quote at `at`, if something is never closed, or if a hole's brackets don't match |
| `parser.parse_forgiving(source, at)` | The same, but it guesses an end where there's none. It fails only if there's no quote at `at` |
| `literal.mistakes()` | Every bad escape and every line that lacks the margin, and from `parse_forgiving`, any broken holes and whether it's unfinished |
| `literal.expressions()` | The span of each hole's expression |
| `literal.plain_text()` | The value, if there are no holes or mistakes |
| `piece.source_of(offset)` | The source of the character at that byte of `piece.text` |
| `piece.source_of_range(start, end)` | The source of several characters, to underline part of a regex, say |
| `piece.characters()` | Each character, with its source |

To parse a string that's nested in a hole, call `parse` at its quote, in the same source. That's when its own mistakes are reported. One call of `parse` takes time in proportion to the literal's size, with no limit on nesting, so parsing every level reads the innermost text once for each. A wide range of name characters costs no more than a narrow one, though the ranges are tried one by one. A long table of escapes is searched by halves, so those that a literal doesn't use cost it little.

In a `:margin` style, a closing quote that's alone on its line sets the margin. The spaces and tabs before it are removed from each line, and so is the line break before it. The opening quote's line is dropped if the rest of it is blank. NOTES.md has the finer rules.

## Trimming the ends of lines
Spaces at the end of a line can't be seen, and editors often strip them. Give a style `trims_line_ends: true`, and each line of its value loses the spaces and tabs at its end, in `parse` and `parse_forgiving` alike. It's off unless you ask for it. It works in `:margin` and `:verbatim` styles, raw ones too, and does nothing in a `:single` one.
- A line ends at an LF or CR LF in the literal's own text. That includes the opening quote's line, and the last line before a closing quote that sets a margin. `\n` ends no line.
- A line that has only spaces and tabs becomes empty, even if it goes beyond the margin.
- Spaces and tabs stay if a hole, an escape, a line join or the closing quote follows them on their line. An unfinished literal's end counts as a closing quote.
- An escape is never trimmed, so write `\t` or `\x20` for a tab or a space that's meant. Other characters, such as a no-break space, always stay.
- A hole's code isn't trimmed, and a nested string follows its own style.

What's left keeps its spans, so a line break doesn't take in the spaces that stood before it. Trimming never changes a literal's end, margin, holes or mistakes.

## What's proved
The folder definition/ says what a literal means, from your `Syntax` and the source alone. It never runs, and calls none of the parser's code. The parser is proved to agree with it, for every source and every syntax that `Parser.new` accepts.
- **Syntaxes.** `Parser.new` accepts every syntax but those that are described above as failing, and refuses all of those.
- **Markers.** The parser recognizes just the markers that you wrote for each place, and the longest wins, with the exceptions in a hole that NOTES.md gives. `opens_at` and `literal.style` follow the longest opening quote.
- **The end.** A literal ends at its true end. Whatever opens in a hole is passed over whole, so a brace or quote inside a nested string never closes the outer hole. `parse` fails only if there's no such end.
- **The parts.** They hold exactly what's written, less any margin and whatever is trimmed. Ordinary text comes out with each character mapped to itself, and a line break as LF. Each escape comes out as what it means, each hole with both of its spans, and each bad escape in the literal's own text as a mistake. Nothing else does.
- **The margin.** `literal.margin`, the whitespace that's removed and the lines that are reported for lacking it are as described above and in NOTES.md.
- **Trimming.** A style that asks for it loses just the spaces and tabs that are described above.

The proofs go by your `Syntax`, and share the limits under "Describing a language". So a quote in a regex, or name characters that don't suit your language, can still end a hole in the wrong place, with no mistake reported. An unknown escape or hex digits can still take the start of the next marker.

The next rules of `parse` are also proved one by one, which would catch some slips in the definition.
- A literal that parses by itself is passed over whole when the scan of a hole reaches its quote. The exception is where a bracket's or a comment's longer marker is recognized there, or a closing marker that's due and is at least as long.
- A name is passed over whole when the scan of a hole reaches it, unless a marker is recognized at its start. So a quote or a prefix inside it opens nothing.
- A hole ends when its scan reaches a closing marker that has any character that a name can't have, whatever follows. The exception is where a longer quote, bracket or comment opens there.
- In a style whose escapes are just `common_escapes()`, an octal escape never passes for good text. It's an unknown escape when the scan reaches it, unless the style's closing quote or a hole starts there. `\0` by itself doesn't count as one.
- Where a `:lone` marker is recognized, it's a mistake at just its own span. It hides no closing quote, hole or bad escape that follows it.
- A margin and trimming never remove anything but spaces, tabs and line breaks that are written as themselves. Every escape that stands for a character comes out, so an escaped tab always survives.
- Trimming only takes a space or a tab that has nothing but more of those between it and a line break. It takes no hole or mistake, and nothing in a style that doesn't ask for it.
- Every decoded character has exactly one span, which isn't empty and lies between the quotes. The spans of the characters, holes and mistakes are in order, and never overlap.
- No piece of text is empty, or straight after another.
- `parse` fails with `:no_opening_quote` just where `opens_at` is false. Any other failure's spans lie between `at` and where it stopped, and cut no character, so they're safe to pass to `text_in`.
- `parse` always ends, and never panics, short of running out of memory.

These are proved of `parse_forgiving`. A broken literal here is one that `parse` finds no end for. If `"Hi ${name` is left open, but later code happens to close the hole and then the quote, both parses take it for a good literal.
- It returns just what `parse` does if that succeeds. A broken literal always has `:unfinished_literal` or `:broken_hole` among its mistakes.
- A lexer can always carry on. It fails just where `opens_at` is false. The literal ends at or after the end of its opening quote, within the source, and cuts no character or CR LF.
- A broken literal ends where "Carrying on after a broken literal" says, and has nothing left that trimming should have taken.
- In a `:single` or `:verbatim` style, a broken literal has exactly the characters, holes and mistakes that it should, each at its own span.
- In a `:margin` style, a broken literal loses nothing but spaces, tabs and line breaks that are written as themselves, so it keeps every hole, bad escape and `\t`.
- In every style, the spans of the characters, holes and mistakes lie within the literal, are in order, and never overlap. No piece of text is empty, or straight after another.
- A literal that parses by itself is passed over whole in a broken hole too, with the same exception as for `parse`, and a `:lone` marker still hides nothing.
- It always ends, and never panics, short of running out of memory.

`mistakes`, `expressions`, `plain_text`, `characters` and `source_of_range` are proved to agree with the parts and with `source_of`.

## What's only tested
- That the definition says what this page and NOTES.md do. A slip that's in both it and the parser could pass the proofs.
- Which reason `Parser.new` gives for refusing a syntax, and which marker or range it names.
- Which opener, closer and stopping place a failure of `parse` names, and whether it's `:unclosed` or `:mismatched`.
- For a broken literal, what `literal.margin` is, and in a `:margin` style, just which whitespace is removed, which lines are reported for lacking the margin, and that nothing else is added.
- That two syntaxes which differ only in trimming give the same ends, margins, holes and mistakes. The definition of those never asks whether a style trims, but no claim compares two parsers.
- What else `common_escapes()` holds, and what the default brackets are.
- That one call takes time in proportion to the source at worst, and that unused escapes cost little.

Beside their examples, the tests compare the results and failures of both parses with those of a slow, separate parser that cuts the margin from the lines before it decodes anything. They do that on every short literal from a few fragments and on random nested ones in one usual syntax, and on random literals in random syntaxes. test/large.stet parses a million lines, escapes, holes, spaces to trim and levels of nesting, and as many brackets, holes, strings and comments that are left open. test/escape_tables.stet times tables of 30,000 escapes against short ones. test/importer.sh proves and runs three programs that import the package, two of which are the examples above.

`span.text_in(source)` checks on every call that the span fits the text, and panics if it doesn't.
