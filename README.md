# interpolated

This Stet package parses string literals, for anyone who is writing a lexer for a small language. A *literal* is a string as it's written in the source, with its quotes. It may be raw or run over several lines, and it may have escapes such as `\n`, and *holes* such as `${name}`, whose expressions can contain more strings.

You describe each kind of literal that your language has as a *style*, and your lexer calls the parser at an opening quote. The parser finds the true end through nested brackets, strings and comments, removes a multi-line literal's indentation and decodes the escapes. It returns the text, the span of each expression and every bad escape, and it maps each decoded character back to the source that produced it.

## Parsing a literal
Add the package to your project with `stet add PATH/TO/THIS/FOLDER local/interpolated`. Then make a `Parser` once, and call `parse` with the source and the offset of an opening quote.

```stet
import local/interpolated { Pair, Parser, Style, Syntax, common_escapes }

fn main() {
  holes: List<Pair> = [Pair { open: `${`, close: "}" }]
  parser = Parser.new(Syntax {
    styles: [
      Style { open: `"`, close: `"`, escapes: common_escapes(), holes },
      Style { open: `"""`, close: `"""`, lines: :margin, escapes: common_escapes(), holes },
      Style { open: `r"`, close: `"` },
    ],
  })

  source = `say "\u{48}i ${name("}")}\q" twice`
  literal = parser.parse(source, 4)
  for part in literal.parts {
    match part {
      :text(piece) => for character in piece.characters() {
        Console.print("'{character.value}' from '{character.source.text_in(source)}'")
      }
      :hole(hole) => Console.print("expression {hole.expression.text_in(source)}")
      :mistake(mistake) => Console.print("{mistake.problem} at byte {mistake.span.start}")
    }
  }

  Console.print("the lexer carries on at byte {literal.span.end}")
}
```
```text
'H' from '\u{48}'
'i' from 'i'
' ' from ' '
expression name("}")
unknown escape at byte 25
the lexer carries on at byte 28
```
Every offset and span counts bytes of the source that you passed. A `Literal` has its `style`, `span`, `margin` and `parts`, and each part is a piece of text, a hole or a mistake.

| Call | What it returns |
|-|-|
| `parser.opens_at(source, at)` | Whether an opening quote is there |
| `parser.parse(source, at)` | The `Literal`. It fails if there's no quote at `at`, if something is never closed, or if a hole's brackets don't match |
| `parser.parse_forgiving(source, at)` | The same, but it [guesses an end](#carrying-on-after-a-broken-literal) where there's none. It fails only if there's no quote at `at` |
| `literal.mistakes()` | Every bad escape and every line that lacks the margin, and from `parse_forgiving`, any broken holes and whether it's unfinished |
| `literal.expressions()` | The span of each hole's expression |
| `literal.plain_text()` | The value, if there are no holes or mistakes |
| `piece.source_of(offset)` | The source of the character at that byte of `piece.text` |
| `piece.source_of_range(start, end)` | The source of several characters, to underline part of a regex, say |
| `piece.characters()` | Each character, with its source |
| `span.text_in(source)` | The text at that span. It checks on every call that the span fits the source, and panics if it doesn't |

To parse a string that's nested in a hole, call `parse` at its quote, in the same source. Its own mistakes are reported then, and not with the literal around it. Nesting has no limit.

[demo/main.stet](demo/main.stet) is a tiny language that evaluates nested strings, and reports mistakes by line and column. Build it with `stet build demo/main.stet -o tmp/demo`, and run `tmp/demo`, or `tmp/demo '"Hi ${guest}"'`.

## Describing a language
A `Syntax` has `styles`, and the `brackets` and `comments` that can appear in a hole. The brackets are `()`, `[]` and `{}` unless you list others. A `Style` has its `open` and `close` quotes, and any `escapes` and `holes`. Its `lines` are `:single` if its text can't have a line break, `:verbatim` if it keeps its indentation, and `:margin` if that's removed.

A *marker* is any text that the parser looks for, such as a quote, a bracket or the start of an escape. Where several match, the longest wins, so `"""` can stand beside `"`, `\(` beside `\`, and `{{` beside `{`. [NOTES.md](NOTES.md) has the finer rules for markers in a hole, bad escapes, margins and trimming.

### Escapes
An `Escape` is a marker and one of these meanings. `common_escapes()` has the usual ones.

| Meaning | Marker | What it does |
|-|-|-|
| `:char('\t')` | `\t`, or a doubled quote | Stands for that character |
| `:nul` | `\0` | Stands for NUL, but with a digit from 0 to 7 after it, the two are an unknown escape |
| `:hex(2)` | `\x` | Reads that many hex digits, as a code point |
| `:hex_until("}")` | `\u{` | Reads hex digits up to a closing marker |
| `:utf16` | `\u` | Reads four hex digits, and joins a surrogate pair |
| `:line_join` | `\` | At the end of a line, joins it to the next |
| `:kept` | `\"` | Stays as it's written, but doesn't close the literal |
| `:unknown` | `\` | With the next character, is a bad escape |
| `:lone` | `$` in Dart | Is the mistake `:lone_marker` by itself, and what follows is read as usual |

### Margins
In a `:margin` style, a closing quote that's alone on its line sets the *margin*, which is the spaces and tabs before it. The margin is removed from each line, and so is the line break before the closing quote. The opening quote's line is dropped if the rest of it is blank.

### Trimming the ends of lines
Spaces at the end of a line can't be seen, and editors often strip them. If you give a style `trims_line_ends: true`, each line of its value loses the spaces and tabs at its end, in both parses. That works in `:margin` and `:verbatim` styles, raw ones too, and does nothing in a `:single` one.
- A line ends at an LF or CR LF in the literal's own text. That includes the opening quote's line, and the last line before a closing quote that sets a margin. `\n` ends no line.
- A line that has only spaces and tabs becomes empty, even if it goes beyond the margin.
- Spaces and tabs stay if a hole, an escape, a line join or the closing quote follows them on their line. An unfinished literal's end counts as a closing quote.
- An escape is never trimmed, so write `\t` or `\x20` for a tab or a space that's meant. Other characters, such as a no-break space, always stay.
- A hole's code isn't trimmed, and a nested string follows its own style.
- What's left keeps its spans, so a line break doesn't take in the spaces that stood before it. The literal's end, margin, holes and mistakes never change.

### Names in a hole
No marker in a hole starts in the middle of a name, so `fur"x"` doesn't hold the raw string `r"x"`. A name has ASCII letters, digits and underscores, and whatever you list in `name_characters`. Use `CharRange { first: '\'', last: '\'' }` for `x'`, or `CharRange { first: '\u{c0}', last: '\u{10ffff}' }` for `für`. Ranges include both ends, and may overlap and come in any order.

### Syntaxes that are refused
`Parser.new` fails for these reasons, and spells any marker that it names just as your syntax does.
- A marker is empty, starts with a space or a tab, or has a line break.
- A marker has two meanings in one place. One place is a style's text, with its closing quote, holes and escapes. Another is the inside of a nesting comment. All the markers that open a string, a bracket or a comment share a third, so a style that opens with `[` needs `brackets` without it. Listing a marker twice counts as two meanings, though a `:line_join` can share its marker with something else.
- A `:hex_until` escape's closing marker starts with a hex digit.
- A range of `name_characters` runs backwards, or holds a space, a tab, a CR or an LF.

## Carrying on after a broken literal
A literal is *broken* if `parse` finds no end for it. An editor, or a compiler that reports more than one error, can call `parse_forgiving` instead. It returns just what `parse` does if that succeeds. Otherwise the literal has `:unfinished_literal` or `:broken_hole` among its mistakes, so it has no `plain_text()`.

```stet
import local/interpolated { Pair, Parser, Style, Syntax, common_escapes }

fn main() {
  holes: List<Pair> = [Pair { open: `${`, close: "}" }]
  parser = Parser.new(Syntax {
    styles: [Style { open: `"`, close: `"`, escapes: common_escapes(), holes }],
  })

  source = [`say("Hi ${name");`, `say("Bye \q`, `say("${a}");`].join("\n")
  var at = 0
  while at < source.size {
    if not parser.opens_at(source, at) {
      at += 1  // A real lexer reads its other tokens here.
      continue
    }

    literal = parser.parse_forgiving(source, at)
    Console.print(literal.span.text_in(source))
    for mistake in literal.mistakes() {
      Console.print("  {mistake.problem} at byte {mistake.span.start}")
    }

    at = literal.span.end
  }
}
```
```text
"Hi ${name"
  broken hole at byte 14
"Bye \q
  unknown escape at byte 27
  unfinished literal at byte 29
"${a}"
```
**A literal is unfinished** if its text meets the end of the source, or a line break that a `:single` style forbids. It ends just before that. It also ends as unfinished at the end of its twentieth broken hole, whatever follows. Its last part is `:unfinished_literal`, with an empty span at its end, and it's decoded as if a closing quote that sets no margin stood there.

**A hole in a broken literal is broken** if the strict rules give it no end, or if, in a `:single` style, it has a line break outside its nested strings and comments. It comes back as a hole, followed by `:broken_hole` with an empty span at its end. The text goes on from there by the usual rules, so a longer marker can win over a closing quote that the hole ended at.

In a broken hole, nested strings and comments that have an end are passed over whole. A closing bracket that isn't due is plain code, which is read a word or a character at a time, so a stray `|}` ends a hole that `}` closes. The hole ends at the first of these:
- It ends at its closing marker, even inside open brackets. But there an opener or the bracket's own closer wins, even if it's shorter, so `}}` doesn't end a hole in `{a}}`.
- It ends just before a line break, or at the end of the source. So its later lines are text in a multi-line style, and are left to your lexer in a single-line one.
- It ends at a nested string or comment that has no end. If the literal's closing quote is written where that opens, the hole ends just before it, and otherwise it takes the rest of that line. A string opens at its prefix, so if `r"` is a style, the hole in `"${r");` takes the rest of the line.

## Limits
Some literals can't be described.
- Octal isn't decoded, so with `common_escapes()`, `\012` is the unknown escape `\01` and a `2`. Named escapes have to be listed one by one.
- There are no holes without a closing marker (`$name`), and no heredocs. For Rust's `r#"…"#`, list a style for each number of `#` that you allow.
- A line join keeps the next line's indentation beyond any margin.

Some can end in the wrong place, and no mistake need be reported.
- A hole is scanned for your strings, brackets and comments alone. So a quote or a comment's marker counts even in a regex literal, or in a format such as `{x:#x}` or `{x:'>9}`.
- Your name characters have to suit your language, since a listed character counts as a letter even in a marker. Leave `“` out of your ranges if `f“x”` should hold a string, and `⟩` if it should close a hole in `x⟩`.
- An unknown escape or hex digits can take the start of another marker. If `$` is `:unknown`, then `"5$"` is never closed, and the only mistake in `"$\q"` is `$\`. Likewise `\x` takes the `E` of a closing `EOF`, and `\0` takes any octal digit. So give `:lone` to a marker that's wrong by itself.
- If `"Hi ${name` is left open, but later code happens to close the hole and then the quote, both parses take it for a good literal.
- A broken literal's ends are guesses. In `f("${a", "b")`, the hole takes `", "` for a nested string. A closing quote that opens nothing, such as `>>`, is plain code in a hole.

Some take longer than you might expect.
- One call of `parse` takes time in proportion to the literal's size, so parsing every level of a nested one reads the innermost text once for each.
- One call of `parse_forgiving` may look as far as the end of the source, even if it returns a short literal. It takes time in proportion to the source at worst, so lexing a file that's full of broken literals can take time in proportion to the square of its size.
- Ranges of name characters are tried one by one, though a wide one costs no more than a narrow one. A long table of escapes is searched by halves, so those that a literal doesn't use cost it little.

## What's proved
The folder [definition/](definition) says what a literal means, from your `Syntax` and the source alone. It never runs, and calls none of the parser's code. The parser is proved to agree with it, for every source and every syntax that `Parser.new` accepts, so the proofs share the limits above.

A promise's title is also the comment on its claims in [interpolated.stet](interpolated.stet). A name in parentheses is a claim in [proved.stet](proved.stet), which states a rule by itself, and so would catch some slips in the definition.

- **Syntaxes.** `Parser.new` refuses just the syntaxes that are listed above.
- **Opening quotes.** `opens_at` and `literal.style` follow the longest opening quote.
- **The end.** `parse` ends a literal at its true end, and fails only if it has none. It recognizes just the markers that you wrote for each place, and passes over whatever opens in a hole, so a brace or quote inside a nested string never closes the outer hole.
  - A literal that parses by itself is passed over whole when the scan of a hole reaches its quote, even if the hole is broken. The exception is where a bracket's or a comment's longer marker is recognized there, or a closing marker that's due and is at least as long. (`nested_literal_is_passed_over`, `nested_literal_ends_no_broken_hole`)
  - A name is passed over whole when the strict scan of a hole reaches it, unless a marker is recognized at its start. (`name_is_passed_over`)
  - A hole ends when that scan reaches a closing marker that has any character that a name can't have, whatever follows. The exception is where a longer quote, bracket or comment opens there. (`closer_ends_its_hole`)
- **The parts.** From `parse`, they hold exactly what's written, less the margin and whatever is trimmed. Ordinary text comes out with each character mapped to itself, a line break as LF, an escape as what it means, and a hole with both of its spans. Each bad escape in the literal's own text, and each line that lacks the margin, comes out as a mistake.
  - If a style's escapes are just `common_escapes()`, an octal escape is an unknown escape when the scan reaches it, unless the closing quote or a hole starts there. `\0` by itself doesn't count as one. (`octal_escape_is_never_text`)
  - In both parses, a `:lone` marker that's recognized is a mistake at just its own span, and hides no closing quote, hole or bad escape that follows it. (`lone_marker_hides_nothing`)
- **The margin.** From `parse`, `literal.margin` is the one that the closing quote sets.
- **Only whitespace is lost.** In both parses, a margin and trimming remove nothing but spaces, tabs and line breaks that are written as themselves.
  - A bad escape, or one that stands for a character, is never among those, so an escaped tab always survives. (`escape_is_never_whitespace`)
  - Trimming only takes a space or a tab that has nothing but more of those between it and a line break, and takes nothing in a style that doesn't ask for it. (`trimming_takes_only_stray_blanks`)
- **Spans.** In both parses, the spans of the characters, holes and mistakes are in order and never overlap. They lie between the quotes, or within the literal if it's broken. No piece of text is empty, or straight after another.
  - Every decoded character has exactly one span, which isn't empty, and which no other shares. (`sources_are_in_order`, with the claims of `source_of` in [parsing/piece.stet](parsing/piece.stet))
- **Failures.** Both parses fail with `:no_opening_quote` just where `opens_at` is false, and `parse_forgiving` fails in no other way. Any other failure's spans lie between `at` and where it stopped, and cut no character, so they're safe to pass to `text_in`.
- **A broken literal never passes for a good one.** `parse_forgiving` returns the strict literal if there is one, and otherwise reports an unfinished literal or a broken hole.
- **The guesses.** A broken literal ends where the rules above say, and has nothing left that trimming should have taken. In a `:single` or `:verbatim` style, it has exactly the characters, holes and mistakes that it should, each at its own span.
- **A lexer can always carry on.** A literal from `parse_forgiving` ends at or after the end of its opening quote, within the source, and cuts no character or CR LF.
- **No crash or hang.** Both parses always end, and never panic, short of running out of memory.

The claims of `mistakes`, `expressions` and `plain_text`, in [parsing/literal.stet](parsing/literal.stet), say that they agree with the parts. Those of `characters` and `source_of_range`, in [parsing/piece.stet](parsing/piece.stet), say that they agree with `source_of`.

## What's only tested
- No proof shows that the definition says what this page and NOTES.md do, so a slip that's in both it and the parser could pass.
- The reason that `Parser.new` gives for refusing a syntax is only tested, and so is the marker or range that it names.
- The same goes for which opener, closer and stopping place a failure of `parse` names, and whether it's `:unclosed` or `:mismatched`.
- A broken literal's `literal.margin` is only tested. In a `:margin` style, so are just which whitespace it loses, which of its lines are reported for lacking the margin, and that nothing else is added.
- Only tests compare two parsers, to show that trimming changes no end, margin, hole or mistake. The definition of those never asks whether a style trims.
- What else `common_escapes()` holds, what the default brackets are, and how long a call takes are only tested.

Beside their examples, the tests compare the results and failures of both parses with those of a slow, separate parser that cuts the margin from the lines before it decodes anything. They do that on every short literal from a few fragments and on random nested ones in one usual syntax, and on random literals in random syntaxes. test/large.stet parses a million lines, escapes, holes, spaces to trim and levels of nesting, and as many brackets, holes, strings and comments that are left open. test/escape_tables.stet times tables of 30,000 escapes against short ones. test/importer.sh proves and runs three programs that import the package, two of which are the examples above.
