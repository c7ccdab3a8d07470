# Reviews

## 2027-01-07, at 4eba651
No literal was parsed against its rules. There's one small bug, in a refusal of `Parser.new`. Below, · stands for a space and ⏎ for LF.

### Bug: a line join that's listed twice is refused under the wrong marker
- **Input.** `Parser.new`, with one style `"`…`"` whose escapes are ``common_escapes() + [Escape { marker: `\`, meaning: :line_join }]``. An author who forgets that the common escapes have a line join would write that.
- **The right answer** is `:ambiguous_marker` with the text `\`. That's the marker that was listed twice, and it's the answer if the second one is `:unknown`.
- **What it did.** It failed with `:ambiguous_marker` and the text `\⏎`, which isn't in the syntax, and which no marker may be. The message breaks over two lines: `the marker '\⏎' has two meanings in the same place`.

### What was tried
- Both parses against a new model in Python, on 200,000 random literals in seven styles, with and without trimming. They had CR LF, lone CRs, markers that end in a blank, comments, nested strings and broken holes. Every end, margin, character and span agreed, and trimming took only spaces and tabs.
- Known answers: 3,000 text blocks compiled by javac, which trims too, 20,000 JSON strings, and 25,843 literals from Python's library. All agreed, but for six with octal escapes.
- Offsets that are negative, huge or inside a character, odd hex escapes, the twentieth broken hole, and the demo.
- test/large.stet, and nine more hostile literals at two sizes, up to 16 MB. One call's time grew in proportion. A literal of ten million one-letter lines (20 MB) took 1.6 s and about 1.5 GB.

### Known gaps that could hurt, for the owner to decide
README.md or NOTES.md names each of these, so they aren't counted as bugs. The first five report no mistake.
1. **An octal escape gives a wrong value.** With `common_escapes()`, `"\033[0m"` is a NUL and `33[0m`.
2. **A quote in a regex or a format hides a hole.** If `'` is a quote, `"${s.split(/'/)} and ${t.split(/'/)}"` has one hole and not two. So has Python's `f"{a:'>9} {b:'>9}"`.
3. **A stray space can still change a trimmed literal.** If `\` is a `:line_join` and isn't also `:unknown`, `a\·⏎b` is `a\⏎b`, and becomes `ab` once an editor strips the line. A `:kept` escape `\·` at a line's end changes too, which is NOTES.md's open question.
4. **A forgotten `}"` can take later code.** In `if a { say("Hi ${name⏎} else { say("Bye") }`, both parses give a good single-line literal that ends just before `Bye`.
5. **Name characters can hide a nested string.** With the range from U+00C0 up that README.md suggests, and `“` as a quote, the hole in `"${f“}”}"` ends at the first brace. With no range, and a style `r"`, `"${für"\"}"}"` ends two bytes early.
6. **`:unknown` can hide a bad escape,** though rule 4 in NOTES.md has no exception. If `$` is `:unknown`, `"$\q"` reports only `$\`.
7. **Lexing many broken literals is slow.** Calling `parse_forgiving` on each of 8,000 lines of `x = "Hi ${name` took 3.5 s, and on 32,000 lines (480 KB) it took 60 s. That matters to a service that reads strangers' code.

## 2027-01-08, at fec59d3
This review looked at what the last one left: odd and large syntaxes, the details of failures, and holes in real languages. There's one new bug, which takes an unusual syntax. The line join's bug above is still there.

### Bug: a nested string is missed if its quote is also the hole's closer, and runs into a word
- **Input.** A style `"`…`"` has holes from `` ` `` to `'`, a second style is `'`…`'`, and `name_characters` lists `'`. `Parser.new` accepts that. Parse ``"`f·'a·'·'!"`` at byte 0.
- **The right answer** is the hole 1..10, with the expression `f·'a·'·`, and the text `!`. By NOTES.md, the `'` at byte 4 can't close the hole, since it could be a name and would end in the middle of the word `'a`. But an opening quote may end there, so it opens the string `'a·'`, which does parse at byte 4. Rule 1 says that no quote in that string closes the hole, whichever characters names have.
- **What it did.** That `'` neither closes nor opens anything, and the nested string's closing quote ends the hole. Both parses give the hole 1..8, with the expression `f·'a·`, the text `·'!`, and no mistake.
- **It needs no name characters.** With holes from `%do` to `end`, and a style `end`…`;`, `parse` fails on `"%do·endx};·end!"` with `:mismatched`, at the brace inside the nested string. If that style opens with `en`, the same source parses.
- The claim that a nested literal is passed over whole leaves this case out. README.md calls it proved that markers are recognized with just the exceptions in NOTES.md, and this isn't one of those.

### What was tried
- `Parser.new` on 60,000 random syntaxes, half of them unusable. Each refusal named a real fault, apart from the line join's.
- 180,000 sources in 9,000 of those syntaxes, against a scanner written in Python from the rules. Every end agreed, and so did each failure's kind, opener, closer, stopping place and hole, but for the bug above.
- One change at a time, on the same sources and in both parses. Shuffling the syntax's lists, writing CR LF for LF and putting text before the literal changed no value or mistake. Switching trimming changed only text.
- Known answers with holes. 3,000 nested strings run by bash and 3,000 by Tcl all had the same value. Of 11,856 f-strings in Python's library and packages, all had the same text and holes, but for 21 with octal or named escapes. I didn't compare the 47 like `{x=}`, to which Python adds text.
- Lexing 400,000 literals in one file took under 0.2 s, whether they were good, unfinished, had a stray bracket or were `"Hi ${name");`. `source_of_range` at every byte of a 3 MB piece took 0.15 s.
- From an importing project, a parser as a `const`, and one that 2,000 tasks share.

### More gaps that could hurt, for the owner to decide
None of these breaks a written rule, so they aren't counted as bugs.
1. **`\x` gives a code point, and not a byte.** With `common_escapes()`, `"caf\xc3\xa9"` is `cafÃ©`, with no mistake. In C it's `café`.
2. **A line join keeps the next line's indentation,** unless a margin takes it. `"a\⏎····b"` is `a····b`, as in bash. In Rust it's `ab`, and no `Meaning` gives that.
3. **A comment's marker in a format or a regex hides the hole's end,** as a quote there does. With `#` as a line comment, 19 more of those f-strings were refused, such as `f"<Task status object at {id(self):#x}>"`. With `//`, so is `${s.split(/\//)}`.
4. **A long table of escapes slows every escape and line break.** With 2,032 HTML entities as `:char` escapes, 1 MB of `&lt;` took 0.5 s, against 6 ms with one. Listing 33,649 Unicode names, to stand in for `\N{…}`, made 20,000 copies of `"abc\n"` take 2.9 s.
