# Reviews

## 2027-01-07, at 4eba651
No literal was parsed against its rules. There's one small bug, in a refusal of `Parser.new`. Below, · stands for a space and ⏎ for LF.

### Bug: a line join that's listed twice is refused under the wrong marker
- **Input.** `Parser.new`, with one style `"`…`"` whose escapes are ``common_escapes() + [Escape { marker: `\`, meaning: :line_join }]``. An author who forgets that the common escapes have a line join would write that.
- **The right answer** is `:ambiguous_marker` with the text `\`. That's the marker that was listed twice, and it's the answer if the second one is `:unknown`.
- **What it did.** It failed with `:ambiguous_marker` and the text `\⏎`, which isn't in the syntax, and which no marker may be. The message breaks over two lines: `the marker '\⏎' has two meanings in the same place`.

### What was tried
- Both parses against a new model in Python, on 200,000 random literals in seven styles, with and without trimming. They had CR LF, lone CRs, markers that end in a blank, comments, nested strings and broken holes. Every end, margin, character and span agreed, and trimming took only spaces and tabs.
- Known answers: 3,000 text blocks compiled by javac, which trims too, 20,000 JSON strings, and 25,843 literals from Python's library. All agreed, but for six with octal escapes.
- Offsets that are negative, huge or inside a character, odd hex escapes, the twentieth broken hole, and the demo.
- test/large.stet, and nine more hostile literals at two sizes, up to 16 MB. One call's time grew in proportion. A literal of ten million one-letter lines (20 MB) took 1.6 s and about 1.5 GB.

### Known gaps that could hurt, for the owner to decide
README.md or NOTES.md names each of these, so they aren't counted as bugs. The first five report no mistake.
1. **An octal escape gives a wrong value.** With `common_escapes()`, `"\033[0m"` is a NUL and `33[0m`.
2. **A quote in a regex or a format hides a hole.** If `'` is a quote, `"${s.split(/'/)} and ${t.split(/'/)}"` has one hole and not two. So has Python's `f"{a:'>9} {b:'>9}"`.
3. **A stray space can still change a trimmed literal.** If `\` is a `:line_join` and isn't also `:unknown`, `a\·⏎b` is `a\⏎b`, and becomes `ab` once an editor strips the line. A `:kept` escape `\·` at a line's end changes too, which is NOTES.md's open question.
4. **A forgotten `}"` can take later code.** In `if a { say("Hi ${name⏎} else { say("Bye") }`, both parses give a good single-line literal that ends just before `Bye`.
5. **Name characters can hide a nested string.** With the range from U+00C0 up that README.md suggests, and `“` as a quote, the hole in `"${f“}”}"` ends at the first brace. With no range, and a style `r"`, `"${für"\"}"}"` ends two bytes early.
6. **`:unknown` can hide a bad escape,** though rule 4 in NOTES.md has no exception. If `$` is `:unknown`, `"$\q"` reports only `$\`.
7. **Lexing many broken literals is slow.** Calling `parse_forgiving` on each of 8,000 lines of `x = "Hi ${name` took 3.5 s, and on 32,000 lines (480 KB) it took 60 s. That matters to a service that reads strangers' code.
