# Notes

## Rules that must always hold
The first six are true of the strict parse and the forgiving one alike.
1. A brace or quote inside a nested string never closes the outer hole, however deep the nesting goes, however that string's quote is spelled, and whichever characters the syntax gives its names.
2. Margins are removed before escapes are decoded, so an escaped tab always survives. No escape is ever trimmed, be it `\t`, `\x20` or a `:kept` one that ends in a space or a tab, and the spaces and tabs before one stay.
3. Every decoded character maps to exactly one span of the source, which is the text that produced it. No two characters share any of it.
4. Every bad escape is reported, and none hides the ones after it. The one exception is that an unknown escape or hex digits can take the start of the next marker.
5. No source text crashes the parser or makes it hang.
6. A marker that's a mistake by itself never hides a closing quote, a hole or another bad escape that follows it.
7. The forgiving parse gives exactly the strict literal if there is one. Otherwise it has an unfinished literal or a broken hole among its mistakes, so a broken literal never passes for a good one.
8. A lexer can always carry on. The forgiving parse fails only where there's no opening quote. Its literal ends at or after the end of that quote, within the source, and cuts no character or CR LF.
9. Trimming never changes a literal's end, margin, holes or mistakes, in either parse.
10. With the common escapes, an octal escape never passes for good text, in either parse.

## Other rules
- LF and CR LF both end a line, and decode to LF in every style, raw ones too. A lone CR is an ordinary character.
- A hole may run over several lines, even in a single-line style, if the strict parse finds the literal's end. The margin doesn't apply to lines that start inside it.
- A closing quote that isn't alone on its line sets no margin, so no indentation is removed.
- The margin is matched exactly, so a tab doesn't stand for spaces. A blank line that lacks it is empty, and isn't a mistake. One that has it keeps whatever goes beyond it, unless the style trims.
- A line that lacks the margin is a mistake. It loses all its indentation, which is the mistake's span. That span is empty if the line has none.
- Text on the opening quote's line is kept as it's written, apart from any trimming, and needs no margin.
- A line that's joined to the one before still loses its margin. Joining the last line to the closing quote's is allowed, and adds nothing.
- Trimming goes by the lines of the source. Spaces before a line join stay even if the line that's joined on is blank.
- Trimming makes no line join of a `\` that only has spaces after it. With `common_escapes()`, that's still a bad escape, which takes the first space.
- A bad escape stands for no text. An unknown one takes the next character with it, even a quote, but never a line break. An incomplete one ends at its last hex digit, or at its own closing marker if it has no digits.
- A nested string's bad escapes are reported when that string is parsed, and not with the literal around it.
- `parse` reports no bad escapes for a literal that has no end.
- In a hole, a marker isn't recognized if it would start or end in the middle of a word, which is a run of ASCII letters, digits, underscores and the syntax's `name_characters`. So `or"x"` doesn't hold the raw string `r"x"`. A new word starts after each marker, so a hole that opens with `%e` does hold one in `%er"x"`.
- An opening quote may end in the middle of a word, in a hole too, since what follows it is text. So the quote `%q` opens a string in `%qabc;`, and the quote `text` opens one in `texture`.
- A hole's closing marker may also end in the middle of a word, if it has any character that a name can't have. So `%e` closes a hole in `%eb`, unless a longer marker is written there, but `end` closes nothing in `endpoint`. A bracket's closer never may, however it's spelled.
- In a hole, a marker that could both close what's open and open something new closes it, as the second bar of `|x|` does. Where that closer isn't recognized, because it would end in the middle of a word, an opening quote that's spelled like it opens its string.
- In a hole, a closing bracket that isn't due is only refused if no other marker matches there, even a shorter one. So `${x}}` is a hole and a brace, even if `}}` is a bracket.
- In a broken hole, a closing bracket that isn't due is read like any other plain code, a word or a character at a time. So a marker can start inside it: a stray `|}` ends a hole that `}` closes.
- Inside a broken hole's open brackets, an opener or the due closer wins over the hole's closing marker, even if it's shorter. So `}}` doesn't end a hole in `{a}}`.
- A nested string opens at its prefix. So if `r"` is a style, the broken hole in `"${r");` takes the rest of the line.
- The text after a broken hole is read as usual, so a longer marker still wins over the closing quote that the hole ended at.
