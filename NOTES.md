# Notes

## Rules that must always hold
The first six are true of the strict parse and the forgiving one alike.
1. A brace or quote inside a nested string never closes the outer hole, however deep the nesting goes, however that string's quote is spelled, and whichever characters the syntax gives its names.
2. Margins are removed before escapes are decoded, so an escaped tab always survives. No escape is ever trimmed, be it `\t`, `\x20` or a `:kept` one that ends in a space or a tab, and the spaces and tabs before one stay.
3. Every decoded character maps to exactly one span of the source, which is the text that produced it. No two characters share any of it.
4. Every bad escape is reported, and none hides the ones after it. The one exception is that an unknown escape or hex digits can take the start of the next marker.
5. No source text crashes the parser or makes it hang.
6. A marker that's a mistake by itself never hides a closing quote, a hole or another bad escape that follows it.
7. The forgiving parse gives exactly the strict literal if there is one. Otherwise it has an unfinished literal or a broken hole among its mistakes, so a broken literal never passes for a good one.
8. A lexer can always carry on. The forgiving parse fails only where there's no opening quote. Its literal ends at or after the end of that quote, within the source, and cuts no character or CR LF.
9. Trimming never changes a literal's end, margin, holes or mistakes, in either parse.
10. With the common escapes, an octal escape never passes for good text, in either parse.

## Other rules
README.md has the main rules, and all of those for broken holes.
- **Line breaks.** LF and CR LF both end a line, and decode to LF in every style, raw ones too. A lone CR is an ordinary character.
- **Holes over several lines.** A hole may run over several lines, even in a single-line style, if the strict parse finds the literal's end.
- **Where a margin applies.** It's removed from each line that starts in the literal's own text, even one that's joined to the line before, but not from the opening quote's line or one that starts inside a hole. If the closing quote isn't alone on its line, no indentation is removed. Joining the last line to the closing quote's is allowed, and adds nothing.
- **Matching a margin.** It's matched exactly, so a tab doesn't stand for spaces. A line that has it keeps whatever goes beyond it, even if it's blank, unless the style trims. A line that lacks it loses all its indentation, and is a mistake unless it's blank. The mistake's span is that indentation, which may be empty.
- **Trimming and line joins.** Trimming goes by the lines as they're written. So spaces before a line join stay even if the line that's joined on is blank, and a `\` that only has spaces after it joins nothing.
- **Bad escapes.** A bad escape stands for no text, and `parse` reports none for a literal that has no end. An unknown one takes the next character with it, even a quote or a space, but never a line break. An incomplete one ends at its last hex digit, or at its own closing marker if it has no digits.
- **Words in a hole.** A word is a run of the characters that a name can have, and a new one starts after each marker, so a hole that opens with `%e` holds the raw string in `%er"x"`. A marker isn't recognized if it would start or end in the middle of a word. But two kinds may end there, since text follows them:
  - An opening quote may, so the quote `%q` opens a string in `%qabc;`, and the quote `text` opens one in `texture`.
  - A hole's closing marker may, if it has any character that a name can't have. So `%e` closes a hole in `%eb`, unless a longer marker is written there, but `end` closes nothing in `endpoint`. A bracket's closer never may, however it's spelled.
- **Closers in a hole.** A marker that could both close what's open and open something new closes it, as the second bar of `|x|` does. Where that closer isn't recognized, because it would end in the middle of a word, an opening quote that's spelled like it opens its string. A closing bracket that isn't due is only refused if no other marker matches there, even a shorter one. So `${x}}` is a hole and a brace, even if `}}` is a bracket.
