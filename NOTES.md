# Notes

## Open questions about the spec
- **Does "every bad escape" include those of a string nested in a hole?** Taken as no. The caller parses each expression, and gets them when it calls the parser at that string's quote. Reporting them for the outer literal too would show each one twice.
- **What if a multi-line literal's closing quote isn't alone on its line?** Taken as setting no margin, so no indentation is removed. A language that forbids this can refuse a literal whose `margin` is none.
- **What if a line is indented less than the closing quote?** Taken as a mistake, which is returned among the parts as a bad escape is.
- **If a marker ends with a letter, is that letter part of the next word in a hole?** Taken as no. The caller's lexer starts afresh after a hole's opener or a nested string's closer, and would find a string there, so rule 1 needs the parser to find it too.
- **Which characters can a name in a hole have?** Taken as ASCII letters, digits and underscores. So `für"x"` and `$r"x"` hold the raw string `r"x"`, though `fur"x"` doesn't, and `"${für"\"}"}"` ends early. That breaks rule 1 for a language that has such names and lets a string follow one. A Syntax could list its names' characters, which could cover `x'` too.
- **Can a letter follow a hole's closing marker that ends with one?** Taken as no, so that `end` doesn't close a hole in `endpoint`. But then `"%s a %eb%s c %e"` has one hole, and not two. A marker that isn't wholly a word could be let off.
- **In a hole, does a quote that's a whole word open a string at the start of a longer name?** Taken as yes, since `opens_at` says so, and rule 1 needs the two to agree. So with the quote `text`, a hole can't use the name `texture`. Otherwise no such literal's text could start with a letter.
- **Can a bad escape take the start of another marker?** Taken as yes. If `$` is `:unknown`, then `"5$"` is never closed, and the only mistake in `"$\q"` is `$\`. Likewise `\x` takes the `E` of a closing `EOF`. Stopping at any marker would instead end a literal at the quote of an unknown `\"`.
- **Does "every bad escape" include those of a literal that has no end?** Taken as no, since `parse` fails, and what it read may not be the literal's text. An editor might want them anyway.

## Rules that must always hold
1. A brace or quote inside a nested string never closes the outer hole, however deep the nesting goes.
2. Margins are removed before escapes are decoded, so an escaped tab always survives.
3. Every decoded character maps to exactly one span of the source, which is the text that produced it. No two characters share any of it.
4. Every bad escape is reported, and none hides the ones after it.
5. No source text crashes the parser or makes it hang.

## Other rules
- LF and CR LF both end a line, and decode to LF in every style, raw ones too. A lone CR is an ordinary character.
- A hole may run over several lines, even in a single-line style. The margin doesn't apply to lines that start inside it.
- The margin is matched exactly, so a tab doesn't stand for spaces. A blank line that lacks it is empty, and isn't a mistake. One that has it keeps whatever goes beyond it.
- A line that lacks the margin loses all its indentation, which is the mistake's span. That span is empty if the line has none.
- Text on the opening quote's line is kept as it's written, and needs no margin.
- A line that's joined to the one before still loses its margin. Joining the last line to the closing quote's is allowed, and adds nothing.
- A bad escape stands for no text. An unknown one takes the next character with it, even a quote, but never a line break. An incomplete one ends at its last hex digit, or at its own closing marker if it has no digits.
- In a hole, a marker isn't recognized if it would start or end in the middle of a word of ASCII letters, digits and underscores. So `or"x"` doesn't hold the raw string `r"x"`. A new word starts after each marker, so a hole that opens with `%e` does hold one in `%er"x"`.
- An opening quote may end in the middle of a word, in a hole too, since what follows it is text. So the quote `%q` opens a string in `%qabc;`.
- In a hole, a marker that could both close what's open and open something new closes it, as the second bar of `|x|` does.
- In a hole, a closing bracket that isn't due is only refused if no other marker matches there, even a shorter one. So `${x}}` is a hole and a brace, even if `}}` is a bracket.
