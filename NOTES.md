# Notes

## Open questions about the spec
- **Does "every bad escape" include those of a string nested in a hole?** Taken as no. The caller parses each expression, and gets them when it calls the parser at that string's quote. Reporting them for the outer literal too would show each one twice.
- **What if a multi-line literal's closing quote isn't alone on its line?** Taken as setting no margin, so no indentation is removed. A language that forbids this can refuse a literal whose `margin` is none.
- **What if a line is indented less than the closing quote?** Taken as a mistake, which is returned among the parts as a bad escape is.

## Rules that must always hold
1. A brace or quote inside a nested string never closes the outer hole, however deep the nesting goes.
2. Margins are removed before escapes are decoded, so an escaped tab always survives.
3. Every decoded character maps to exactly one span of the source, which is the text that produced it. No two characters share any of it.
4. Every bad escape is reported, and none hides the ones after it.
5. No source text crashes the parser or makes it hang.
