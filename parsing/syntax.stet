// How a language writes its strings. A marker is any text that the parser looks for, such as a
// quote. Where several markers match at one place, the longest wins.

pub data Syntax {
  styles: List<Style>,      // Any of these can be nested in a hole.
  brackets: List<Pair> = [  // These have to balance in a hole, and it can't end inside them.
    Pair { open: "(", close: ")" },
    Pair { open: "[", close: "]" },
    Pair { open: "\{", close: "}" },
  ],
  comments: List<Comment> = [],  // In a hole, these hide the quotes and brackets inside them.

  // What a name in a hole can have, besides ASCII letters, digits and underscores. The ranges may
  // overlap, and come in any order.
  name_characters: List<CharRange> = [],
}

// The characters from `first` to `last`, including both.
pub data CharRange { first: Char, last: Char }

internal fn CharRange.has(self, char: Char) -> Bool { @first <= char <= @last }

pub type Comment =
  | line(Text)           // It runs from this marker to the end of the line.
  | block(Pair)          // It ends at the first closing marker, as in C.
  | nesting_block(Pair)  // It can contain others of its kind, as in Rust.

pub data Pair { open: Text, close: Text }

// One kind of string literal.
pub data Style {
  open: Text,  // This includes any prefix, as in `r"`.
  close: Text,
  lines: Lines = :single,
  escapes: List<Escape> = [],  // A raw string has none.
  holes: List<Pair> = [],      // The markers around an expression, such as `${` and `}`.

  // Removes the spaces and tabs before each line break in the text. An escape is never removed.
  trims_line_ends: Bool = false,
}

// The marker is all of the escape's fixed start, such as `\n`, `\u{` or a doubled quote.
pub data Escape { marker: Text, meaning: Meaning }

pub type Meaning =
  | char(Char)
  | nul  // It's a NUL, but with a digit from 0 to 7 after it, the two are a bad escape.
  | hex(DigitCount)  // Exactly this many hex digits follow, as in `\x41`.
  | hex_until(Text)  // One or more hex digits follow, and then this marker, as in `\u{41}`.
  | utf16  // Four hex digits follow. A surrogate pair of these is one character, as in JSON.
  | line_join  // It only matches at the end of a line, and removes itself and the line break.
  | kept  // It stays as it's written, but closes and opens nothing, like `\"` in Python's r"…".
  | unknown  // With the next character on its line, it's a bad escape. Give this to `\`.
  | lone  // It's a mistake by itself, like `$` in Dart, and what follows is read as usual.

pub type DigitCount = u8 where it >= 1

pub type Lines =
  | single    // A line break in the text means that the literal was never closed.
  | verbatim  // Line breaks and indentation are kept.
  | margin    // The closing quote's indentation is removed from each line, as in Swift.

// Why a Syntax can't be used.
pub type SyntaxError =
  | invalid_marker(Text)      // It's empty, starts with a space or a tab, or has a line break.
  | ambiguous_marker(Text)    // It has two meanings in the same place.
  | closer_like_digit(Text)   // It closes an escape's hex digits, but starts with one.
  | invalid_range(CharRange)  // It runs backwards, or holds a space, a tab, a CR or an LF.

SyntaxError is Shown {
  fn text(self) -> Text {
    match self {
      :invalid_marker(marker) =>
        "the marker '{marker}' is empty, starts with a space or a tab, or has a line break"
      :ambiguous_marker(marker) => "the marker '{marker}' has two meanings in the same place"
      :closer_like_digit(marker) =>
        "the marker '{marker}' starts with a hex digit, so it can't close an escape's digits"
      :invalid_range(range) => {
        ends = "{code_point_name(range.first)} to {code_point_name(range.last)}"
        "the range from {ends} runs backwards, or holds a space, a tab, a CR or an LF"
      }
    }
  }
}

// A range's ends are often characters that don't print.
fn code_point_name(char: Char) -> Text { "U+{Int(char).hex(4).upper_ascii()}" }
