// How a language writes its strings. A marker is any text that the parser looks for, such as a
// quote. Where several markers match at one place, the longest wins.

pub data Syntax { styles: List<Style> }

// One kind of string literal.
pub data Style {
  open: Text,  // This includes any prefix, as in `r"`.
  close: Text,
  lines: Lines = :single,
}

pub type Lines =
  | single    // A line break in the text means that the literal was never closed.
  | verbatim  // Line breaks and indentation are kept.

// Why a Syntax can't be used.
pub type SyntaxError =
  | invalid_marker(Text)    // It's empty, starts with a space or a tab, or has a line break.
  | ambiguous_marker(Text)  // It has two meanings in the same place.

SyntaxError is Shown {
  fn text(self) -> Text {
    match self {
      :invalid_marker(marker) =>
        "the marker '{marker}' is empty, starts with a space or a tab, or has a line break"
      :ambiguous_marker(marker) => "the marker '{marker}' has two meanings in the same place"
    }
  }
}
