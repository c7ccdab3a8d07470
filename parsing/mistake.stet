import ./span { Span }

// Something in a literal that stands for no text. It doesn't stop the rest from being parsed.
pub data Mistake { problem: Problem, span: Span }

pub type Problem =
  | unknown_escape  // Such as `\q`.
  | malformed_escape  // It lacks digits or its closing marker, as `\x4` and `\u{41` do.
  | not_a_character  // Its number is above 10FFFF, or is half of a surrogate pair.
  | missing_margin  // A line doesn't start with the margin. The span is its indentation, if any.
  | lone_marker  // Its meaning is `:lone`. The span is just the marker.
  | unfinished_literal  // `parse_forgiving` ended it with no closing quote. The span is empty.
  | broken_hole  // `parse_forgiving` guessed the end of the hole before this. The span is empty.

// True if the problem says that an end was guessed.
pub spec fn Problem.is_guess(self) -> Bool { self is :unfinished_literal | :broken_hole }

Problem is Shown {
  fn text(self) -> Text {
    match self {
      :unknown_escape => "unknown escape"
      :malformed_escape => "this escape is incomplete"
      :not_a_character => "this escape's number isn't a Unicode character"
      :missing_margin => "this line doesn't start with the closing quote's indentation"
      :lone_marker => "this can't stand by itself in a string"
      :unfinished_literal => "unfinished literal"
      :broken_hole => "broken hole"
    }
  }
}
