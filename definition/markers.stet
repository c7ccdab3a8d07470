// Which marker is recognized at each place.

import ../parsing/syntax { CharRange, Comment, Escape, Meaning, Pair, Style, Syntax }
import ./words { is_inside_word, is_word, name_letters }

// The innermost thing that's open. Holes and brackets both hold code.
pub spec type Place =
  | string(Style)
  | code(closer: List<u8>, is_hole: Bool)
  | comment(pair: Pair, nests: Bool)

pub spec data Marker { text: List<u8>, role: Role, may_end_in_word: Bool = false }
pub spec type Role = close | open(Place) | escape(Meaning) | stray_closer | line_comment

// The style whose opening quote is at `at`.
pub spec fn style_at(syntax: Syntax, source: [u8], at: Int) -> Style? {
  quote = try longest_at(quotes(syntax), source, at, letters: [])
  if quote.role is :open(:string(style)) { style } else { none }
}

// The marker that's recognized at `at`.
pub spec fn marker_at(syntax: Syntax, place: Place, source: [u8], at: Int) -> Marker? {
  opaque

  claim if result is some(marker) { marker.is_at(source, at, letters_in(syntax, place)) }

  longest_at(markers_in(syntax, place), source, at, letters_in(syntax, place))
    else first_at(stray_closers(syntax, place), source, at, letters_in(syntax, place))
}

// The characters that make up a word. Only code has words.
pub spec fn letters_in(syntax: Syntax, place: Place) -> [CharRange] {
  if place is :code(_, _) { name_letters(syntax.name_characters) } else { [] }
}

// The closer comes first, so where it's recognized, it wins over an opener that's spelled like it.
pub spec fn markers_in(syntax: Syntax, place: Place) -> [Marker] {
  [closer_of(syntax, place)] + inner_markers(syntax, place)
}

pub spec fn inner_markers(syntax: Syntax, place: Place) -> [Marker] {
  match place {
    :string(style) =>
      code_openers(style.holes, is_hole: true) + style.escapes.flat_map(escape_markers)
    :code(_, _) => openers(syntax)
    :comment(_, false) => []
    :comment(pair, true) => [Marker { text: pair.open, role: :open(place) }]
  }
}

pub spec fn stray_closers(syntax: Syntax, place: Place) -> [Marker] {
  if place is not :code(_, _) { return [] }
  syntax.brackets.map(pair => Marker { text: pair.close, role: :stray_closer })
}

// All that can be opened in code.
pub spec fn openers(syntax: Syntax) -> [Marker] {
  quotes(syntax)
    + code_openers(syntax.brackets, is_hole: false)
    + syntax.comments.map(comment_opener)
}

// What follows an opening quote is text, so the quote never runs into a word of code.
pub spec fn quotes(syntax: Syntax) -> [Marker] {
  syntax.styles.map(style => Marker {
    text: style.open,
    role: :open(:string(style)),
    may_end_in_word: true,
  })
}

pub spec fn code_openers(pairs: [Pair], is_hole: Bool) -> [Marker] {
  pairs.map(pair => Marker { text: pair.open, role: :open(:code(pair.close, is_hole)) })
}

pub spec fn comment_opener(comment: Comment) -> Marker {
  match comment {
    :line(text) => Marker { text, role: :line_comment }
    :block(pair) => Marker { text: pair.open, role: :open(:comment(pair, false)) }
    :nesting_block(pair) => Marker { text: pair.open, role: :open(:comment(pair, true)) }
  }
}

pub spec fn escape_markers(escape: Escape) -> List<Marker> {
  role = Role.escape(escape.meaning)
  if escape.meaning is not :line_join { return [Marker { text: escape.marker, role }] }
  [Marker { text: escape.marker + "\n", role }, Marker { text: escape.marker + "\r\n", role }]
}

pub spec fn closer_of(syntax: Syntax, place: Place) -> Marker {
  match place {
    :string(style) => closing(style.close)
    :code(closer, is_hole) => code_closing(syntax, closer, is_hole)
    :comment(pair, _) => closing(pair.close)
  }
}

pub spec fn closing(text: [u8]) -> Marker { Marker { text, role: :close } }

// Any text can follow a hole, unless the closer and that text would make one name.
pub spec fn code_closing(syntax: Syntax, text: [u8], is_hole: Bool) -> Marker {
  could_be_name = is_word(name_letters(syntax.name_characters), text)
  Marker { ..closing(text), may_end_in_word: is_hole and not could_be_name }
}

// If several are as long, this is the first of them.
pub spec fn longest_at(markers: [Marker], source: [u8], at: Int, letters: [CharRange]) -> Marker? {
  opaque

  claim if result is some(found) { markers.has(found) and found.is_at(source, at, letters) }
  claim every marker in markers {
    if marker.is_at(source, at, letters) {
      result is some(found) and marker.text.size <= found.text.size
    }
  }

  first = try markers.first()
  rest = longest_at(markers[1..], source, at, letters)
  is_longest = first.text.size >= (rest?.text.size else 0)
  if first.is_at(source, at, letters) and is_longest { first } else { rest }
}

pub spec fn first_at(markers: [Marker], source: [u8], at: Int, letters: [CharRange]) -> Marker? {
  markers.first_where(marker => marker.is_at(source, at, letters))
}

pub spec fn Marker.is_at(self, source: [u8], at: Int, letters: [CharRange]) -> Bool {
  end = at + @text.size
  at < end
    and appears_at(source, @text, at)
    and (@may_end_in_word or not is_inside_word(letters, source, end))
}
