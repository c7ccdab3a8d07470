// The promises that README.md gives by name, in its order. Most are about definition/, which the
// parser is proved to follow. The other promises are about one call, so they're the claims of the
// public functions, in interpolated.stet, parsing/literal.stet and parsing/piece.stet.

part parsing/proofs/proved

import ./definition/ends { Range, closer_from }
import ./definition/guesses { broken_hole_limit, guess_from, guessed_closer }
import ./definition/items { Item, code_point_at, element_at, items_from }
import ./definition/literals { after_trimming, true_end }
import ./definition/margins { blanks_end, is_blank }
import ./definition/markers { Place, escape_markers, marker_at, markers_in, style_at }
import ./definition/steps { Scope, line_break_size, marked_step }
import ./definition/syntaxes { is_usable }
import ./definition/words
import ./interpolated { Escape, Piece, Span, Style, Syntax, common_escapes }
import ./parsing/span

// A literal that parses by itself is passed over whole in a hole or a bracket, so nothing in it can
// close that. Only another kind of marker, that's recognized and is as long, can hide its quote.
pub proof fn nested_literal_is_passed_over(
  syntax: Syntax,
  source: Str,
  at: Int,
  closer: Str,
  is_hole: Bool,
) {
  require is_usable(syntax)

  spec code = Scope { syntax, source, place: :code(closer, is_hole) }
  claim if style_at(syntax, source, at) is some(style)
      and true_end(syntax, source, at) is some(end)
      and not is_quote_hidden(syntax, source, at, closer, is_hole, style) {
    closer_from(code, at) == closer_from(code, end)
  }

  quote_is_recognized(syntax, source, at, closer, is_hole)
}

// The same goes for a broken hole, even where the nested literal runs over several lines.
pub proof fn nested_literal_ends_no_broken_hole(
  syntax: Syntax,
  source: Str,
  at: Int,
  outer: Style,
  hole: Place,
  brackets: [Place],
) {
  require is_usable(syntax)

  spec string = Scope { syntax, source, place: :string(outer) }
  claim if style_at(syntax, source, at) is some(style)
      and true_end(syntax, source, at) is some(end)
      and (brackets.last() else hole) is :code(closer, is_hole)
      and not is_quote_hidden(syntax, source, at, closer, is_hole, style) {
    guessed_closer(string, hole, brackets, at) == guessed_closer(string, hole, brackets, end)
  }

  :code(closer, is_hole) = (brackets.last() else hole) else return
  quote_is_recognized(syntax, source, at, closer, is_hole)
  unfold guessed_closer(string, hole, brackets, at)
}

spec fn is_quote_hidden(
  syntax: Syntax,
  source: [u8],
  at: Int,
  closer: [u8],
  is_hole: Bool,
  style: Style,
) -> Bool {
  letters = words.name_letters(syntax.name_characters)
  others = [markers.code_closing(syntax, closer, is_hole)]
    + markers.code_openers(syntax.brackets, is_hole: false)
    + syntax.comments.map(markers.comment_opener)
  any other in others {
    other.text.size >= style.open.size and other.is_at(source, at, letters)
  }
}

// A name in a hole or a bracket is passed over whole, unless a marker starts it. So nothing that's
// spelled inside it, such as a quote or a string's prefix, opens or closes anything.
pub proof fn name_is_passed_over(
  syntax: Syntax,
  source: Str,
  name: Span,
  closer: Str,
  is_hole: Bool,
) {
  require is_usable(syntax)

  spec code = Scope { syntax, source, place: :code(closer, is_hole) }
  claim if is_name(syntax, source, name)
      and marker_at(syntax, code.place, source, name.start) is none {
    closer_from(code, name.start) == closer_from(code, name.end)
  }

  if not is_name(syntax, source, name) { return }

  // The name is just the word that one step takes.
  letters = markers.letters_in(syntax, code.place)
  prove every at in name.start..name.end + 1 {
    words.is_in_word(letters, source, at) == (at < name.end)
  } by {
    if at < source.size { word_has_name_characters(syntax, source, at) }
  }

  prove words.word_end(letters, source, name.start) == name.end
}

// True if a name can have each of the span's characters, and can't have the one after them.
spec fn is_name(syntax: Syntax, source: Str, name: Span) -> Bool {
  name.start < name.end and name.fits(source) and every at in name.start..name.end + 1 {
    if code_point_at(source, at) is some(code_point) {
      can_be_in_name(syntax, code_point) == (at < name.end)
    }
  }
}

// Whatever text follows a hole, the hole ends when its scan reaches a closer that couldn't be the
// start of a name. Only a longer marker that's written there can hide that closer.
pub proof fn closer_ends_its_hole(syntax: Syntax, source: Str, style: Style, start: Int, at: Int) {
  spec string = Scope { syntax, source, place: :string(style) }
  claim if string.step_at(start).kind is :open(hole)
      and hole is :code(closer, _)
      and is_unmistakable(syntax, source, at, closer) {
    closer_from(Scope { ..string, place: hole }, at) == Range { start: at, end: at + closer.size }
  }

  :open(:code(closer, is_hole)) = string.step_at(start).kind else return
  if not is_unmistakable(syntax, source, at, closer) { return }
  prove is_hole

  hole = Place.code(closer, is_hole)
  prove marker_at(syntax, hole, source, at) == markers.code_closing(syntax, closer, is_hole)
}

spec fn is_unmistakable(syntax: Syntax, source: [u8], at: Int, closer: [u8]) -> Bool {
  appears_at(source, closer, at)
    and (any offset in 0..closer.size {
      code_point_at(closer, offset) is some(code_point) and not can_be_in_name(syntax, code_point)
    })
    and every other in markers.openers(syntax) {
      other.text.size <= closer.size or not appears_at(source, other.text, at)
    }
}

spec fn can_be_in_name(syntax: Syntax, code_point: Int) -> Bool {
  Int('a') <= code_point <= Int('z')
    or Int('A') <= code_point <= Int('Z')
    or Int('0') <= code_point <= Int('9')
    or code_point == Int('_')
    or any range in syntax.name_characters { Int(range.first) <= code_point <= Int(range.last) }
}

// An octal escape never passes for good text. It's a mistake, unless the style's closing quote or
// one of its holes is written there.
pub proof fn octal_escape_is_never_text(syntax: Syntax, style: Style, source: Str, at: Size) {
  spec string = Scope { syntax, source, place: :string(style) }
  claim if style.escapes == common_escapes() and is_octal_escape(source, at) {
    string.step_at(at).kind is :mistake(:unknown_escape) | :close | :open(_)
  }

  if style.escapes != common_escapes() or not is_octal_escape(source, at) { return }

  // The backslash is a marker, so it isn't read as plain text.
  backslash = Escape { marker: `\`, meaning: :unknown }
  prove style.escapes.has(backslash)
  prove markers_in(syntax, string.place).has(escape_markers(backslash)[0])

  // Each of the escapes that could win there makes a mistake of it.
  found = marker_at(syntax, string.place, source, at) else return
  prove markers_in(syntax, string.place).has(found)
  prove every escape in common_escapes() {
    if escape_markers(escape).has(found) {
      marked_step(found, source, at + found.text.size).kind is :mistake(:unknown_escape)
    }
  }
}

// `\0` by itself doesn't count, since it's a NUL either way.
spec fn is_octal_escape(source: [u8], at: Int) -> Bool {
  source.get(at) == '\\'
    and source.get(at + 1) is some('0'..='7')
    and (source.get(at + 1) != '0' or source.get(at + 2) is some('0'..='7'))
}

// A marker that's a mistake by itself is reported at its own span. The string then has the same
// end, characters, holes and mistakes as one whose text starts just after that marker.
pub proof fn lone_marker_hides_nothing(scope: Scope, at: Int) {
  claim if marker_at(scope.syntax, scope.place, scope.source, at) is some(marker)
      and marker.role is :escape(:lone) {
    end = at + marker.text.size
    mistake = Item { what: :mistake(:lone_marker), start: at, end }
    closer_from(scope, at) == closer_from(scope, end)
      and items_from(scope, at) == [mistake] + items_from(scope, end)
      and every broken_holes in 0..broken_hole_limit {
        guess_from(scope, at, broken_holes) == guess_from(scope, end, broken_holes).after([mistake])
      }
  }
}

// `Parser.parse` keeps all that's written but whitespace. An escape is written as its character or
// its mistake, and never counts as whitespace, even if it stands for a tab.
pub proof fn escape_is_never_whitespace(syntax: Syntax, style: Style, source: Str, at: Size) {
  require is_usable(syntax) and syntax.styles.has(style)

  spec string = Scope { syntax, source, place: :string(style) }
  claim if escape_at(string, at) is some(escape) {
    element_at(string, at)?.items == [escape] and not escape.is_whitespace_in(source)
  }
}

spec fn escape_at(string: Scope, at: Int) -> Item? {
  step = string.step_at(at)
  match step.kind {
    :escaped(code_point) => Item { what: :char(code_point), start: at, end: step.end }
    :mistake(problem) => Item { what: :mistake(problem), start: at, end: step.end }
    else => none
  }
}

// Trimming changes no hole or mistake, and nothing at all in a style that doesn't ask for it. It
// only takes a space or a tab, and only if nothing that can be seen follows that on its line.
pub proof fn trimming_takes_only_stray_blanks(
  syntax: Syntax,
  source: [u8],
  at: Int,
  items: [Item],
) {
  require style_at(syntax, source, at) is not none
  decreases items.size

  spec left = after_trimming(syntax, source, at, items)
  claim left.filter(item => item.what is not :char(_))
    == items.filter(item => item.what is not :char(_))
  claim if style_at(syntax, source, at) is some(style) and not style.trims_line_ends {
    left == items
  }

  claim every item in items {
    left.has(item)
      or is_blank(source, item.start)
        and item.end == item.start + 1
        and line_break_size(source, blanks_end(source, item.start)) > 0
  }

  if items.size > 0 {
    trimming_takes_only_stray_blanks(syntax, source, at, items[..items.size - 1])
  }
}

// No two characters share any of the source, and their spans are in the same order as they are.
pub proof fn sources_are_in_order(piece: Piece, earlier: Int, later: Int) {
  require earlier < later
  claim if piece.source_of(earlier) is some(first) and piece.source_of(later) is some(second) {
    first.end <= second.start
  }
}
