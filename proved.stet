// What's proved of escapes.

import ./definition/items { Item, element_at }
import ./definition/markers { escape_markers, marker_at, markers_in }
import ./definition/steps { Scope, marked_step }
import ./definition/syntaxes { is_usable }
import ./interpolated { Escape, Style, Syntax, common_escapes }

// `Parser.parse` keeps all that's written but whitespace. An escape is written as its character or
// its mistake, and never counts as whitespace, even if it stands for a tab.
pub proof fn escape_is_never_whitespace(syntax: Syntax, style: Style, source: Str, at: Size) {
  require is_usable(syntax) and syntax.styles.has(style)

  spec string = Scope { syntax, source, place: :string(style) }
  claim if escape_at(string, at) is some(escape) {
    element_at(string, at)?.items == [escape] and not escape.is_whitespace_in(source)
  }
}

spec fn escape_at(string: Scope, at: Int) -> Item? {
  step = string.step_at(at)
  match step.kind {
    :escaped(code_point) => Item { what: :char(code_point), start: at, end: step.end }
    :mistake(problem) => Item { what: :mistake(problem), start: at, end: step.end }
    else => none
  }
}

// An octal escape never passes for good text. It's a mistake, unless the style's closing quote or
// one of its holes is written there.
pub proof fn octal_escape_is_never_text(syntax: Syntax, style: Style, source: Str, at: Size) {
  spec string = Scope { syntax, source, place: :string(style) }
  claim if style.escapes == common_escapes() and is_octal_escape(source, at) {
    string.step_at(at).kind is :mistake(:unknown_escape) | :close | :open(_)
  }

  if style.escapes != common_escapes() or not is_octal_escape(source, at) { return }

  // The backslash is a marker, so it isn't read as plain text.
  backslash = Escape { marker: `\`, meaning: :unknown }
  prove style.escapes.has(backslash)
  prove markers_in(syntax, string.place).has(escape_markers(backslash)[0])

  // Each of the escapes that could win there makes a mistake of it.
  found = marker_at(syntax, string.place, source, at) else return
  prove markers_in(syntax, string.place).has(found)
  prove every escape in common_escapes() {
    if escape_markers(escape).has(found) {
      marked_step(found, source, at + found.text.size).kind is :mistake(:unknown_escape)
    }
  }
}

// `\0` by itself doesn't count, since it's a NUL either way.
spec fn is_octal_escape(source: [u8], at: Int) -> Bool {
  source.get(at) == '\\'
    and source.get(at + 1) is some('0'..='7')
    and (source.get(at + 1) != '0' or source.get(at + 2) is some('0'..='7'))
}
