// What's proved of `common_escapes()`. The other proofs go by whichever escapes a Syntax has.

import ./definition/markers
import ./definition/steps { Scope }
import ./interpolated { Style, Syntax, common_escapes }

// An octal escape never passes for good text. It's a mistake, unless the style's closing quote or
// one of its holes is written there.
pub proof fn octal_escape_is_never_text(syntax: Syntax, style: Style, source: Str, at: Size) {
  spec string = Scope { syntax, source, place: :string(style) }
  claim if style.escapes == common_escapes() and is_octal_escape(source, at) {
    string.step_at(at).kind is :mistake(:unknown_escape) | :close | :open(_)
  }
}

// `\0` by itself doesn't count, since it's a NUL either way.
spec fn is_octal_escape(source: [u8], at: Int) -> Bool {
  source.get(at) == '\\'
    and source.get(at + 1) is some('0'..='7')
    and (source.get(at + 1) != '0' or source.get(at + 2) is some('0'..='7'))
}
