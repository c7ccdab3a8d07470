// The lemmas that the promises in proved.stet use.

part of proved

// A literal's quote matches in code too. So unless it's hidden, the longest marker there is a
// quote, and it can only be that one.
proof fn quote_is_recognized(syntax: Syntax, source: Str, at: Int, closer: [u8], is_hole: Bool) {
  require is_usable(syntax)

  spec code = Scope { syntax, source, place: :code(closer, is_hole) }
  claim if style_at(syntax, source, at) is some(style)
      and not is_quote_hidden(syntax, source, at, closer, is_hole, style) {
    marker_at(syntax, code.place, source, at) is some(marker)
      and marker.text == style.open
      and marker.role == :open(:string(style))
      and code.step_at(at) == steps.step(:open(:string(style)), at + style.open.size)
  }
}

proof fn word_has_name_characters(syntax: Syntax, source: Str, at: Int) {
  require 0 <= at < source.size
  claim code_point_at(source, words.char_start(source, at)) is some(code_point)
    and words.is_in_word(words.name_letters(syntax.name_characters), source, at)
      == can_be_in_name(syntax, code_point)

  span.char_at_boundary(source, words.char_start(source, at))
}
