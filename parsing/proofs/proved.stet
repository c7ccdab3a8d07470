// The lemmas that the promises in proved.stet use.

part of proved

proof fn quote_is_recognized(syntax: Syntax, source: Str, at: Int, closer: [u8], is_hole: Bool) {
  require is_usable(syntax)

  spec code = Scope { syntax, source, place: :code(closer, is_hole) }
  claim if style_at(syntax, source, at) is some(style)
      and not is_quote_hidden(syntax, source, at, closer, is_hole, style) {
    marker_at(syntax, code.place, source, at) is some(marker)
      and marker.text == style.open
      and marker.role == :open(:string(style))
      and code.step_at(at) == steps.step(:open(:string(style)), at + style.open.size)
  }

  style = style_at(syntax, source, at) else return
  if is_quote_hidden(syntax, source, at, closer, is_hole, style) { return }

  // The literal's quote matches in code too.
  letters = markers.letters_in(syntax, code.place)
  quote = markers.longest_at(markers.quotes(syntax), source, at, []) else return
  prove quote.text == style.open and quote.is_at(source, at, letters)
  prove markers_in(syntax, code.place).has(quote)

  // So the longest marker in code is a quote, and it can only be that one.
  found = markers.longest_at(markers_in(syntax, code.place), source, at, letters) else return
  prove markers.quotes(syntax).has(found)
}

proof fn word_has_name_characters(syntax: Syntax, source: Str, at: Int) {
  require 0 <= at < source.size
  claim code_point_at(source, words.char_start(source, at)) is some(code_point)
    and words.is_in_word(words.name_letters(syntax.name_characters), source, at)
      == can_be_in_name(syntax, code_point)

  span.char_at_boundary(source, words.char_start(source, at))
}
