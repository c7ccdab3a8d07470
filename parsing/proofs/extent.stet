// Why reading tokens, with a list of what's open, finds the end that the definition does.

part of extent

pub spec fn scope_of(grammar: Grammar, source: Str, context: Size) -> Scope {
  require context < grammar.contexts.size

  Scope { syntax: grammar.syntax, source, place: grammar.contexts[context].place }
}

// The marker that closes the first of `outer`, if `inner` closes what's open in the last of them.
spec fn outermost_closer(grammar: Grammar, source: Str, outer: [Frame], inner: Range?) -> Range? {
  require every frame in outer { frame.context < grammar.contexts.size }
  decreases outer.size

  at = (try inner).end
  frame = outer.last() else return inner
  closer = closer_from(scope_of(grammar, source, frame.context), at)
  outermost_closer(grammar, source, outer[..outer.size - 1], closer)
}

proof fn text_closes_nothing(scope: Scope, start: Int, end: Int) {
  require is_text(scope, start, end)
  decreases max(end - start, 0)
  claim closer_from(scope, start) == closer_from(scope, end)

  if start < end { text_closes_nothing(scope, scope.step_at(start).end, end) }
}

// This is the definition of `closer_from`, a token at a time.
pub proof fn closer_after(grammar: Grammar, source: Str, context: Size, token: Token) {
  require context < grammar.contexts.size

  spec scope = scope_of(grammar, source, context)

  require token.is_read_in(scope)
  require if token.kind is :open(inner, place) {
    any rule in grammar.contexts[context].rules { rule.opens(inner, place) }
  }

  claim if token.kind is :open(inner, place) {
    inner < grammar.contexts.size and scope_of(grammar, source, inner) == Scope { ..scope, place }
  }

  claim closer_from(scope, token.span.start) == match token.kind {
    :close => some(token.span.range())
    :cut_off | :stray_closer => none
    :open(_, place) => match closer_from(Scope { ..scope, place }, token.span.end) {
      some(inner) => closer_from(scope, inner.end)
      none => none
    }
    else => closer_from(scope, token.span.end)
  }

  if token.kind is :plain | :blanks { text_closes_nothing(scope, token.span.start, token.span.end) }
}

// A literal that parses by itself is passed over whole in a hole or a bracket, so nothing in it can
// close that. Only another kind of marker, that's recognized and is as long, can hide its quote.
pub proof fn nested_literal_is_passed_over(
  grammar: Grammar,
  source: Str,
  at: Int,
  closer: Str,
  is_hole: Bool,
) {
  spec syntax = grammar.syntax
  spec code = Scope { syntax, source, place: :code(closer, is_hole) }
  claim if markers.style_at(syntax, source, at) is some(style)
      and true_end(syntax, source, at) is some(end)
      and not is_quote_hidden(syntax, source, at, closer, is_hole, style) {
    closer_from(code, at) == closer_from(code, end)
  }

  quote_is_recognized(grammar, source, at, closer, is_hole)
}

// The same goes for a broken hole, even where the nested literal runs over several lines.
pub proof fn nested_literal_ends_no_broken_hole(
  grammar: Grammar,
  source: Str,
  at: Int,
  outer: Style,
  hole: Place,
  brackets: [Place],
) {
  spec syntax = grammar.syntax
  spec string = Scope { syntax, source, place: :string(outer) }
  claim if markers.style_at(syntax, source, at) is some(style)
      and true_end(syntax, source, at) is some(end)
      and (brackets.last() else hole) is :code(closer, is_hole)
      and not is_quote_hidden(syntax, source, at, closer, is_hole, style) {
    guessed_closer(string, hole, brackets, at) == guessed_closer(string, hole, brackets, end)
  }

  :code(closer, is_hole) = (brackets.last() else hole) else return
  quote_is_recognized(grammar, source, at, closer, is_hole)
  style = markers.style_at(syntax, source, at) else return
  prove syntax.styles.has(style) and appears_at(source, style.open, at)
  unfold guessed_closer(string, hole, brackets, at)
}

proof fn quote_is_recognized(grammar: Grammar, source: Str, at: Int, closer: [u8], is_hole: Bool) {
  spec syntax = grammar.syntax
  spec code = Scope { syntax, source, place: :code(closer, is_hole) }
  claim if markers.style_at(syntax, source, at) is some(style)
      and not is_quote_hidden(syntax, source, at, closer, is_hole, style) {
    markers.marker_at(syntax, code.place, source, at) is some(marker)
      and marker.text == style.open
      and marker.role == :open(:string(style))
      and code.step_at(at) == steps.step(:open(:string(style)), at + style.open.size)
  }

  style = markers.style_at(syntax, source, at) else return
  if is_quote_hidden(syntax, source, at, closer, is_hole, style) { return }

  // The literal's quote matches in code too.
  letters = markers.letters_in(syntax, code.place)
  quote = markers.longest_at(markers.quotes(syntax), source, at, []) else return
  prove quote.text == style.open and quote.is_at(source, at, letters)
  prove markers.markers_in(syntax, code.place).has(quote)

  // So the longest marker in code is a quote, and it can only be that one.
  found =
    markers.longest_at(markers.markers_in(syntax, code.place), source, at, letters) else return
  prove markers.quotes(syntax).has(found)
}

spec fn is_quote_hidden(
  syntax: Syntax,
  source: [u8],
  at: Int,
  closer: [u8],
  is_hole: Bool,
  style: Style,
) -> Bool {
  letters = words.name_letters(syntax.name_characters)
  others = [markers.code_closing(syntax, closer, is_hole)]
    + markers.code_openers(syntax.brackets, is_hole: false)
    + syntax.comments.map(markers.comment_opener)
  any other in others {
    other.text.size >= style.open.size and other.is_at(source, at, letters)
  }
}

// A name in a hole or a bracket is passed over whole, unless a marker starts it. So nothing that's
// spelled inside it, such as a quote or a string's prefix, opens or closes anything.
pub proof fn name_is_passed_over(
  grammar: Grammar,
  source: Str,
  name: Span,
  closer: Str,
  is_hole: Bool,
) {
  spec code = Scope { syntax: grammar.syntax, source, place: :code(closer, is_hole) }
  claim if is_name(code.syntax, source, name)
      and markers.marker_at(code.syntax, code.place, source, name.start) is none {
    closer_from(code, name.start) == closer_from(code, name.end)
  }

  if not is_name(code.syntax, source, name) { return }

  // The name is just the word that one step takes.
  letters = markers.letters_in(code.syntax, code.place)
  prove every at in name.start..name.end + 1 {
    words.is_in_word(letters, source, at) == (at < name.end)
  } by {
    if at < source.size { word_has_name_characters(code.syntax, source, at) }
  }

  prove words.word_end(letters, source, name.start) == name.end
}

proof fn word_has_name_characters(syntax: Syntax, source: Str, at: Int) {
  require 0 <= at < source.size
  claim code_point_at(source, words.char_start(source, at)) is some(code_point)
    and words.is_in_word(words.name_letters(syntax.name_characters), source, at)
      == can_be_in_name(syntax, code_point)

  span.char_at_boundary(source, words.char_start(source, at))
}

// True if a name can have each of the span's characters, and can't have the one after them.
spec fn is_name(syntax: Syntax, source: Str, name: Span) -> Bool {
  name.start < name.end and name.fits(source) and every at in name.start..name.end + 1 {
    if code_point_at(source, at) is some(code_point) {
      can_be_in_name(syntax, code_point) == (at < name.end)
    }
  }
}

// Whatever text follows a hole, the hole ends when its scan reaches a closer that couldn't be the
// start of a name. Only a longer marker that's written there can hide that closer.
pub proof fn closer_ends_its_hole(syntax: Syntax, source: Str, style: Style, start: Int, at: Int) {
  spec string = Scope { syntax, source, place: :string(style) }
  claim if string.step_at(start).kind is :open(hole)
      and hole is :code(closer, _)
      and is_unmistakable(syntax, source, at, closer) {
    closer_from(Scope { ..string, place: hole }, at) == Range { start: at, end: at + closer.size }
  }

  :open(:code(closer, is_hole)) = string.step_at(start).kind else return
  if not is_unmistakable(syntax, source, at, closer) { return }
  prove is_hole
  prove not words.is_word(words.name_letters(syntax.name_characters), closer)

  hole = markers.Place.code(closer, is_hole)
  closing = markers.code_closing(syntax, closer, is_hole)
  prove closing.is_at(source, at, markers.letters_in(syntax, hole))
  prove markers.markers_in(syntax, hole).has(closing)
  prove markers.marker_at(syntax, hole, source, at) == closing
}

spec fn is_unmistakable(syntax: Syntax, source: [u8], at: Int, closer: [u8]) -> Bool {
  appears_at(source, closer, at)
    and (any offset in 0..closer.size {
      code_point_at(closer, offset) is some(code_point) and not can_be_in_name(syntax, code_point)
    })
    and every other in markers.openers(syntax) {
      other.text.size <= closer.size or not appears_at(source, other.text, at)
    }
}

spec fn can_be_in_name(syntax: Syntax, code_point: Int) -> Bool {
  Int('a') <= code_point <= Int('z')
    or Int('A') <= code_point <= Int('Z')
    or Int('0') <= code_point <= Int('9')
    or code_point == Int('_')
    or any range in syntax.name_characters { Int(range.first) <= code_point <= Int(range.last) }
}

// A marker that's a mistake by itself is reported at its own span. The string then has the same
// end, characters, holes and mistakes as one whose text starts just after that marker.
pub proof fn lone_marker_hides_nothing(scope: Scope, at: Int) {
  claim if markers.marker_at(scope.syntax, scope.place, scope.source, at) is some(marker)
      and marker.role is :escape(:lone) {
    end = at + marker.text.size
    mistake = Item { what: :mistake(:lone_marker), start: at, end }
    closer_from(scope, at) == closer_from(scope, end)
      and items_from(scope, at) == [mistake] + items_from(scope, end)
      and every broken_holes in 0..20 {
        guess_from(scope, at, broken_holes) == guess_from(scope, end, broken_holes).after([mistake])
      }
  }
}
