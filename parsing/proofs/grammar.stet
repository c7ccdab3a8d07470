// What it means for a Grammar to follow its Syntax.

part of grammar

pub spec fn Rule.as_marker(self) -> Marker {
  role: Role = match @action {
    :close => :close
    :open(_, place) => :open(place)
    :escape(meaning) => :escape(meaning)
    :stray_closer => :stray_closer
    :line_comment => :line_comment
  }

  Marker { text: @marker, role, may_end_in_word: @may_end_in_word }
}

pub spec fn Rule.opens(self, context: Int, place: Place) -> Bool {
  @action is :open(its_context, its_place) and its_context == context and its_place == place
}

pub spec fn markers_of(rules: [Rule]) -> [Marker] { rules.map(rule => rule.as_marker()) }

pub spec fn Context.letters(self) -> [CharRange] {
  if @kind is :code(listed) { name_letters(listed) } else { [] }
}

// True if the context has just its place's markers.
pub spec fn Context.follows(self, syntax: Syntax) -> Bool {
  opaque

  kind: ContextKind = match @place {
    :string(style) => :string(style.lines, style.trims_line_ends)
    :code(_, _) => :code(syntax.name_characters)
    :comment(_, _) => :comment
  }

  @kind == kind
    and @closer.as_marker() == markers.closer_of(syntax, @place)
    and is_ranking(markers_of(@rules), markers.inner_markers(syntax, @place))
    and markers_of(@stray_closers) == markers.stray_closers(syntax, @place)
}

// True if `ranked` has the markers that were written, longest first, and none has two meanings.
pub spec fn is_ranking(ranked: [Marker], written: [Marker]) -> Bool {
  opaque

  is_unambiguous(written)
    and (every marker in ranked { written.has(marker) })
    and (every marker in written { ranked.has(marker) })
    and every later in 0..ranked.size {
      every earlier in 0..later { ranked[earlier].text.size >= ranked[later].text.size }
    }
}

spec fn is_unambiguous(written: [Marker]) -> Bool {
  every one in written {
    every other in written {
      if one.text == other.text { one == other }
    }
  }
}

pub proof fn first_is_longest(
  ranked: [Marker],
  written: [Marker],
  source: [u8],
  at: Int,
  letters: [CharRange],
) {
  require is_ranking(ranked, written)
  claim markers.first_at(ranked, source, at, letters)
    == markers.longest_at(written, source, at, letters)

  if markers.first_at(ranked, source, at, letters) is some(first)
      and markers.longest_at(written, source, at, letters) is some(longest) {
    // Neither is shorter than the other, and both are written at the same position.
    prove first.text == longest.text
  }
}

// True if each rule that opens a place has that place's position among these.
pub spec fn opens_among(rules: [Rule], places: [Place]) -> Bool { opens_from(rules, places, 0) }

// The same, for places that are numbered from `first`.
spec fn opens_from(rules: [Rule], places: [Place], first: Int) -> Bool {
  every rule in rules {
    if rule.action is :open(context, place) {
      first <= context < first + places.size and places[context - first] == place
    }
  }
}

// True if the only rules that open a context are among `openers`.
spec fn opens_no_more(rules: [Rule], openers: [Rule]) -> Bool {
  every rule in rules {
    if rule.action is :open(_, _) { openers.has(rule) }
  }
}

spec fn all_follow(contexts: [Context], syntax: Syntax, places: [Place]) -> Bool {
  every context in contexts {
    context.follows(syntax) and opens_among(context.rules, places)
  }
}

pub spec fn places_of(contexts: [Context]) -> [Place] { contexts.map(context => context.place) }
pub spec fn string_places(styles: [Style]) -> [Place] { styles.map(style => Place.string(style)) }
spec fn code_places(closers: [Closer]) -> [Place] { closers.map(closer => closer.place()) }
spec fn Closer.place(self) -> Place { :code(@marker, @is_hole) }

spec fn are_markers(closers: [Closer]) -> Bool {
  every closer in closers { is_marker(closer.marker) }
}
