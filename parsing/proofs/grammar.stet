// What it means for a Grammar to follow its Syntax.

part of grammar

pub spec fn Rule.as_marker(self) -> Marker {
  role: Role = match @action {
    :close => :close
    :open(_, place) => :open(place)
    :escape(meaning) => :escape(meaning)
    :stray_closer => :stray_closer
    :line_comment => :line_comment
  }

  Marker { text: @marker, role, may_end_in_word: @may_end_in_word }
}

pub spec fn Rule.opens(self, context: Int, place: Place) -> Bool {
  @action is :open(its_context, its_place) and its_context == context and its_place == place
}

pub spec fn markers_of(rules: [Rule]) -> [Marker] { rules.map(rule => rule.as_marker()) }

// What has to match for these rules, if they're as their author wrote them.
spec fn matched_markers(written: [Rule]) -> [Marker] { written.flat_map(rule => rule.matched()) }

spec fn Rule.matched(self) -> List<Marker> {
  marker = @as_marker()
  if not @is_line_join() { return [marker] }
  [Marker { ..marker, text: marker.text + "\n" }, Marker { ..marker, text: marker.text + "\r\n" }]
}

// True if no rule has been given a line break yet.
spec fn are_as_written(rules: [Rule]) -> Bool {
  every rule in rules { is_marker(rule.marker) }
}

spec fn has_no_line_join(written: [Marker]) -> Bool {
  every marker in written { marker.role is not :escape(:line_join) }
}

// Two rules clash if they have the same key.
spec fn Rule.key(self) -> (Text, Bool) { (@marker, @is_line_join()) }

spec fn are_told_apart(rules: [Rule]) -> Bool {
  every later in 0..rules.size {
    every earlier in 0..later { rules[earlier].key() != rules[later].key() }
  }
}

proof fn no_line_join_is_matched_as_written(rules: [Rule]) {
  decreases rules.size
  claim if has_no_line_join(markers_of(rules)) { matched_markers(rules) == markers_of(rules) }

  if rules.size > 0 { no_line_join_is_matched_as_written(rules[..rules.size - 1]) }
}

// No marker is written with a line break, so adding those to the line joins makes none alike.
proof fn line_breaks_keep_markers_apart(rules: [Rule]) {
  require are_as_written(rules)
  decreases rules.size
  claim are_told_apart(rules) == are_distinct(matched_markers(rules))

  last = rules.last() else return
  earlier = rules[..rules.size - 1]
  line_breaks_keep_markers_apart(earlier)
  prove every rule in earlier {
    (rule.key() == last.key()) == have_overlap(rule.matched(), last.matched())
  }

  prove have_overlap(matched_markers(earlier), last.matched())
    == any rule in earlier { rule.key() == last.key() }
}

spec fn have_overlap(first: [Marker], second: [Marker]) -> Bool {
  any one in first {
    any other in second { one.text == other.text }
  }
}

pub spec fn Context.letters(self) -> [CharRange] {
  if @kind is :code(listed) { name_letters(listed) } else { [] }
}

// True if the context has just its place's markers.
pub spec fn Context.follows(self, syntax: Syntax) -> Bool {
  opaque

  kind: ContextKind = match @place {
    :string(style) => :string(style.lines, style.trims_line_ends)
    :code(_, _) => :code(syntax.name_characters)
    :comment(_, _) => :comment
  }

  @kind == kind
    and @closer.as_marker() == markers.closer_of(syntax, @place)
    and is_ranking(markers_of(@rules), markers.inner_markers(syntax, @place))
    and markers_of(@stray_closers) == markers.stray_closers(syntax, @place)
}

// True if `ranked` has the markers that were written, longest first, and none has two meanings.
pub spec fn is_ranking(ranked: [Marker], written: [Marker]) -> Bool {
  opaque

  is_unambiguous(written)
    and (every marker in ranked { written.has(marker) })
    and (every marker in written { ranked.has(marker) })
    and every later in 0..ranked.size {
      every earlier in 0..later { ranked[earlier].text.size >= ranked[later].text.size }
    }
}

spec fn is_unambiguous(written: [Marker]) -> Bool {
  every one in written {
    every other in written {
      if one.text == other.text { one == other }
    }
  }
}

pub proof fn first_is_longest(
  ranked: [Marker],
  written: [Marker],
  source: [u8],
  at: Int,
  letters: [CharRange],
) {
  require is_ranking(ranked, written)
  claim markers.first_at(ranked, source, at, letters)
    == markers.longest_at(written, source, at, letters)

  if markers.first_at(ranked, source, at, letters) is some(first)
      and markers.longest_at(written, source, at, letters) is some(longest) {
    // Neither is shorter than the other, and both are written at the same position.
    prove first.text == longest.text
  }
}

// True if each rule that opens a place has that place's position among these.
pub spec fn opens_among(rules: [Rule], places: [Place]) -> Bool { opens_from(rules, places, 0) }

// The same, for places that are numbered from `first`.
spec fn opens_from(rules: [Rule], places: [Place], first: Int) -> Bool {
  every rule in rules {
    if rule.action is :open(context, place) {
      first <= context < first + places.size and places[context - first] == place
    }
  }
}

// True if the only rules that open a context are among `openers`.
spec fn opens_no_more(rules: [Rule], openers: [Rule]) -> Bool {
  every rule in rules {
    if rule.action is :open(_, _) { openers.has(rule) }
  }
}

spec fn all_follow(contexts: [Context], syntax: Syntax, places: [Place]) -> Bool {
  every context in contexts {
    context.follows(syntax) and opens_among(context.rules, places)
  }
}

pub spec fn places_of(contexts: [Context]) -> [Place] { contexts.map(context => context.place) }
pub spec fn string_places(styles: [Style]) -> [Place] { styles.map(style => Place.string(style)) }
spec fn code_places(closers: [Closer]) -> [Place] { closers.map(closer => closer.place()) }
spec fn Closer.place(self) -> Place { :code(@marker, @is_hole) }

spec fn are_markers(closers: [Closer]) -> Bool {
  every closer in closers { is_marker(closer.marker) }
}
