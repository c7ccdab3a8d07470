// What the literal at an offset means, by the Syntax as its author wrote it. Nothing in this folder
// runs, or calls the parser's code. The parser is proved to agree with it.

import ../parsing/syntax { Syntax }
import ./ends { Range, closer_from }
import ./guesses { Guess, guess_from }
import ./items { Item, items_from }
import ./line_ends { trimmed }
import ./margins { dedented, margin_from }
import ./markers { style_at }
import ./steps { Scope }

// Where the literal at `at` ends, or none if there's no literal there, or it has no end.
pub spec fn true_end(syntax: Syntax, source: [u8], at: Int) -> Int? {
  (scope, start) = try inside(syntax, source, at)
  closer_from(scope, start)?.end
}

pub spec fn true_margin(syntax: Syntax, source: [u8], at: Int) -> Range? {
  (scope, start) = try inside(syntax, source, at)
  if has_margin(scope) { margin_from(scope, start) } else { none }
}

// Each of the literal's characters, holes and mistakes, in order.
pub spec fn true_items(syntax: Syntax, source: [u8], at: Int) -> [Item] {
  after_trimming(syntax, source, at, untrimmed_items(syntax, source, at))
}

// What's left of these items of the literal at `at`, once any trimming is done.
pub spec fn after_trimming(syntax: Syntax, source: [u8], at: Int, items: [Item]) -> [Item] {
  (scope, start) = inside(syntax, source, at) else return []
  trimmed(scope, start, items)
}

// The literal's items once any margin is removed, and before any trimming.
pub spec fn untrimmed_items(syntax: Syntax, source: [u8], at: Int) -> [Item] {
  (scope, start) = inside(syntax, source, at) else return []
  if has_margin(scope) { dedented(scope, start) } else { items_from(scope, start) }
}

// The same, as they're written, before any margin is removed.
pub spec fn written_items(syntax: Syntax, source: [u8], at: Int) -> [Item] {
  (scope, start) = inside(syntax, source, at) else return []
  items_from(scope, start)
}

// What the forgiving parse reads at `at`, if a literal starts there and has no true end.
pub spec fn guess_at(syntax: Syntax, source: [u8], at: Int) -> Guess? {
  (scope, start) = try inside(syntax, source, at)
  if closer_from(scope, start) is none { guess_from(scope, start, 0) } else { none }
}

// The scope inside the literal at `at`, and the end of its opening quote.
spec fn inside(syntax: Syntax, source: [u8], at: Int) -> (Scope, Int)? {
  style = try style_at(syntax, source, at)
  (Scope { syntax, source, place: :string(style) }, at + style.open.size)
}

spec fn has_margin(scope: Scope) -> Bool {
  scope.place is :string(style) and style.lines is :margin
}
