// Compares the parser with the model, for random syntaxes.

import interpolated { Comment, Parser, Style, Syntax }
import random { Rng }
import ./comparison { Comparison }
import ./generators { Writer, random_marker }
import ./helpers { lone, pick }

test "a literal in a random syntax agrees with the model" (seed: u64) {
  set_time_limit(120s)
  var seeds = random.new(seed)
  for _ in 0..10 {
    var writer = Writer.new(seeds.next())
    comparison = Comparison.new(writer.syntax)
    for _ in 0..20 { comparison.check(writer.next_literal()) }
  }
}

test "a damaged literal in a random syntax agrees with the model, from every offset" (seed: u64) {
  set_time_limit(120s)
  var writer = Writer.new(seed)
  comparison = Comparison.new(writer.syntax)
  for _ in 0..5 {
    var chars = writer.next_literal().char_list()
    chars.remove(writer.rng.below(chars.size))
    source = Text.from_chars(chars)
    for at in 0..=source.size { comparison.check(source, at) }
  }
}

test "a broken literal with more text after it agrees with the model" (seed: u64) {
  set_time_limit(120s)
  var seeds = random.new(seed)
  for _ in 0..5 {
    var writer = Writer.new(seeds.next())
    comparison = Comparison.new(writer.syntax)
    for _ in 0..20 { comparison.check(writer.next_broken()) }
  }
}

// The parser searches a long list of markers in another way. These ones sort among the syntax's
// own, but no literal has their `@` or `~`.
fn with_unused_markers(edit rng: Rng, syntax: Syntax) -> Syntax {
  unused =
    List.filled_by(100, number => random_marker(edit rng) + pick(edit rng, ["@", "~"]) + "{number}")
  escapes = unused.map(marker => lone(marker))
  Syntax {
    ..syntax,
    styles: syntax.styles.map(style => Style { ..style, escapes: style.escapes + escapes }),
    comments: syntax.comments + unused.map(marker => Comment.line(marker)),
  }
}

test "many markers that a literal doesn't use change nothing" (seed: u64) {
  set_time_limit(120s)
  var writer = Writer.new(seed)
  parser = Parser.new(with_unused_markers(edit writer.rng, writer.syntax))
  comparison = Comparison { syntax: writer.syntax, parser }
  for _ in 0..20 {
    comparison.check(writer.next_literal())
    comparison.check(writer.next_broken())
  }
}
