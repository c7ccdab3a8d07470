#!/bin/sh
# Adds the package to a new project, and proves and runs that as a user would. An importer proves
# some of the package's claims again, and that can fail even though they pass here.
set -eu

package=$PWD
scratch=$(mktemp -d)
trap 'rm -rf "$scratch"' EXIT

# Prints the README's code block that's in the given language.
readme_block() {
  sed -n "/^\`\`\`$1\$/,/^\`\`\`\$/p" "$package/README.md" | sed '1d;$d'
}

# Proves and runs src/main.stet, which has to print what's on standard input.
prove_and_run() {
  cat > "$scratch/expected"
  stet prove
  stet run src/main.stet > "$scratch/printed"
  diff "$scratch/expected" "$scratch/printed"
}

stet new "$scratch/app" tool empty
cd "$scratch/app"
stet add "$package" local/interpolated

readme_block stet > src/main.stet
readme_block text | prove_and_run

# This program reaches every public function, and has a claim that rests on the package's.
cat > src/main.stet <<'PROGRAM'
import local/interpolated { Pair, Parser, Style, Syntax, common_escapes }

fn skip_literal(parser: Parser, source: Str, at: Size) -> Size {
  claim if succeeds { at < result and source.is_boundary(result) }
  claim never panics
  claim terminates

  parser.parse(source, at).span.end
}

fn main() {
  holes: List<Pair> = [Pair { open: "<", close: ">" }]
  style = Style { open: "'", close: "'", lines: :margin, escapes: common_escapes(), holes }
  parser = Parser.new(Syntax { styles: [style] })
  source = `'a\t<b>\q'`
  literal = parser.parse(source, 0)
  Console.print("{parser.opens_at(source, 0)} {skip_literal(parser, source, 0)}")
  Console.print("{literal.expressions().size} {literal.mistakes().size}")
  Console.print("{literal.plain_text() is none} {literal == parser.parse(source, 0)}")

  [:text(piece), ..] = literal.parts else return
  Console.print("{piece.characters().size}")
  Console.print(piece.source_of(1)?.text_in(source) else "")
  Console.print(piece.source_of_range(0, 2)?.text_in(source) else "")
}
PROGRAM

prove_and_run <<'OUTPUT'
true 10
1 1
true true
2
\t
a\t
OUTPUT

stet prove deps
