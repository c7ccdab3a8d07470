#!/bin/sh
# Adds the package to a new project, and proves and runs that as a user would. An importer proves
# some of the package's claims again, and that can fail even though they pass here.
set -eu

package=$PWD
scratch=$(mktemp -d)
trap 'rm -rf "$scratch"' EXIT

# Prints one of the README's code blocks, given its language and its number among those.
readme_block() {
  awk -v language="$1" -v number="$2" '
    /^```/ { is_inside = $0 == "```" language && ++count == number; next }
    is_inside
  ' "$package/README.md"
}

# Proves and runs src/main.stet, which has to print what's on standard input.
prove_and_run() {
  cat > "$scratch/expected"
  stet prove
  stet run src/main.stet > "$scratch/printed"
  diff "$scratch/expected" "$scratch/printed"
}

stet new "$scratch/app" tool empty
cd "$scratch/app"
stet add "$package" local/interpolated

for example in 1 2; do
  readme_block stet "$example" > src/main.stet
  readme_block text "$example" | prove_and_run
done

# This program reaches every public function, and has claims that rest on the package's.
cat > src/main.stet <<'PROGRAM'
import local/interpolated { Pair, Parser, Style, Syntax, common_escapes }

fn skip_literal(parser: Parser, source: Str, at: Size) -> Size {
  claim if succeeds { at < result and source.is_boundary(result) }
  claim never panics
  claim terminates

  parser.parse(source, at).span.end
}

fn skip_any_literal(parser: Parser, source: Str, at: Size) -> Size {
  claim if parser.opens_at(source, at) { succeeds and at < result and source.is_boundary(result) }
  claim never panics
  claim terminates

  parser.parse_forgiving(source, at).span.end
}

fn main() {
  holes: List<Pair> = [Pair { open: "<", close: ">" }]
  style = Style { open: "'", close: "'", lines: :margin, escapes: common_escapes(), holes }
  parser = Parser.new(Syntax { styles: [style] })
  source = `'a\t<b>\q'`
  literal = parser.parse(source, 0)
  Console.print("{parser.opens_at(source, 0)} {skip_literal(parser, source, 0)}")
  Console.print("{skip_any_literal(parser, "'a<b", 0)}")
  Console.print("{literal.expressions().size} {literal.mistakes().size}")
  Console.print("{literal.plain_text() is none} {literal == parser.parse(source, 0)}")

  [:text(piece), ..] = literal.parts else return
  Console.print("{piece.characters().size}")
  Console.print(piece.source_of(1)?.text_in(source) else "")
  Console.print(piece.source_of_range(0, 2)?.text_in(source) else "")
}
PROGRAM

prove_and_run <<'OUTPUT'
true 10
4
1 1
true true
2
\t
a\t
OUTPUT

stet prove deps
