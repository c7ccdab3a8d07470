import interpolated { Parser, Style, Syntax, common_escapes }
import ./generators { Writer }
import ./helpers { lone, parser_of, parts_of, python_style, span, usual_style }

fn dart() -> Parser {
  style = Style { ..usual_style(), escapes: common_escapes() + [lone("$")] }
  parser_of([style, Style { ..style, open: "'", close: "'", lines: :margin }])
}

test "a lone marker leaves the closing quote alone" {
  literal = dart().parse(`"5$"`, 0)
  expect literal.span.end == 4
  expect literal.mistakes().map(mistake => mistake.span) == [span(2, 3)]
}

test "a lone marker leaves a bad escape and a hole alone" {
  literal = dart().parse(`"$\q$${x}"`, 0)
  expect literal.mistakes().map(mistake => mistake.span) == [span(1, 2), span(2, 4), span(4, 5)]
  expect literal.expressions() == [span(7, 8)]
}

fn parts(source: Str) -> List<Text> { parts_of(dart(), source) }

test parts {
  `"5$"`               => ["5", "lone_marker($)"]
  `"$\q$${x}"`         => ["lone_marker($)", `unknown_escape(\q)`, "lone_marker($)", "hole(x)"]
  `"$$é\$"`            => ["lone_marker($)", "lone_marker($)", "é$"]
  "'$\n  $ \n  $\n  '" => ["lone_marker($)", "\n", "lone_marker($)", " \n", "lone_marker($)"]
}

test "a brace can close a hole, be doubled, or be a mistake by itself" {
  var style = python_style()
  style.escapes.push(lone("}"))
  python = parser_of([style])
  expect parts_of(python, `f"{x}}a}}"`) == ["hole(x)", "lone_marker(})", "a}"]
  expect parts_of(python, `f"{f"}"}!"`) == [`hole(f"}")`, "!"]
}

// This uses no model, which could share a wrong rule with the parser. No random marker has ©, but a
// literal's text often does.
test "forbidding a lone marker reports each one, and hides no end, hole or other mistake" (
  seed: u64,
) {
  set_time_limit(120s)
  var writer = Writer.new(seed)
  styles =
    writer.syntax.styles.map(style => Style { ..style, escapes: style.escapes + [lone("©")] })
  lenient = Parser.new(writer.syntax)
  strict = Parser.new(Syntax { ..writer.syntax, styles })
  for _ in 0..50 {
    source = writer.next_literal()
    allowed = lenient.parse(source, 0) catch _ { continue }
    expected = allowed.parts.flat_map(part => match part {
      :text(piece) =>
        piece.characters().map(each => each.source).filter(span => span.text_in(source) == "©")
      :mistake(mistake) => [mistake.span]
      :hole(_) => []
    })

    forbidden = strict.parse(source, 0)
    expect forbidden.span == allowed.span and forbidden.expressions() == allowed.expressions()
    expect forbidden.mistakes().map(mistake => mistake.span) == expected
  }
}
