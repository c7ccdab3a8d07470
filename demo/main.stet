// A tiny language, whose program is one string. A hole holds names and more strings, and joins
// them. It runs the program that's given as its argument, or else two samples.

import interpolated { Pair, Parser, Span, Style, Syntax, common_escapes }
import scan

const variables: Map<Text, Text> = Map.of_pairs([("guest", "Ada"), ("drink", "tea")])
const name_letters = ascii_set_where(byte => byte.is_letter())

const good_sample: Str = embed "greeting.txt"
const bad_sample: Str = embed "mistakes.txt"

data Complaint { span: Span, message: Text }

fn new_parser() -> Parser {
  escapes = common_escapes()
  holes: List<Pair> = [Pair { open: `${`, close: "}" }]
  Parser.new(Syntax {
    styles: [
      Style { open: `"`, close: `"`, escapes, holes },
      Style { open: `"""`, close: `"""`, lines: :margin, escapes, holes },
      Style { open: `r"`, close: `"` },
    ],
  })
}

// Returns the value of the names and strings in `span`, joined. Every span is an offset into the
// whole source, so a complaint about a nested string points to the right place.
fn evaluate(parser: Parser, source: Str, span: Span, edit complaints: List<Complaint>) -> Text {
  max_depth 200

  var value = "", at = span.start
  while at < span.end {
    if parser.opens_at(source, at) {
      literal = parser.parse(source, at)
      for part in literal.parts {
        match part {
          :text(piece) => value.add(piece.text)
          :hole(hole) => value.add(evaluate(parser, source, hole.expression, edit complaints))
          :mistake(mistake) =>
            complaints.push(Complaint { span: mistake.span, message: "{mistake.problem}" })
        }
      }

      at = literal.span.end
    } else if source[at].is_space() {
      at += 1
    } else {
      name = name_at(source, at)
      if variables.get(name.text_in(source)) is some(text) {
        value.add(text)
      } else {
        complaints.push(Complaint { span: name, message: "unknown name" })
      }

      at = name.end
    }
  }

  value
}

// A name is a run of letters, or any one other character.
fn name_at(source: Str, start: Size) -> Span {
  end = start + source[start..].first_chars(1).size
  Span { start, end: max(end, source.bytes.skip(start, name_letters)) }
}

// Returns the program's value, or else its complaints, one on each line.
fn run(parser: Parser, source: Str) -> Text {
  var complaints = List<Complaint>()
  whole = Span { start: 0, end: source.size }
  value = evaluate(parser, source, whole, edit complaints) catch e { return "{e}" }
  if complaints.is_empty() { return value }

  lines = scan.LineIndex.new(source)
  reports = complaints.map(complaint => {
    place = lines.position(complaint.span.start)
    "{place.line}:{place.column}: {complaint.message}: '{complaint.span.text_in(source)}'"
  })

  reports.join("\n")
}

fn main() {
  parser = new_parser()
  arguments = Env.args()
  if arguments.is_empty() {
    for sample in [good_sample, bad_sample] { Console.print("{sample}=>\n{run(parser, sample)}\n") }
  }

  for argument in arguments { Console.print(run(parser, argument.utf8_lossy())) }
}
