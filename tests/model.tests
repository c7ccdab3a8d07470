// A slow, plain parser for one fixed syntax, which shares no code with the real one. It follows the
// spec's order: find the end by recursion, cut the margin from the lines, and only then decode.
//
//   "…"    one line, with escapes and holes     ${…}   a hole, with brackets {…} and (…)
//   <<…>>  the same, with a margin              #…     a comment in a hole, as is /*…*/
//   '…'    raw, on any number of lines          \t \\ \" \xHH, and \ to join lines

// One character, hole or mistake, and the bytes of the source that it came from.
pub data Item { what: What, start: Int, end: Int }
pub type What = char(Char) | hole | unknown_escape | malformed_escape | missing_margin

pub data Parsed { end: Int, items: List<Item> }

// Parses the literal that starts `source`, or returns none if it has no end.
pub fn parse(source: Str) -> Parsed? {
  (end, cells) = try string_at(source, 0)
  if source.starts_with("'") { return Parsed { end, items: cells } }

  Parsed { end, items: decode(if source.starts_with("<<") { dedent(cells) } else { cells }) }
}

fn has(source: Str, at: Int, marker: Str) -> Bool { source.bytes[at..].starts_with(marker) }

fn cell_at(source: Str, at: Int) -> Item? {
  if has(source, at, "\r\n") { return Item { what: :char('\n'), start: at, end: at + 2 } }
  (char, size) = try source.bytes.decode_char(at)
  Item { what: :char(char), start: at, end: at + size }
}

// Returns the end of the string at `start`, and its characters and holes as they're written.
fn string_at(source: Str, start: Int) -> (Int, List<Item>)? {
  closer = if has(source, start, "<<") { ">>" } else { source[start..start + 1] }
  var cells = List<Item>(), at = start + closer.size, is_escaped = false
  while is_escaped or not has(source, at, closer) {
    var cell = try cell_at(source, at)
    if not is_escaped and closer != "'" and has(source, at, `${`) {
      cell = Item { what: :hole, start: at, end: try code_end(source, at + 2, "}") }
    }

    if not is_escaped and closer == `"` and cell.what == :char('\n') { return none }
    is_escaped = not is_escaped and closer != "'" and cell.what == :char('\\')
    cells.push(cell)
    at = cell.end
  }

  (at + closer.size, cells)
}

fn code_end(source: Str, start: Int, closer: Str) -> Int? {
  var at = start
  while not has(source, at, closer) {
    at = match source.bytes[at..] {
      [] | ['}', ..] | [')', ..] => return none
      ['"', ..] | ['\'', ..] | ['<', '<', ..] => (try string_at(source, at)).0
      ['{', ..] => try code_end(source, at + 1, "}")
      ['(', ..] => try code_end(source, at + 1, ")")
      ['#', ..] => at + (try source.bytes[at..].find('\n'))
      ['/', '*', ..] => at + 4 + (try source.bytes[at + 2..].find_bytes("*/"))
      else => at + 1
    }
  }

  at + 1
}

fn is_blank(cell: Item) -> Bool { cell.what is :char(' ' | '\t') }
fn is_break(cell: Item) -> Bool { cell.what is :char('\n') }

fn dedent(cells: [Item]) -> List<Item> {
  var lines: List<List<Item>> = [[]]  // Each but the last ends with its line break.
  for cell in cells {
    lines[lines.size - 1].push(cell)
    if is_break(cell) { lines.push([]) }
  }

  if lines.size == 1 { return copy cells }

  has_margin = lines[lines.size - 1].all(is_blank)
  margin: List<Item> = if has_margin { lines.remove(lines.size - 1) } else { [] }
  var kept = List<Item>()
  for number, line in lines {
    indent = line.find_where(cell => not is_blank(cell)) else line.size
    is_empty = indent == line.size - 1 and is_break(line[indent])
    if number == 0 {
      if not is_empty { kept.extend(line) }
    } else if margin.size <= indent
        and every i in 0..margin.size { line[i].what == margin[i].what } {
      kept.extend(line[margin.size..])
    } else {
      if not is_empty {
        kept.push(Item { what: :missing_margin, start: line[0].start, end: line[indent].start })
      }

      kept.extend(line[indent..])
    }
  }

  if has_margin { _ = kept.pop() }  // This is the line break before the closing quote.
  kept
}

fn decode(cells: [Item]) -> List<Item> {
  var items = List<Item>(), at = 0
  while at < cells.size {
    if cells[at].what != :char('\\') {
      items.push(cells[at])
      at += 1
      continue
    }

    // A backslash with nothing after it joins the last line to the closing quote's.
    next = cells.get(at + 1) else break
    var used = 2
    what: What? = match next.what {
      :char('\n') => none
      :char('t') => :char('\t')
      :char('\\' | '"') => next.what
      :char('x') => {
        var code = 0
        while used < 4
            and cells.get(at + used)?.what is some(:char(c))
            and c.to_digit(16) is some(digit) {
          code = code * 16 + digit
          used += 1
        }

        if used == 4 { :char(Char(u8(code))) } else { :malformed_escape }
      }
      else => :unknown_escape
    }

    if what is some(found) {
      items.push(Item { what: found, start: cells[at].start, end: cells[at + used - 1].end })
    }

    at += used
  }

  items
}
