// A slow, plain parser for any syntax, which shares no code with the real one. It follows the
// spec's order: find the end by recursion, cut the margin from the lines, and only then decode.

import interpolated { Escape, Pair, ParseError, Problem, Span, Style, Syntax, Unclosed }
import ./helpers { span }

const most_broken_holes = 20

// One character, hole or mistake, and the part of the source that it came from. An item that hasn't
// been decoded yet is called a cell.
pub data Item { what: What, span: Span }
pub type What = char(Char) | hole(expression: Span) | mistake(Problem)

pub data Parsed { style: Size, span: Span, margin: Span?, items: List<Item> }

// Positions in a Scanner count its cells.
data Scanner { syntax: Syntax, cells: List<Item> }

// Something that's open: the positions of its opening marker, and the marker that closes it.
data Opened { start: Int, end: Int, closer: Text }

pub fn parse_forgiving(syntax: Syntax, source: Str, at: Size) -> Parsed {
  parse(syntax, source, at) catch _ { parse(syntax, source, at, forgives: true) }
}

pub fn parse(syntax: Syntax, source: Str, at: Size, forgives: Bool = false) -> Parsed {
  scanner = Scanner { syntax, cells: cells_from(source, at) }
  style = syntax.styles
      .filter(each => has(scanner.cells, 0, each.open))
      .max_by(each => each.open.size)
    else fail ParseError.no_opening_quote(at)

  (end, cells) = scanner.string(style, 0, hole: none, forgives: forgives)
  (lines, margin) = if style.lines is :margin { dedent(cells) } else { (cells, none) }
  var items = decode(style, lines)

  // The line break before the closing quote goes, unless an escape has already taken it.
  if margin is some(found) and items.last() is some(last) and last.span.end == found.start {
    _ = items.pop()
  }

  Parsed {
    style: syntax.styles.find(style) else panic("it's one of them"),
    span: scanner.span(0, end),
    margin,
    items,
  }
}

fn cells_from(source: Str, start: Size) -> List<Item> {
  var cells = List<Item>(), at = start
  while source.bytes.decode_char(at) is some(written) {
    (char, size) = if source[at..].starts_with("\r\n") { ('\n', 2) } else { written }
    cells.push(Item { what: :char(char), span: span(at, at + size) })
    at += size
  }

  cells
}

fn char_at(cells: [Item], at: Int) -> Char? {
  if cells.get(at)?.what is some(:char(char)) { char } else { none }
}

fn has(cells: [Item], start: Int, marker: Str) -> Bool {
  var at = start
  for char in marker.chars {
    if char_at(cells, at) != char { return false }
    at += 1
  }

  true
}

fn opened(at: Int, opener: Str, closer: Str) -> Opened {
  Opened { start: at, end: at + opener.char_count(), closer }
}

fn Scanner.span(self, start: Int, end: Int) -> Span {
  span(@cells[start].span.start, @cells[end - 1].span.end)
}

fn Scanner.unclosed(self, open: Opened, at: Int, hole: Span?) -> Unclosed {
  opener = @span(open.start, open.end)
  Unclosed { opener, expected: open.closer, stopped_at: @cells[at - 1].span.end, hole }
}

// Returns the end of the string at `start`, and its characters and holes as they're written.
fn Scanner.string(
  self,
  style: Style,
  start: Int,
  hole: Span?,
  forgives: Bool = false,
) -> (Int, List<Item>) {
  quote = opened(start, style.open, style.close)
  var body = List<Item>(), at = quote.end
  loop {
    pair = style.holes.filter(each => has(@cells, at, each.open)).max_by(each => each.open.size)
    hole_size = pair?.open.size else 0
    quote_size = if has(@cells, at, style.close) { style.close.size } else { 0 }
    if escape_at(style, @cells, at) is some(escape)
        and whole_marker(escape).size > max(hole_size, quote_size) {
      (_, end) = read_escape(escape, @cells, at)
      body.extend(@cells[at..end])
      at = end
    } else if quote_size > hole_size {
      return (at + style.close.char_count(), body)
    } else if pair is some(found) {
      open = opened(at, found.open, found.close)
      is_broken = forgives and @is_broken(style, open)
      (end, closer): (Int, Text) = if is_broken {
        @broken_end(style, open)
      } else {
        (@code_end(open, hole else @span(at, open.end), is_hole: true), found.close)
      }

      whole = @span(at, end)
      expression = span(whole.start + found.open.size, whole.end - closer.size)
      body.push(Item { what: :hole(expression), span: whole })
      at = end
      if is_broken { body.push(@mistake_at(:broken_hole, at)) }
      if body.count(cell => cell.what is :mistake(:broken_hole)) == most_broken_holes { break }
    } else if at == @cells.size or style.lines is :single and is_break(@cells[at]) {
      if forgives { break }
      fail ParseError.unclosed(@unclosed(quote, at, hole))
    } else {
      body.push(@cells[at])
      at += 1
    }
  }

  (at, body + [@mistake_at(:unfinished_literal, at)])
}

fn Scanner.mistake_at(self, problem: Problem, at: Int) -> Item {
  offset = @cells[at - 1].span.end
  Item { what: :mistake(problem), span: span(offset, offset) }
}

fn Scanner.is_broken(self, style: Style, hole: Opened) -> Bool {
  opener = @span(hole.start, hole.end)
  _ = @code_end(hole, opener, is_hole: true, is_one_line: style.lines is :single) catch _ {
    return true
  }

  false
}

// Returns the end of a broken hole, and its closing marker, which is empty if it has none.
fn Scanner.broken_end(self, style: Style, hole: Opened) -> (Int, Text) {
  var due = List<Text>(), start = hole.end, at = start
  while at < @line_end(at) {
    (marker, closes) =
      @marker_in_code(start, at, due.last() else hole.closer, is_hole: due.is_empty())
    if closes and not due.is_empty() {
      _ = due.pop()
      start = at + marker.char_count()
    } else if marker.is_empty() or closes {
      if @has_in_code(start, at, hole.closer, not @could_be_name(hole.closer)) {
        return (at + hole.closer.char_count(), hole.closer)
      }
    } else if @syntax.brackets.first_where(pair => pair.open == marker) is some(pair) {
      due.push(pair.close)
      start = at + marker.char_count()
    } else {
      start = @nested_end(marker, at, @span(hole.start, hole.end)) catch _ {
        return (if has(@cells, at, style.close) { at } else { @line_end(at) }, "")
      }
    }

    at = max(at + 1, start)
  }

  (at, "")
}

fn Scanner.line_end(self, at: Int) -> Int {
  at + (@cells[at..].find_where(is_break) else (@cells.size - at))
}

fn Scanner.code_end(
  self,
  open: Opened,
  hole: Span,
  is_hole: Bool,
  is_one_line: Bool = false,
) -> Int {
  var start = open.end, at = start
  loop {
    (marker, closes) = @marker_in_code(start, at, open.closer, is_hole)
    if closes { return at + marker.char_count() }
    if not marker.is_empty() {
      start = @nested_end(marker, at, hole, is_one_line)
      at = start
    } else if @syntax.brackets.any(pair => @has_in_code(start, at, pair.close)) {
      fail ParseError.mismatched(@unclosed(open, at, hole))
    } else if at == @cells.size or is_one_line and is_break(@cells[at]) {
      fail ParseError.unclosed(@unclosed(open, at, hole))
    } else {
      at += 1
    }
  }
}

// Returns the longest marker at `at` that opens something or is `closer`, or else an empty text.
// The Bool is true if it closes.
fn Scanner.marker_in_code(self, start: Int, at: Int, closer: Str, is_hole: Bool) -> (Text, Bool) {
  quotes = @syntax.styles.map(style => style.open)
  found = code_openers(@syntax).filter(each => @has_in_code(start, at, each, quotes.has(each)))
  opener = found.max_by(each => each.size) else ""
  can_close = @has_in_code(start, at, closer, is_hole and not @could_be_name(closer))
  if can_close and closer.size >= opener.size { (closer, true) } else { (opener, false) }
}

// Lists the markers that open something in a hole.
pub fn code_openers(syntax: Syntax) -> List<Text> {
  comments = syntax.comments.map(comment => match comment {
    :line(marker) => marker
    :block(pair) | :nesting_block(pair) => pair.open
  })

  syntax.styles.map(style => style.open) + syntax.brackets.map(pair => pair.open) + comments
}

// No word reaches back past `start`, where the last marker ended.
fn Scanner.has_in_code(
  self,
  start: Int,
  at: Int,
  marker: Str,
  is_before_text: Bool = false,
) -> Bool {
  has(@cells, at, marker)
    and (at == start or not @splits_word(at))
    and (is_before_text or not @splits_word(at + marker.char_count()))
}

fn Scanner.splits_word(self, at: Int) -> Bool {
  [at - 1, at].all(side => char_at(@cells, side) is some(char) and @can_be_in_name(char))
}

fn Scanner.could_be_name(self, text: Str) -> Bool {
  text.char_list().all(char => @can_be_in_name(char))
}

fn Scanner.can_be_in_name(self, char: Char) -> Bool {
  char is 'a'..='z' | 'A'..='Z' | '0'..='9' | '_'
    or @syntax.name_characters.any(range => range.first <= char <= range.last)
}

// Returns the end of the string, bracket or comment that `marker` opens.
fn Scanner.nested_end(self, marker: Str, at: Int, hole: Span, is_one_line: Bool = false) -> Int {
  for style in @syntax.styles {
    if style.open == marker { return @string(style, at, hole).0 }
  }

  for pair in @syntax.brackets {
    if pair.open == marker {
      return @code_end(
        opened(at, pair.open, pair.close),
        hole,
        is_hole: false,
        is_one_line: is_one_line,
      )
    }
  }

  for comment in @syntax.comments {
    match comment {
      :line(opener) if opener == marker => return @line_end(at)
      :block(pair) | :nesting_block(pair) if pair.open == marker =>
        return @comment_end(pair, comment is :nesting_block(_), at, hole)
      else => {}
    }
  }

  panic("the marker opens something")
}

fn Scanner.comment_end(self, pair: Pair, nests: Bool, start: Int, hole: Span) -> Int {
  open = opened(start, pair.open, pair.close)
  var at = open.end
  while at < @cells.size {
    closes = has(@cells, at, pair.close)
    opens = nests and has(@cells, at, pair.open)
    if closes and not (opens and pair.open.size > pair.close.size) {
      return at + pair.close.char_count()
    }

    at = if opens { @comment_end(pair, nests, at, hole) } else { at + 1 }
  }

  fail ParseError.unclosed(@unclosed(open, at, hole))
}

fn is_blank(cell: Item) -> Bool { cell.what is :char(' ' | '\t') }
fn is_break(cell: Item) -> Bool { cell.what is :char('\n') }

// Returns the cells without their margin, and the margin.
fn dedent(cells: [Item]) -> (List<Item>, Span?) {
  var lines: List<List<Item>> = [[]]  // Each but the last ends with its line break.
  for cell in cells {
    lines[lines.size - 1].push(cell)
    if is_break(cell) { lines.push([]) }
  }

  if lines.size == 1 { return (copy cells, none) }

  has_margin = lines[lines.size - 1].all(is_blank)
  margin: List<Item> = if has_margin { lines.remove(lines.size - 1) } else { [] }
  var kept = List<Item>()
  for number, line in lines {
    indent = line.find_where(cell => not is_blank(cell)) else line.size
    is_empty = indent == line.size - 1 and is_break(line[indent])
    if number == 0 {
      if not is_empty { kept.extend(line) }
    } else if margin.size <= indent
        and every i in 0..margin.size { line[i].what == margin[i].what } {
      kept.extend(line[margin.size..])
    } else {
      indentation = span(line[0].span.start, line[indent].span.start)
      if not is_empty {
        kept.push(Item { what: :mistake(:missing_margin), span: indentation })
      }

      kept.extend(line[indent..])
    }
  }

  end = cells[cells.size - 1].span.end
  (kept, if has_margin { span(end - margin.size, end) } else { none })
}

fn decode(style: Style, cells: [Item]) -> List<Item> {
  var items = List<Item>(), at = 0
  var blanks = 0  // How many of the last items are spaces and tabs, with no escape among or after.
  while at < cells.size {
    if escape_at(style, cells, at) is some(escape) {
      (decoded, end) = read_escape(escape, cells, at)
      items.extend(decoded)
      blanks = 0
      at = end
    } else {
      if style.trims_line_ends and is_break(cells[at]) { items.truncate(items.size - blanks) }
      items.push(cells[at])
      blanks = if is_blank(cells[at]) { blanks + 1 } else { 0 }
      at += 1
    }
  }

  items
}

// Returns all that has to match for the escape to be recognized.
pub fn whole_marker(escape: Escape) -> Text {
  if escape.meaning is :line_join { "{escape.marker}\n" } else { escape.marker }
}

fn escape_at(style: Style, cells: [Item], at: Int) -> Escape? {
  style.escapes
    .filter(escape => has(cells, at, whole_marker(escape)))
    .max_by(escape => whole_marker(escape).size)
}

// Returns what the escape at `start` stands for, and its end.
fn read_escape(escape: Escape, cells: [Item], start: Int) -> (List<Item>, Int) {
  at = start + whole_marker(escape).char_count()
  (what, end): (What, Int) = match escape.meaning {
    :line_join => return ([], at)
    :kept => return (copy cells[start..at], at)
    :char(char) => (:char(char), at)
    :nul if char_at(cells, at) is some('0'..='7') => (:mistake(:unknown_escape), at + 1)
    :nul => (:char('\0'), at)
    :unknown =>
      (:mistake(:unknown_escape), if char_at(cells, at) is none | some('\n') { at } else { at + 1 })
    :lone => (:mistake(:lone_marker), at)
    :hex(count) => read_fixed(cells, at, count)
    :hex_until(closer) => read_until(cells, at, closer)
    :utf16 => read_pair(cells, at, escape.marker) else read_fixed(cells, at, 4)
  }

  ([Item { what, span: span(cells[start].span.start, cells[end - 1].span.end) }], end)
}

// Reads up to `most` hex digits, and returns their number and their end. Any number that's too
// large to be a character is returned as the first such number.
fn read_digits(cells: [Item], start: Int, most: Int) -> (Int, Int) {
  var number = 0, at = start
  while at < start + most
      and char_at(cells, at) is some(char)
      and char.to_digit(16) is some(digit) {
    number = min(number * 16 + digit, 0x11_0000)
    at += 1
  }

  (number, at)
}

fn numbered(number: Int) -> What {
  if Char.of(u32(number)) is some(char) { :char(char) } else { :mistake(:not_a_character) }
}

fn read_fixed(cells: [Item], at: Int, count: Int) -> (What, Int) {
  (number, end) = read_digits(cells, at, count)
  (if end == at + count { numbered(number) } else { :mistake(:malformed_escape) }, end)
}

fn read_until(cells: [Item], at: Int, closer: Str) -> (What, Int) {
  (number, end) = read_digits(cells, at, cells.size)
  if not has(cells, end, closer) { return (:mistake(:malformed_escape), end) }
  (if end > at { numbered(number) } else { :mistake(:malformed_escape) }, end + closer.char_count())
}

fn read_pair(cells: [Item], at: Int, marker: Str) -> (What, Int)? {
  (high, middle) = read_digits(cells, at, 4)
  (low, end) = read_digits(cells, middle + marker.char_count(), 4)
  if high >> 10 != 0b110110 or low >> 10 != 0b110111 or not has(cells, middle, marker) {
    return none
  }

  (numbered(0x1_0000 + (((high & 0x3ff) << 10) | (low & 0x3ff))), end)
}
