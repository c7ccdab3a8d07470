import ../definition/ends { Range }
import ../definition/items { Item, What }

// A range of the source, in bytes. It includes `start`, and doesn't include `end`.
pub data Span { start: Size, end: Size } where start <= end

internal fn empty_at(at: Size) -> Span { Span { start: at, end: at } }

// True if the span is a whole number of the source's characters.
pub spec fn Span.fits(self, source: Str) -> Bool {
  source.is_boundary(@start) and source.is_boundary(@end)
}

pub spec fn range_of(span: Span?) -> Range? { span?.range() }

internal spec fn Span.range(self) -> Range { Range { start: @start, end: @end } }
internal spec fn Span.item(self, what: What) -> Item { Item { what, start: @start, end: @end } }

// Returns the text that the span covers. `source` has to be the text that the span came from.
pub fn Span.text_in(self, source: Str) -> Str {
  require source.is_boundary(@start) and source.is_boundary(@end)

  source[@start..@end]
}

// A whole character starts at each boundary but the last, and ends at another.
pub proof fn char_at_boundary(text: Str, at: Int) {
  require at < text.size and text.is_boundary(at)
  claim utf8_whole(text.bytes, at) and text.is_boundary(at + utf8_width(text[at]))

  utf8_chars_cut(text.bytes, at)
  utf8_rest(text.bytes[at..])
}
