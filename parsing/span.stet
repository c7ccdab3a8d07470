// A range of the source, in bytes. It includes `start`, and doesn't include `end`.
pub data Span { start: Size, end: Size } where start <= end

// Returns the text that the span covers. `source` has to be the text that the span came from.
pub fn Span.text_in(self, source: Str) -> Str {
  require source.is_boundary(@start) and source.is_boundary(@end)

  source[@start..@end]
}
