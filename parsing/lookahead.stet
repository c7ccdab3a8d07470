// What's written at an offset of the source.

pub fn is_at(source: Str, at: Size, marker: Str) -> Bool {
  require at <= source.size

  source.bytes[at..].starts_with(marker)
}

// Returns the end of the LF or CR LF at `at`, if there is one.
pub fn line_break_end(source: Str, at: Size) -> Size? {
  require at <= source.size

  if is_at(source, at, "\n") { at + 1 } else if is_at(source, at, "\r\n") { at + 2 } else { none }
}
