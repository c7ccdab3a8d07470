// Which syntaxes a parser can be made from.

import ../parsing/syntax { CharRange, Comment, Escape, Pair, Style, Syntax }
import ./markers { Marker, markers_in, openers }

pub spec fn is_usable(syntax: Syntax) -> Bool {
  (every style in syntax.styles { is_marker(style.open) and has_usable_inside(syntax, style) })
    and are_usable_pairs(syntax.brackets)
    and (every comment in syntax.comments { is_usable_comment(comment) })
    and are_distinct(openers(syntax))
    and every range in syntax.name_characters { is_usable_range(range) }
}

pub spec fn is_usable_range(range: CharRange) -> Bool {
  range.first <= range.last and every space in [Int(' '), Int('\t'), Int('\r'), Int('\n')] {
    space < Int(range.first) or Int(range.last) < space
  }
}

pub spec fn has_usable_inside(syntax: Syntax, style: Style) -> Bool {
  is_marker(style.close)
    and are_usable_pairs(style.holes)
    and (every escape in style.escapes { is_usable_escape(escape) })
    and are_distinct(markers_in(syntax, :string(style)))
}

pub spec fn are_usable_pairs(pairs: [Pair]) -> Bool {
  every pair in pairs { is_marker(pair.open) and is_marker(pair.close) }
}

pub spec fn is_usable_escape(escape: Escape) -> Bool {
  is_marker(escape.marker)
    and if escape.meaning is :hex_until(closer) { is_marker(closer) and digit_of(closer[0]) >= 16 }
}

pub spec fn is_usable_comment(comment: Comment) -> Bool {
  match comment {
    :line(marker) => is_marker(marker)
    :block(pair) => is_marker(pair.open) and is_marker(pair.close)
    :nesting_block(pair) =>
      is_marker(pair.open) and is_marker(pair.close) and pair.open != pair.close
  }
}

pub spec fn is_marker(text: [u8]) -> Bool {
  text.size > 0 and text[0] is not ' ' | '\t' and not text.has('\n') and not text.has('\r')
}

pub spec fn are_distinct(markers: [Marker]) -> Bool {
  every later in 0..markers.size {
    every earlier in 0..later { markers[earlier].text != markers[later].text }
  }
}
