// Why a MarkerIndex misses no marker.

part of marker_index

spec fn are_sorted(entries: [Entry]) -> Bool {
  every later in 0..entries.size {
    every earlier in 0..later { entries[earlier].marker.bytes <= entries[later].marker.bytes }
  }
}

spec fn list_their_prefixes(entries: [Entry]) -> Bool {
  every later in 0..entries.size {
    every earlier in 0..later + 1 {
      entries[earlier].is_listed(entries[later].marker, entries[later].prefixes)
    }
  }
}

// True if the entry is among `prefixes`, or `text` doesn't start with its marker.
spec fn Entry.is_listed(self, text: [u8], prefixes: [Prefix]) -> Bool {
  not @marker.bytes.is_prefix_of(text)
    or prefixes.has(Prefix { size: @marker.size, position: @position })
}

spec fn Entry.is_well_formed(self, marker_count: Int) -> Bool {
  (every prefix in @prefixes { prefix.position < marker_count }) and is_shortest_first(@prefixes)
}

spec fn is_shortest_first(prefixes: [Prefix]) -> Bool {
  every later in 0..prefixes.size {
    every earlier in 0..later { prefixes[earlier].size <= prefixes[later].size }
  }
}
