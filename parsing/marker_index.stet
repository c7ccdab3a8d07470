// Finds which of many markers a text starts with, by one binary search.

part proofs/marker_index

// The entries are in the order of their markers' bytes.
pub type MarkerIndex { pub readonly markers: ProofOnly<List<Text>>, entries: List<Entry> }
  claim are_sorted(@entries) and list_their_prefixes(@entries)
  claim every entry in @entries { entry.is_well_formed(@markers.size) }
  claim every position, marker in @markers {
    any entry in @entries { entry.position == position and entry.marker == marker }
  }

// `prefixes` has all the markers that this one starts with, shortest first, ending with itself.
data Entry { marker: Text, position: Size, prefixes: List<Prefix> = [] }

// A marker's size, and its position in the list that the index was made from.
pub data Prefix { size: Size, position: Size }

pub fn MarkerIndex.new(markers: [Text]) -> MarkerIndex {
  claim result.markers == markers

  sorted = List
    .filled_by(markers.size, position => Entry { marker: markers[position], position })
    .sorted_by(entry => entry.marker.bytes)

  var entries = List<Entry>()
  for done, entry in sorted {
    invariant entries.size == done and every index in 0..done {
      entries[index].marker == sorted[index].marker
        and entries[index].position == sorted[index].position
    }

    invariant list_their_prefixes(entries)
    invariant every earlier in entries { earlier.is_well_formed(markers.size) }

    own = Prefix { size: entry.marker.size, position: entry.position }
    entries.push(Entry { ..entry, prefixes: prefixes_among(entries, entry.marker) + [own] })
  }

  MarkerIndex { markers: proof_only(markers), entries }
}

// Returns the markers that `text` starts with, shortest first.
pub fn MarkerIndex.prefixes_of(self, text: [u8]) -> [Prefix] {
  from self
  claim every prefix in result { prefix.position < @markers.size }
  claim every position, marker in @markers {
    if marker.bytes.is_prefix_of(text) { result.has(Prefix { size: marker.size, position }) }
  }

  count = @entries.partition_point(entry => entry.marker.bytes <= text)
  prefixes_among(@entries[..count], text)
}

// The same, for entries that sort no later than `text`. Whatever sorts between a text and one of
// its prefixes has that prefix too, so the last entry lists them all.
fn prefixes_among(entries: [Entry], text: [u8]) -> [Prefix] {
  from entries

  last = entries.last() else return []
  shared = text.common_prefix(last.marker).size
  last.prefixes[..last.prefixes.partition_point(prefix => prefix.size <= shared)]
}
