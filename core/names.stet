// A map from file names.
//
// A short name is packed into its map's entry, which saves an allocation, and a cache miss on each
// lookup.

const max_short = 23

// A short name's bytes, padded with zeros. The last byte is its length.
type Packed = (u64, u64, u64)

pub type Names<T: Plain> { short: Map<Packed, T>, long: Map<Text, T> }

pub fn Names.new() -> Names<T> { Names { short: Map(), long: Map() } }

pub fn Names.get(self, name: Str) -> T? {
  if name.size <= max_short { @short.get(packed(name)) } else { @long.get(name) }
}

pub fn Names.put(edit self, name: Str, value: T) {
  if name.size <= max_short { @short[packed(name)] = value } else { @long[name] = value }
}

pub fn Names.remove(edit self, name: Str) -> T? {
  if name.size <= max_short { @short.swap_remove(packed(name)) } else { @long.swap_remove(name) }
}

inline fn packed(name: [u8]) -> Packed {
  require name.size <= max_short

  (word_at(name, 0), word_at(name, 8), word_at(name, 16) | (u64(name.size) << 56))
}

inline fn word_at(name: [u8], start: Size) -> u64 {
  name[min(start, name.size)..].load_le64_padded()
}
