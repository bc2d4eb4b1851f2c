import ./sparse { page_size }

// The buffer starts out dirty, so a gap that isn't zeroed shows.
fn Contents.bytes_at(self, position: Int, count: Size) -> List<u8> {
  var buffer = List.filled(count, u8(0xee))
  buffer.truncate(@read(position, edit buffer))
  buffer
}

test "a write at the largest position takes one page" {
  var contents = Contents.new()
  contents.write(Int.max_value() - 2, "hi")
  expect contents.size() == Int.max_value() and contents.dense_size() == 0
  expect contents.more?.sparse.page_count() == 1
  expect contents.bytes_at(Int.max_value() - 4, 9) == [0, 0, 'h', 'i']
  expect contents.bytes_at(Int.max_value(), 9) == []
}

test "an empty write past the end doesn't extend the file" {
  var contents = Contents.new()
  contents.write(100, "")
  expect contents.size() == 0
}

// An offset or a length that's near a multiple of the page size.
data NearPage { pages: Small, bytes: Small }
type Small = Int where 0 <= it <= 3

fn NearPage.value(self) -> Size { max(0, @pages * page_size + @bytes - 1) }

type Writes = List<(NearPage, NearPage)> where it.size <= 6

test "it reads like one flat list" (writes: Writes, from: NearPage, count: NearPage) {
  var contents = Contents.new(), flat = List<u8>()
  for round, (at, length) in writes {
    bytes = List.filled_by(length.value(), i => u8((round + i) % 251 + 1))
    contents.write(at.value(), bytes)
    for i, byte in bytes {
      flat.grow_to(at.value() + i + 1, 0)
      flat[at.value() + i] = byte
    }
  }

  expect contents.size() == flat.size
  expect contents.bytes_at(0, flat.size + 1) == flat
  expect contents.bytes_at(from.value(), count.value())
    == flat[min(from.value(), flat.size)..].first_items(count.value())
}

// An offset or a length that's near a multiple of the extent size.
fn NearPage.in_extents(self) -> Size { max(0, @pages * extent_size + @bytes - 1) }

const pattern = List.filled_by(251, i => u8(i + 1)).repeat(400)

// A write with no position appends.
type LongWrites = List<(NearPage?, NearPage)> where it.size <= 6

test "it reads like one flat list, across extents and gaps" (
  writes: LongWrites,
  from: NearPage,
  count: NearPage,
) {
  var contents = Contents.new(), flat = List<u8>()
  for round, (place, length) in writes {
    at = place?.in_extents() else flat.size
    bytes = pattern[round..round + length.in_extents()]
    contents.write(at, bytes)
    if bytes.is_empty() { continue }
    flat.grow_to(at + bytes.size, 0)
    flat[at..at + bytes.size].copy_from(bytes)
    expect contents.size() == flat.size and contents.bytes_at(0, flat.size + 1) == flat
  }

  expect contents.bytes_at(from.in_extents(), count.in_extents())
    == flat[min(from.in_extents(), flat.size)..].first_items(count.in_extents())
}
