// The bytes of an in-memory file.
//
// Nearly every file is written without gaps, so those bytes are in extents that are found by their
// position alone. Once a write leaves a gap, the extents stop growing, and the rest is sparse.
import ./sparse { Sparse, overwrite }

const extent_size = 32 * 1024

// Where, past the end of a read, to fetch bytes for the next one.
const read_ahead = 96

// A small file only has its first extent. Every extent but the last is full.
pub type Contents { first: List<u8> = [], more: Box<More>? = none }

type More { extents: List<List<u8>> = [], extent_bytes: Size = 0, sparse: Sparse = Sparse.new() }

pub fn Contents.new() -> Contents { Contents {} }

pub fn Contents.size(self) -> Int { max(@dense_size(), @more?.sparse.size else 0) }

fn Contents.dense_size(self) -> Size { @first.size + (@more?.extent_bytes else 0) }

// Fills the start of `buffer` with the bytes at `position`, and returns how many there were.
pub inline fn Contents.read(self, position: Int, edit buffer: [u8]) -> Size {
  require position >= 0

  count = read_extent(@first, position, edit buffer)
  if @more is some(more) {
    count + more.read(position + count, edit buffer[count..])
  } else {
    count
  }
}

// Reads on from the end of the first extent, or from past it.
fn More.read(self, position: Int, edit buffer: [u8]) -> Size {
  var done = 0
  while done < buffer.size and extent_size <= position + done < extent_size + @extent_bytes {
    at = position + done
    done += read_extent(@extents[at / extent_size - 1], at % extent_size, edit buffer[done..])
  }

  done + @sparse.read(position + done, edit buffer[done..])
}

inline fn read_extent(extent: [u8], offset: Int, edit buffer: [u8]) -> Size {
  if offset >= extent.size { return 0 }
  count = min(buffer.size, extent.size - offset)
  extent.prefetch(offset + count + read_ahead)
  buffer[..count].copy_from(extent[offset..offset + count])
  count
}

// Stores `bytes` at `position`, and extends the file if they go past its end.
pub inline fn Contents.write(edit self, position: Int, bytes: [u8]) {
  require 0 <= position <= Int.max_value() - bytes.size

  if @more is none and position == @first.size and position + bytes.size <= extent_size {
    @first.extend(bytes)
  } else {
    @write_anywhere(position, bytes)
  }
}

fn Contents.write_anywhere(edit self, position: Int, bytes: [u8]) {
  var done = 0
  while done < bytes.size {
    at = position + done
    dense_size = @dense_size()
    has_gap = max(at, @size()) > dense_size
    if has_gap and at >= dense_size { return @make_more().sparse.write(at, bytes[done..]) }

    var length = min(bytes.size - done, extent_size - at % extent_size)
    if has_gap { length = min(length, dense_size - at) }
    part = bytes[done..done + length]
    if at < extent_size {
      overwrite(edit @first, at, part)
    } else {
      @make_more().write(at - extent_size, part)
    }

    done += length
  }
}

fn Contents.make_more(edit self) -> edit Box<More> {
  if @more is none { @more = Box.of(More {}) }
  @more else panic("it was just made")
}

// Writes within one extent. `at` counts from the end of the file's first.
fn More.write(edit self, at: Size, bytes: [u8]) {
  if at / extent_size == @extents.size {
    var extent = List<u8>()
    extent.reserve_exact(extent_size)
    @extents.push(extent)
  }

  overwrite(edit @extents[at / extent_size], at % extent_size, bytes)
  @extent_bytes = max(@extent_bytes, at + bytes.size)
}
