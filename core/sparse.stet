// The bytes of a file that come after its first gap.
//
// They're kept in pages, and only the pages that were written exist. So a process that seeks far
// past the end and writes one byte can't make the kernel allocate the gap.

pub const page_size = 4096

// A page may be missing, or shorter than page_size. The bytes that it lacks are zeros.
pub type Sparse { pub readonly size: Int = 0, pages: Map<Int, List<u8>> = Map() } where size >= 0

pub fn Sparse.new() -> Sparse { Sparse {} }

pub fn Sparse.page_count(self) -> Size { @pages.size }

// Fills the start of `buffer` with the bytes at `position`, and returns how many there were.
pub fn Sparse.read(self, position: Int, edit buffer: [u8]) -> Size {
  require position >= 0

  if position >= @size { return 0 }
  count = min(buffer.size, @size - position)
  var done = 0
  while done < count {
    decreases count - done

    offset = (position + done) % page_size
    length = min(count - done, page_size - offset)
    var stored = 0
    if @pages.get((position + done) / page_size) is some(page) and offset < page.size {
      stored = min(length, page.size - offset)
      buffer[done..done + stored].copy_from(page[offset..offset + stored])
    }

    if stored < length { buffer[done + stored..done + length].fill(0) }
    done += length
  }

  count
}

// Stores `bytes` at `position`, and extends the file if they go past its end.
pub fn Sparse.write(edit self, position: Int, bytes: [u8]) {
  require 0 <= position <= Int.max_value() - bytes.size

  var done = 0
  while done < bytes.size {
    decreases bytes.size - done

    offset = (position + done) % page_size
    length = min(bytes.size - done, page_size - offset)
    edit page = @pages.get_or_insert((position + done) / page_size, [])
    overwrite(edit page, offset, bytes[done..done + length])
    done += length
  }

  if not bytes.is_empty() { @size = max(@size, position + bytes.size) }
}

// Stores `bytes` at `offset`, and extends the page as far as that needs.
pub fn overwrite(edit page: List<u8>, offset: Size, bytes: [u8]) {
  if page.size < offset { page.grow_to(offset, 0) }
  overlap = min(bytes.size, page.size - offset)
  if overlap > 0 { page[offset..offset + overlap].copy_from(bytes[..overlap]) }
  page.extend(bytes[overlap..])
}
