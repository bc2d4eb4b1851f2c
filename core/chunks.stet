// A queue of bytes, which is a pipe's buffer.
//
// The bytes are in chunks, so that a long write is copied once, into memory that needs no clearing,
// and is freed as it's read. Short writes share a chunk.

// Where, past the end of a short read, to fetch bytes for the next one.
const read_ahead = 96

// A write only joins a chunk if that stays within this size. One such chunk is kept when it's
// empty.
const small_chunk = 4096
const max_chunk = 32 * 1024

// The bytes are `front[start..]`, and then those of `rest`. No chunk is empty unless the queue is.
pub type Chunks {
  pub readonly size: Size = 0,
  start: Size = 0,
  front: List<u8> = [],
  rest: Deque<List<u8>> = Deque(),
}

pub fn Chunks.new() -> Chunks {
  claim result.is_valid()

  Chunks {}
}

pub spec fn Chunks.is_valid(self) -> Bool {
  @start <= @front.size
    and @size == @bytes().size
    and @rest.all(chunk => @start < @front.size and not chunk.is_empty())
}

// All of the bytes, oldest first.
pub spec fn Chunks.bytes(self) -> List<u8> {
  concat([@front[@start..], @rest.map(chunk => chunk).flatten()])
}

// Adds bytes at the back.
pub inline fn Chunks.push(edit self, bytes: [u8]) {
  tested claim if (old self).is_valid() {
    @is_valid() and @bytes() == concat([(old self).bytes(), bytes])
  }

  if @rest.is_empty() and @front.size + bytes.size <= small_chunk {
    @front.extend(bytes)
    @size += bytes.size
  } else {
    @push_chunks(bytes)
  }
}

fn Chunks.push_chunks(edit self, bytes: [u8]) {
  for part in bytes.chunks(max_chunk) {
    if @size == 0 {
      (@front, @start) = (copy part, 0)
    } else if edit @rest.last() is some(last) and last.size + part.size <= small_chunk {
      last.extend(part)
    } else {
      @rest.push_back(part)
    }

    @size += part.size
  }
}

// Fills `buffer` with bytes from the front, and removes them.
pub inline fn Chunks.pop(edit self, edit buffer: [u8]) {
  require buffer.size <= @size
  tested claim if (old self).is_valid() {
    @is_valid() and concat([buffer, @bytes()]) == (old self).bytes()
  }

  end = @start + buffer.size
  if end >= @front.size { return @pop_chunks(edit buffer) }
  start = replace(edit @start, end)
  @size -= buffer.size
  @front.prefetch(end + read_ahead)
  buffer.copy_from(@front[start..end])
}

fn Chunks.pop_chunks(edit self, edit buffer: [u8]) {
  require buffer.size <= @size

  var done = 0
  while done < buffer.size {
    count = min(buffer.size - done, @front.size - @start)
    buffer[done..done + count].copy_from(@front[@start..@start + count])
    done += count
    @start += count
    if @start == @front.size {
      next_chunk(edit @front, edit @rest)
      @start = 0
    }
  }

  @size -= done
}

fn next_chunk(edit front: List<u8>, edit rest: Deque<List<u8>>) {
  if rest.is_empty() and front.size <= small_chunk { return front.clear() }
  front = rest.pop_front() else []
}

// Keeps only the oldest `size` bytes.
pub fn Chunks.truncate(edit self, size: Size) {
  require size <= @size
  tested claim if (old self).is_valid() { @is_valid() and @bytes() == (old self).bytes()[..size] }

  var extra = @size - size
  while @rest.last() is some(last) and last.size <= extra {
    decreases @rest.size

    extra -= last.size
    _ = @rest.pop_back()
  }

  @size = size
  if extra == 0 { return }
  edit chunk = if @rest.is_empty() { @front } else { @rest[@rest.size - 1] }
  chunk.truncate(chunk.size - extra)
  chunk.shrink_to_fit()
}
