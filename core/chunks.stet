// A queue of bytes, which is a pipe's buffer.
//
// The bytes are in chunks, so that a long write is copied once, into memory that needs no clearing,
// and is freed as it's read. Short writes share a chunk.

// Where, past the end of a short read, to fetch bytes for the next one.
const read_ahead = 96

// A write only joins a chunk if that stays within this size. One such chunk is kept when it's
// empty.
const small_chunk = 4096
const max_chunk = 32 * 1024

// The bytes are `front[start..]`, and then those of `rest`. No chunk is empty unless the queue is.
pub type Chunks {
  pub readonly size: Size = 0,
  start: Size = 0,
  front: List<u8> = [],
  rest: Deque<List<u8>> = Deque(),
}
  claim is_trim(@front, @start, @rest.items())
  claim @size == bytes_in(@front, @start, @rest.items()).size

spec fn is_trim(front: [u8], start: Int, rest: [List<u8>]) -> Bool {
  0 <= start <= front.size and every chunk in rest { start < front.size and chunk.size > 0 }
}

spec fn bytes_in(front: [u8], start: Int, rest: [List<u8>]) -> List<u8> {
  require 0 <= start <= front.size

  front[start..] + rest.flat_map(chunk => chunk)
}

proof fn last_chunk(rest: [List<u8>]) {
  claim if rest.last() is some(last) {
    rest.flat_map(chunk => chunk) == rest[..rest.size - 1].flat_map(chunk => chunk) + last
  }
}

// All of the bytes, oldest first.
pub spec fn Chunks.bytes(self) -> List<u8> {
  opaque

  claim result.size == @size

  bytes_in(@front, @start, @rest.items())
}

pub fn Chunks.new() -> Chunks {
  claim result.bytes() == []

  Chunks {}
}

// Adds bytes at the back.
pub inline fn Chunks.push(edit self, bytes: [u8]) {
  claim @bytes() == (old self).bytes() + bytes

  if @rest.is_empty() and @front.size + bytes.size <= small_chunk {
    @front.extend(bytes)
    @size += bytes.size
  } else {
    @push_chunks(bytes)
  }
}

fn Chunks.push_chunks(edit self, bytes: [u8]) {
  claim @bytes() == (old self).bytes() + bytes

  var done: Size = 0
  while done < bytes.size {
    decreases bytes.size - done

    end = min(done + max_chunk, bytes.size)
    @push_chunk(bytes[done..end])
    done = end
  }
}

inline fn Chunks.push_chunk(edit self, part: [u8]) {
  require part.size > 0
  claim @bytes() == (old self).bytes() + part

  if @size == 0 {
    (@front, @start) = (copy part, 0)
  } else if edit @rest.last() is some(last) and last.size + part.size <= small_chunk {
    last.extend(part)
  } else {
    @rest.push_back(part)
  }

  @size += part.size
  proof { last_chunk((old @rest).items()) }

  prove if @rest.size == old @rest.size > 0 {
    @rest.items()[..@rest.size - 1] == (old @rest).items()[..@rest.size - 1]
  }
}

// Fills `buffer` with bytes from the front, and removes them.
pub inline fn Chunks.pop(edit self, edit buffer: [u8]) {
  require buffer.size <= @size
  claim buffer + @bytes() == (old self).bytes()

  end = @start + buffer.size
  if end >= @front.size { return @pop_chunks(edit buffer) }
  start = replace(edit @start, end)
  @size -= buffer.size
  @front.prefetch(end + read_ahead)
  buffer.copy_from(@front[start..end])
}

fn Chunks.pop_chunks(edit self, edit buffer: [u8]) {
  require buffer.size <= @size
  claim buffer + @bytes() == (old self).bytes()

  var done = 0
  while done < buffer.size {
    invariant buffer[..done] + bytes_in(@front, @start, @rest.items()) == (old self).bytes()

    count = min(buffer.size - done, @front.size - @start)
    buffer[done..done + count].copy_from(@front[@start..@start + count])
    done += count
    @start += count
    if @start == @front.size {
      next_chunk(edit @front, edit @rest)
      @start = 0
    }
  }

  @size -= done
}

fn next_chunk(edit front: List<u8>, edit rest: Deque<List<u8>>) {
  if rest.is_empty() and front.size <= small_chunk { return front.clear() }
  front = rest.pop_front() else []
}

// Keeps only the oldest `size` bytes.
pub fn Chunks.truncate(edit self, size: Size) {
  require size <= @size
  claim @bytes() == (old self).bytes()[..size]

  var extra = @size - size
  while @rest.last() is some(last) and last.size <= extra {
    decreases @rest.size
    invariant extra >= 0 and is_trim(@front, @start, @rest.items())
    invariant bytes_in(@front, @start, @rest.items()) == (old self).bytes()[..size + extra]

    extra -= last.size
    _ = @rest.pop_back()
  }

  @size = size
  if extra == 0 { return }
  spec before = @rest.items()
  edit chunk = if @rest.is_empty() { @front } else { @rest[@rest.size - 1] }
  chunk.truncate(chunk.size - extra)
  chunk.shrink_to_fit()
  proof { last_chunk(@rest.items()) }

  prove if before.size > 0 {
    @rest.items()[..before.size - 1] == before[..before.size - 1]
  }
}
