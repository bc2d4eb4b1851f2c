// A bounded queue of bytes, which is a pipe's buffer.
//
// Its storage grows as it's needed, up to the capacity, so an idle pipe costs no buffer.

// The bytes begin at `start`, and wrap around the end of `storage`.
pub type Ring {
  pub readonly capacity: Size,
  pub readonly size: Size = 0,
  start: Size = 0,
  storage: List<u8> = [],
} where size <= storage.size <= capacity and start <= storage.size

pub fn Ring.new(capacity: Size) -> Ring {
  claim result.size == 0 and result.capacity == capacity

  Ring { capacity }
}

// The byte that's `index` places from the front.
pub spec fn Ring.at(self, index: Int) -> u8? {
  if not 0 <= index < @size { return none }
  @storage[
    if @start + index < @storage.size { @start + index } else { @start + index - @storage.size }
  ]
}

pub fn Ring.room(self) -> Size { @capacity - @size }

// Adds bytes at the back.
pub fn Ring.push(edit self, bytes: [u8]) {
  require bytes.size <= @room()
  claim @size == old @size + bytes.size and @capacity == old @capacity
  claim every i in 0..old @size { @at(i) == (old self).at(i) }
  claim every i, byte in bytes { @at(old @size + i) == byte }

  if @size + bytes.size > @storage.size { @grow(@size + bytes.size) }
  back = wrapped(@start + @size, @storage.size)
  before_wrap = min(bytes.size, @storage.size - back)
  @storage[back..back + before_wrap].copy_from(bytes[..before_wrap])
  @storage[..bytes.size - before_wrap].copy_from(bytes[before_wrap..])
  @size += bytes.size
}

// Fills `buffer` with bytes from the front, and removes them.
pub fn Ring.pop(edit self, edit buffer: [u8]) {
  require buffer.size <= @size
  claim @size == old @size - buffer.size and @capacity == old @capacity
  claim every i, byte in buffer { (old self).at(i) == byte }
  claim every i in 0..@size { @at(i) == (old self).at(buffer.size + i) }

  count = buffer.size
  before_wrap = min(count, @storage.size - @start)
  buffer[..before_wrap].copy_from(@storage[@start..@start + before_wrap])
  buffer[before_wrap..].copy_from(@storage[..count - before_wrap])
  @start = wrapped(@start + count, @storage.size)
  @size -= count
}

fn Ring.grow(edit self, needed: Size) {
  require @storage.size < needed <= @capacity

  @storage.rotate_left(@start)
  @start = 0
  @storage.grow_to(min(@capacity, max(needed, 2 * @storage.size)), 0)
}

// An index is less than one lap past the end, so this needs no division.
fn wrapped(index: Int, length: Size) -> Int {
  if index >= length { index - length } else { index }
}
