// The full state of a bounded pipe: its bytes, and the calls that are asleep on it.
//
// An end is open while a descriptor or a sleeping call holds it. A change to the pipe doesn't wake
// anyone by itself, so after each one, its owner calls `wake_next` until it returns none.
import ./calls { Call, Outcome, Wakeup }
import ./chunks { Chunks }
import ./queue { Queue }

pub type End = reading | writing

// Which ends of a pipe have a descriptor.
pub data Descriptors { has_reader: Bool = true, has_writer: Bool = true }

pub fn Descriptors.without(self, end: End) -> Descriptors {
  Descriptors {
    has_reader: @has_reader and end is :writing,
    has_writer: @has_writer and end is :reading,
  }
}

type SleepingRead { call: Call, wanted: Size }

// The caller's bytes are only lent to a call, so a write that's waiting its turn keeps a copy.
type SleepingWrite { call: Call, size: Size, sent: Size, waiting: List<u8> = [] } where sent <= size

// The pipe holds the first `size` bytes of `buffer`. Any others are the rest of the oldest sleeping
// write, which can then go in without being copied again.
pub type Stream {
  size: Size = 0,
  buffer: Chunks = Chunks.new(),
  capacity: Size,
  atomic_size: Size,  // A write of up to this many bytes goes in all at once.
  pub descriptors: Descriptors = Descriptors {},
  reads: Queue<SleepingRead> = Queue.new(),
  writes: Queue<SleepingWrite> = Queue.new(),
} where size <= capacity
  claim 0 < @capacity and @atomic_size <= @capacity

// Returns a pipe that has a descriptor for each end.
pub fn Stream.new(capacity: Size, atomic_size: Size) -> Stream {
  require capacity > 0

  // A write that's larger than the pipe could never go in all at once.
  Stream { capacity, atomic_size: min(atomic_size, capacity) }
}

// Notes that an end's last descriptor has been closed.
pub fn Stream.close(edit self, end: End) { @descriptors = @descriptors.without(end) }

pub fn Stream.has_bytes(self) -> Bool { @size > 0 }
pub fn Stream.has_sleepers(self) -> Bool { @reads.size > 0 or @writes.size > 0 }

pub fn Stream.has_reader(self) -> Bool { @descriptors.has_reader or @reads.size > 0 }
fn Stream.has_writer(self) -> Bool { @descriptors.has_writer or @writes.size > 0 }

pub fn Stream.is_unused(self) -> Bool {
  claim result
    == (not @descriptors.has_reader
      and not @descriptors.has_writer
      and @reads.size == 0
      and @writes.size == 0)

  not @has_reader() and not @has_writer()
}

pub fn Stream.is_at_end(self) -> Bool {
  claim result == (@size == 0 and not @descriptors.has_writer and @writes.size == 0)

  @size == 0 and not @has_writer()
}

pub fn Stream.discard_bytes(edit self) {
  @size = 0
  @buffer.truncate(0)
}

pub fn Stream.room(self) -> Size { @capacity - @size }

// Moves as many bytes as it can to the start of `into`, and returns how many that was.
pub inline fn Stream.read(edit self, edit into: [u8]) -> Size {
  count = min(into.size, @size)
  @buffer.pop(edit into[..count])
  @size -= count
  count
}

// Takes as many of a new write's bytes as it can, and returns how many that was.
pub inline fn Stream.write(edit self, bytes: [u8]) -> Size {
  // A new write waits its turn, so that small ones can't starve a larger one.
  if @writes.size > 0 { return 0 }
  count = admitted(bytes.size, @room(), is_atomic: bytes.size <= @atomic_size)
  @push(bytes[..count])
  count
}

// Whether a write of this size can go straight in, with nobody to wait behind or to wake.
pub fn Stream.takes_quietly(self, size: Size) -> Bool {
  size <= @room() and @descriptors.has_reader and not @has_sleepers()
}

pub inline fn Stream.push(edit self, bytes: [u8]) {
  require bytes.size <= @room()

  @size += bytes.size
  @buffer.push(bytes)
}

fn admitted(unsent: Size, room: Size, is_atomic: Bool) -> Size {
  if unsent <= room { unsent } else if is_atomic { 0 } else { room }
}

pub fn Stream.sleep_reading(edit self, call: Call, wanted: Size) {
  @reads.push(call.number, SleepingRead { call, wanted })
}

// Puts a write to sleep, after the first `sent` of its bytes have gone in.
pub fn Stream.sleep_writing(edit self, call: Call, bytes: [u8], sent: Size) {
  require sent < bytes.size

  var write = SleepingWrite { call, size: bytes.size, sent }
  if @writes.size == 0 { @buffer.push(bytes[sent..]) } else { write.waiting = bytes[sent..] }
  @writes.push(call.number, write)
}

pub fn Stream.has_sleeper(self, number: Int) -> Bool { @reads.has(number) or @writes.has(number) }

// Ends the sleeping call that has this number.
pub fn Stream.interrupt(edit self, number: Int) -> Wakeup {
  if @reads.remove(number) is some(read) {
    return Wakeup { call: read.call, outcome: :interrupted(0) }
  }

  if @writes.first().call.number == number { @buffer.truncate(@size) }
  write = @writes.remove(number) else panic("the call isn't asleep on this pipe")
  Wakeup { call: write.call, outcome: :interrupted(write.sent) }
}

// Finishes a sleeping call that can now finish, if there is one. Writes go first, so that a read
// finds as many bytes as it can.
pub fn Stream.wake_next(edit self) -> Wakeup? {
  // A reader is only told of the end once no more bytes can come, and a writer is only told of a
  // broken pipe once nobody can read.
  claim if result is some(wakeup) and wakeup.outcome is :end { (old self).is_at_end() }
  claim if result is some(wakeup) and wakeup.outcome is :broken_pipe(_) {
    not old @descriptors.has_reader and old @reads.size == 0
  }

  // When there's nobody left to wake, each sleeper is waiting on a descriptor at the other end.
  claim if result is none and @reads.size > 0 { @size == 0 and @descriptors.has_writer }

  claim if result is none and @writes.size > 0 {
    @room() < max(1, @atomic_size) and @descriptors.has_reader
  }

  @wake_writer() else @wake_reader()
}

// This may move some of the oldest write's bytes, and still leave it asleep.
fn Stream.wake_writer(edit self) -> Wakeup? {
  has_reader = @has_reader()
  if @writes.size == 0 { return none }
  edit write = @writes.first()
  if has_reader {
    @buffer.push(write.waiting.take())
    count =
      admitted(write.size - write.sent, @capacity - @size, is_atomic: write.size <= @atomic_size)
    write.sent += count
    @size += count
    if write.sent < write.size { return none }
  } else {
    @buffer.truncate(@size)
  }

  outcome: Outcome = if has_reader { :wrote(write.size) } else { :broken_pipe(write.sent) }
  Wakeup { call: @writes.pop_first().call, outcome }
}

fn Stream.wake_reader(edit self) -> Wakeup? {
  if @reads.size == 0 or (@size == 0 and @has_writer()) { return none }
  read = @reads.pop_first()
  if @size == 0 { return Wakeup { call: read.call, outcome: :end } }
  var bytes = List.filled(min(read.wanted, @size), u8(0))
  _ = @read(edit bytes)
  Wakeup { call: read.call, outcome: :got(bytes) }
}
