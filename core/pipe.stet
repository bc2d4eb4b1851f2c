// A bounded pipe, with the calls that are asleep on it.
//
// An end is open while a descriptor or a sleeping call holds it. A change to the pipe doesn't wake
// anyone by itself, so after each one, the kernel calls `wake_next` until it returns none.
import ./calls { Call, Outcome, Wakeup }
import ./queue { Queue }
import ./ring { Ring }

pub type End = reading | writing

type SleepingRead { call: Call, wanted: Size }

// The caller's bytes are only lent to a call, so a write that sleeps keeps those that didn't fit.
type SleepingWrite { call: Call, size: Size, sent: Size, tail: List<u8> }
  where 0 <= size - sent <= tail.size

pub type Pipe {
  buffer: Ring,
  atomic_size: Size,  // A write of up to this many bytes goes in all at once.
  has_read_descriptor: Bool = true,
  has_write_descriptor: Bool = true,
  reads: Queue<SleepingRead> = Queue.new(),
  writes: Queue<SleepingWrite> = Queue.new(),
}
  claim 0 < @buffer.capacity and @atomic_size <= @buffer.capacity

// Returns a pipe that has a descriptor for each end.
pub fn Pipe.new(capacity: Size, atomic_size: Size) -> Pipe {
  require capacity > 0

  // A write that's larger than the pipe could never go in all at once.
  Pipe { buffer: Ring.new(capacity), atomic_size: min(atomic_size, capacity) }
}

// Notes that an end's last descriptor has been closed.
pub fn Pipe.close(edit self, end: End) {
  match end {
    :reading => @has_read_descriptor = false
    :writing => @has_write_descriptor = false
  }
}

pub fn Pipe.has_reader(self) -> Bool { @has_read_descriptor or @reads.size > 0 }
fn Pipe.has_writer(self) -> Bool { @has_write_descriptor or @writes.size > 0 }

pub fn Pipe.is_unused(self) -> Bool {
  tested claim result
    == (not @has_read_descriptor
      and not @has_write_descriptor
      and @reads.size == 0
      and @writes.size == 0)

  not @has_reader() and not @has_writer()
}

pub fn Pipe.is_at_end(self) -> Bool {
  tested claim result == (@buffer.size == 0 and not @has_write_descriptor and @writes.size == 0)

  @buffer.size == 0 and not @has_writer()
}

// Moves as many bytes as it can to the start of `into`, and returns how many that was.
pub fn Pipe.read(edit self, edit into: [u8]) -> Size {
  count = min(into.size, @buffer.size)
  @buffer.pop(edit into[..count])
  count
}

// Takes as many of a new write's bytes as it can, and returns how many that was.
pub fn Pipe.write(edit self, bytes: [u8]) -> Size {
  // A new write waits its turn, so that small ones can't starve a larger one.
  if @writes.size > 0 { return 0 }
  admit(edit @buffer, bytes, is_atomic: bytes.size <= @atomic_size)
}

fn admit(edit buffer: Ring, bytes: [u8], is_atomic: Bool) -> Size {
  if is_atomic and bytes.size > buffer.room() { return 0 }
  count = min(bytes.size, buffer.room())
  buffer.push(bytes[..count])
  count
}

pub fn Pipe.sleep_reading(edit self, call: Call, wanted: Size) {
  @reads.push(call.number, SleepingRead { call, wanted })
}

// Puts a write to sleep, after the first `sent` of its bytes have gone in.
pub fn Pipe.sleep_writing(edit self, call: Call, bytes: [u8], sent: Size) {
  require sent < bytes.size

  @writes.push(call.number, SleepingWrite { call, size: bytes.size, sent, tail: bytes[sent..] })
}

pub fn Pipe.has_sleeper(self, number: Int) -> Bool { @reads.has(number) or @writes.has(number) }

// Ends the sleeping call that has this number, if there is one.
pub fn Pipe.interrupt(edit self, number: Int) -> Wakeup? {
  if @reads.remove(number) is some(read) {
    return Wakeup { call: read.call, outcome: :interrupted(0) }
  }

  write = try @writes.remove(number)
  Wakeup { call: write.call, outcome: :interrupted(write.sent) }
}

// Finishes a sleeping call that can now finish, if there is one. Writes go first, so that a read
// finds as many bytes as it can.
pub fn Pipe.wake_next(edit self) -> Wakeup? {
  // A reader is only told of the end once no more bytes can come, and a writer is only told of a
  // broken pipe once nobody can read.
  tested claim if result is some(wakeup) and wakeup.outcome is :end { (old self).is_at_end() }
  tested claim if result is some(wakeup) and wakeup.outcome is :broken_pipe(_) {
    not old @has_read_descriptor and old @reads.size == 0
  }

  // When there's nobody left to wake, each sleeper is waiting on a descriptor at the other end.
  tested claim if result is none and @reads.size > 0 { @buffer.size == 0 and @has_write_descriptor }

  tested claim if result is none and @writes.size > 0 {
    @buffer.room() < max(1, @atomic_size) and @has_read_descriptor
  }

  @wake_writer() else @wake_reader()
}

// This may move some of the oldest write's bytes, and still leave it asleep.
fn Pipe.wake_writer(edit self) -> Wakeup? {
  has_reader = @has_reader()
  if @writes.size == 0 { return none }
  edit write = @writes.first()
  if has_reader {
    unsent = write.tail.last_items(write.size - write.sent)
    write.sent += admit(edit @buffer, unsent, is_atomic: write.size <= @atomic_size)
    if write.sent < write.size { return none }
  }

  outcome: Outcome = if has_reader { :wrote(write.size) } else { :broken_pipe(write.sent) }
  Wakeup { call: @writes.pop_first().call, outcome }
}

fn Pipe.wake_reader(edit self) -> Wakeup? {
  if @reads.size == 0 or (@buffer.size == 0 and @has_writer()) { return none }
  read = @reads.pop_first()
  if @buffer.size == 0 { return Wakeup { call: read.call, outcome: :end } }
  var bytes = List.filled(min(read.wanted, @buffer.size), u8(0))
  @buffer.pop(edit bytes)
  Wakeup { call: read.call, outcome: :got(bytes) }
}
