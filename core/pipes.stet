// All of a kernel's pipes, and the calls that are asleep on them.
//
// Most pipes are empty, with one read asleep or none, and those fit in 16 bytes. A pipe only has a
// Stream for as long as it needs more. Each method that changes a pipe also finishes every call
// that the change lets finish.
import ./calls { Call, Outcome, Pid, ReadResult, Wakeup, WriteResult, slot_of }
import ./errors { Error }
import ./pipe_state { Descriptors, End }
import ./pool { Id, Pool }
import ./sleepers { Entry, Sleepers }
import ./stream { Stream }

// An awaited pipe holds its read's size less one, its process's slot, and its call's number.
pub type Pipe =
  | idle(Descriptors)       // It has no bytes and no sleepers.
  | awaited(u16, u32, Int)  // It has no bytes, a descriptor at each end, and one read asleep.
  | busy(StreamId)

type StreamId = u32

// The most that the read on an awaited pipe can want.
const max_awaited = 1 << 16

// How many unused streams keep their buffers for the next pipe.
const max_warm_streams = 256

// How many entries ahead a sweep fetches pipes.
const sweep_lookahead = 32

pub type Pipes {
  capacity: Size,
  atomic_size: Size,
  pipes: Pool<Pipe> = Pool.new(),
  streams: List<Stream> = [],
  unused_streams: List<StreamId> = [],
  sleepers: Sleepers<Id<Pipe>> = Sleepers.new(),
} where capacity > 0

pub fn Pipes.new(capacity: Size, atomic_size: Size) -> Pipes {
  require capacity > 0

  Pipes { capacity, atomic_size }
}

pub fn Pipes.count(self) -> Int { @pipes.count() }

// Makes a pipe that has a descriptor for each end.
pub fn Pipes.add(edit self) -> Id<Pipe> { @pipes.add(:idle(Descriptors {})) }

// Closes an end that has lost its last descriptor.
pub fn Pipes.close(edit self, id: Id<Pipe>, end: End) {
  if @pipes.at(id) is :idle(descriptors) { return @make_idle(id, descriptors.without(end)) }
  stream = @stream_for(id)
  @streams[stream].close(end)
  @wake_sleepers(stream)

  // Only a close can leave a pipe unused, since a call only sleeps while the other end has a
  // descriptor.
  if @streams[stream].is_unused() { @streams[stream].discard_bytes() }
  @settle(id, stream)
}

pub inline fn Pipes.read(edit self, pid: Pid, id: Id<Pipe>, edit buffer: [u8]) -> ReadResult {
  if buffer.is_empty() { return :got(0) }
  wanted = min(buffer.size, @capacity)
  match @pipes.at(id) {
    :busy(stream) if @streams[stream].has_bytes() => {
      count = @streams[stream].read(edit buffer)
      @settle(id, stream)
      :got(count)
    }
    :idle(descriptors) if not descriptors.has_writer => :end
    :idle(_) if wanted <= max_awaited => {
      call = @new_call(pid, id)
      @pipes.at(id) = :awaited(u16(wanted - 1), slot_of(pid), call.number)
      :asleep(call)
    }
    else => :asleep(@sleep_on_stream(pid, id, wanted))
  }
}

// An empty stream has reads asleep, so it has a writer, and this one has to sleep as well.
fn Pipes.sleep_on_stream(edit self, pid: Pid, id: Id<Pipe>, wanted: Size) -> Call {
  call = @new_call(pid, id)
  stream = @stream_for(id)
  @streams[stream].sleep_reading(call, wanted)
  call
}

pub inline fn Pipes.write(edit self, pid: Pid, id: Id<Pipe>, bytes: [u8]) -> WriteResult
    fails Error {
  if bytes.is_empty() { return :wrote(0) }
  match @pipes.at(id) {
    // This is a branch, and not a `min`, so that the copy needn't wait for the pipe to be fetched.
    :awaited(last_wanted, slot, number) if bytes.size - 1 <= last_wanted =>
      @wake_lone_read(id, slot, number, :got(copy bytes))
    :busy(stream) if @streams[stream].takes_quietly(bytes.size) => @streams[stream].push(bytes)
    :idle(descriptors) if descriptors.has_reader and bytes.size <= @capacity => {
      stream = @attach_stream(id, descriptors)
      @streams[stream].push(bytes)
    }
    else => return @write_in_full(pid, id, bytes)
  }

  :wrote(bytes.size)
}

// Makes a write that may fail, sleep or wake several reads.
fn Pipes.write_in_full(edit self, pid: Pid, id: Id<Pipe>, bytes: [u8]) -> WriteResult fails Error {
  var sent = 0
  if @pipes.at(id) is :awaited(last_wanted, slot, number) {
    sent = min(bytes.size, Int(last_wanted) + 1)
    @wake_lone_read(id, slot, number, :got(copy bytes[..sent]))

    // The write sleeps if it wouldn't have fitted without that read.
    if bytes.size > @capacity { return :asleep(@sleep_writing(pid, id, bytes, sent)) }
  }

  stream = @stream_for(id)
  if not @streams[stream].has_reader() {
    @settle(id, stream)
    fail Error.broken_pipe
  }

  sent += @streams[stream].write(bytes[sent..])
  if sent < bytes.size { return :asleep(@sleep_writing(pid, id, bytes, sent)) }
  @settle(id, stream)
  :wrote(sent)
}

fn Pipes.sleep_writing(edit self, pid: Pid, id: Id<Pipe>, bytes: [u8], sent: Size) -> Call {
  call = @new_call(pid, id)
  stream = @stream_for(id)
  @streams[stream].sleep_writing(call, bytes, sent)
  @settle(id, stream)
  call
}

pub inline fn Pipes.next_wakeup(edit self) -> Wakeup? { @sleepers.next_wakeup() }

// Returns false if the call isn't asleep.
pub fn Pipes.interrupt(edit self, call: Call) -> Bool {
  id = @sleepers.pipe_of(call) else return false
  if not @cut_short(id, call.number) { return false }
  if @pipes.at(id) is :busy(stream) { @settle(id, stream) }
  true
}

// All of the calls are taken off their pipes before anyone else is woken. Otherwise, removing one
// write could let the same process's next write go in.
pub fn Pipes.interrupt_all(edit self, pid: Pid) {
  if not @sleepers.has_any(pid) { return }
  var entries = @sleepers.take_entries(pid)
  entries.retain(entry => @cut_short(entry.pipe, entry.number))
  for entry in entries {
    if @pipes.at(entry.pipe) is :busy(stream) { @settle(entry.pipe, stream) }
  }
}

// Wakes a call with `:interrupted`, and wakes nobody else. Returns false if it isn't asleep.
fn Pipes.cut_short(edit self, id: Id<Pipe>, number: Int) -> Bool {
  if not is_asleep(@pipes, @streams, id, number) { return false }
  match @pipes.at(id) {
    :awaited(_, slot, _) => @wake_lone_read(id, slot, number, :interrupted(0))
    :busy(stream) => @sleepers.wake(@streams[stream].interrupt(number))
    :idle(_) => panic("an idle pipe has no sleepers")
  }

  true
}

// Since the call slept, its pipe may have been freed, and its id given to another.
inline fn is_asleep(pipes: Pool<Pipe>, streams: [Stream], id: Id<Pipe>, number: Int) -> Bool {
  match pipes.get(id) else return false {
    :idle(_) => false
    :awaited(_, _, sleeper) => sleeper == number
    :busy(stream) => streams[stream].has_sleeper(number)
  }
}

inline fn Pipes.new_call(edit self, pid: Pid, id: Id<Pipe>) -> Call {
  @sleepers.add(pid, id, (edit entries) => sweep(@pipes, @streams, edit entries))
}

// Keeps the entries whose calls are still asleep.
fn sweep(pipes: Pool<Pipe>, streams: [Stream], edit entries: List<Entry<Id<Pipe>>>) {
  var kept = 0
  for i in 0..entries.size {
    if entries.get(i + sweep_lookahead) is some(ahead) { pipes.prefetch(ahead.pipe) }
    entry = entries[i]
    entries[kept] = entry
    kept += Int(is_asleep(pipes, streams, entry.pipe, entry.number))
  }

  entries.truncate(kept)
}

inline fn Pipes.wake_lone_read(
  edit self,
  id: Id<Pipe>,
  slot: u32,
  number: Int,
  take outcome: Outcome,
) {
  @pipes.at(id) = :idle(Descriptors {})
  @sleepers.wake(Wakeup { call: @sleepers.call(slot, number), outcome })
}

// Returns a pipe's stream, and first gives it one if it has none.
inline fn Pipes.stream_for(edit self, id: Id<Pipe>) -> StreamId {
  match @pipes.at(id) {
    :busy(stream) => stream
    :idle(descriptors) => @attach_stream(id, descriptors)
    :awaited(last_wanted, slot, number) => {
      stream = @attach_stream(id, Descriptors {})
      @streams[stream].sleep_reading(@sleepers.call(slot, number), Int(last_wanted) + 1)
      stream
    }
  }
}

fn Pipes.attach_stream(edit self, id: Id<Pipe>, descriptors: Descriptors) -> StreamId {
  stream = @unused_streams.pop() else {
    @streams.push(Stream.new(@capacity, @atomic_size))
    StreamId(@streams.size - 1)
  }

  @streams[stream].set_descriptors(descriptors)
  @pipes.at(id) = :busy(stream)
  stream
}

// Finishes every call on a stream that can now finish, and takes the stream back if the pipe no
// longer needs it. This has to follow each change to a stream.
inline fn Pipes.settle(edit self, id: Id<Pipe>, stream: StreamId) {
  if @streams[stream].has_sleepers() { @wake_sleepers(stream) }
  if not @streams[stream].has_bytes() and not @streams[stream].has_sleepers() {
    @detach_stream(id, stream)
  }
}

fn Pipes.wake_sleepers(edit self, stream: StreamId) {
  while @streams[stream].wake_next() is some(wakeup) { @sleepers.wake(wakeup) }
}

fn Pipes.detach_stream(edit self, id: Id<Pipe>, stream: StreamId) {
  @make_idle(id, @streams[stream].descriptors)
  if @unused_streams.size >= max_warm_streams {
    @streams[stream] = Stream.new(@capacity, @atomic_size)
  }

  @unused_streams.push(stream)
}

// This is for a pipe with no sleepers, so it frees one that has no descriptors either.
inline fn Pipes.make_idle(edit self, id: Id<Pipe>, descriptors: Descriptors) {
  if descriptors.has_reader or descriptors.has_writer {
    @pipes.at(id) = :idle(descriptors)
  } else {
    @pipes.remove(id)
  }
}
