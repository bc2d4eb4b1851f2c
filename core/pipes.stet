// All of a kernel's pipes, and the calls that are asleep on them.
//
// Each method that changes a pipe also finishes every call that the change lets finish.
import ./calls { Call, Pid, ReadResult, Wakeup, WriteResult }
import ./errors { Error }
import ./pipe { End, Pipe }
import ./pool { Id, Pool }
import ./sleepers { Sleepers }

pub type Pipes {
  capacity: Size,
  atomic_size: Size,
  pipes: Pool<Pipe> = Pool.new(),
  sleepers: Sleepers<Id<Pipe>> = Sleepers.new(),
} where capacity > 0

pub fn Pipes.new(capacity: Size, atomic_size: Size) -> Pipes {
  require capacity > 0

  Pipes { capacity, atomic_size }
}

pub fn Pipes.count(self) -> Int { @pipes.count() }

// Makes a pipe that has a descriptor for each end.
pub fn Pipes.add(edit self) -> Id<Pipe> { @pipes.add(Pipe.new(@capacity, @atomic_size)) }

// Closes an end that has lost its last descriptor.
pub fn Pipes.close(edit self, id: Id<Pipe>, end: End) {
  @pipes.at(id).close(end)
  @wake_sleepers(id)

  // Only a close can leave a pipe unused, since a call only sleeps while the other end has a
  // descriptor.
  if @pipes.at(id).is_unused() { @pipes.remove(id) }
}

pub fn Pipes.read(edit self, pid: Pid, id: Id<Pipe>, edit buffer: [u8]) -> ReadResult {
  if buffer.is_empty() { return :got(0) }
  edit pipe = @pipes.at(id)
  if pipe.is_at_end() { return :end }
  count = pipe.read(edit buffer)
  if count > 0 {
    @wake_sleepers(id)
    return :got(count)
  }

  call = @new_call(pid, id)
  @pipes.at(id).sleep_reading(call, buffer.size)
  :asleep(call)
}

pub fn Pipes.write(edit self, pid: Pid, id: Id<Pipe>, bytes: [u8]) -> WriteResult fails Error {
  if bytes.is_empty() { return :wrote(0) }
  edit pipe = @pipes.at(id)
  if not pipe.has_reader() { fail Error.broken_pipe }
  sent = pipe.write(bytes)
  if sent == bytes.size {
    @wake_sleepers(id)
    return :wrote(sent)
  }

  call = @new_call(pid, id)
  @pipes.at(id).sleep_writing(call, bytes, sent)
  @wake_sleepers(id)
  :asleep(call)
}

pub fn Pipes.next_wakeup(edit self) -> Wakeup? { @sleepers.next_wakeup() }

// Returns false if the call isn't asleep.
pub fn Pipes.interrupt(edit self, call: Call) -> Bool {
  id = @sleepers.pipe_of(call) else return false
  if not @cut_short(id, call.number) { return false }
  @wake_sleepers(id)
  true
}

// All of the calls are taken off their pipes before anyone else is woken. Otherwise, removing one
// write could let the same process's next write go in.
pub fn Pipes.interrupt_all(edit self, pid: Pid) {
  if not @sleepers.has_any(pid) { return }
  var entries = @sleepers.take_entries(pid)
  entries.retain(entry => @cut_short(entry.pipe, entry.number))
  for entry in entries { @wake_sleepers(entry.pipe) }
}

// Wakes a call with `:interrupted`, and wakes nobody else. Returns false if it isn't asleep.
fn Pipes.cut_short(edit self, id: Id<Pipe>, number: Int) -> Bool {
  edit pipe = @pipes.get(id) else return false
  @sleepers.wake(pipe.interrupt(number) else return false)
  true
}

fn Pipes.new_call(edit self, pid: Pid, id: Id<Pipe>) -> Call {
  @sleepers.add(
    pid,
    id,
    entry => @pipes.get(entry.pipe) is some(pipe) and pipe.has_sleeper(entry.number),
  )
}

fn Pipes.wake_sleepers(edit self, id: Id<Pipe>) {
  edit pipe = @pipes.at(id)
  while pipe.wake_next() is some(wakeup) { @sleepers.wake(wakeup) }
}
