// Runs several writers and readers on one pipe, in an order that a random scheduler chooses.
import fdtable { Call, Kernel, Limits, Pid, PipeEnds, Usage }
import random

const writer_count = 3
const reader_count = 2
const records_each = 8

// A record is its writer, its number, and the sum of the two. It fits in one atomic write.
const record_size = 3

type Thread {
  pid: Pid,
  is_writer: Bool,
  sent: Int = 0,
  asleep: Call? = none,
  is_done: Bool = false,
}

// `received` has the bytes that any reader got, in the order that they left the pipe.
type World { kernel: Kernel, ends: PipeEnds, threads: List<Thread> = [], received: List<u8> = [] }

fn World.new() -> World {
  var kernel = Kernel.new(Limits { pipe_capacity: 7, atomic_write: record_size })
  shell = kernel.spawn()
  ends = kernel.pipe(shell)
  var world = World { kernel, ends }
  for i in 0..writer_count + reader_count {
    pid = world.kernel.fork(shell)
    is_writer = i < writer_count
    world.kernel.close(pid, if is_writer { ends.reader } else { ends.writer })
    world.threads.push(Thread { pid, is_writer })
  }

  world.kernel.exit(shell)
  world
}

fn World.run(edit self, index: Int, read_size: Size) {
  edit thread = @threads[index]
  if not thread.is_writer {
    var buffer = List.filled(read_size, u8(0))
    match @kernel.read(thread.pid, @ends.reader, edit buffer) {
      :got(count) => @received.extend(buffer[..count])
      :asleep(call) => thread.asleep = call
      :end => {
        expect @received.size == writer_count * records_each * record_size
        thread.is_done = true
      }
    }
  } else if thread.sent < records_each {
    record = [u8(index), u8(thread.sent), u8(index + thread.sent)]
    if @kernel.write(thread.pid, @ends.writer, record) is :asleep(call) { thread.asleep = call }
    thread.sent += 1
  } else {
    thread.is_done = true
  }

  if thread.is_done { @kernel.exit(thread.pid) }
}

fn World.wake(edit self) {
  while @kernel.next_wakeup() is some(wakeup) {
    edit thread = @threads.first_where(each_one => each_one.asleep == wakeup.call)
      else panic("a call woke twice")
    thread.asleep = none
    match wakeup.outcome {
      :got(bytes) => @received.extend(bytes)
      :wrote(count) => expect count == record_size
      :end => expect @received.size == writer_count * records_each * record_size
      :broken_pipe(_) | :interrupted(_) => panic("nobody left early")
      :ready(_) => panic("nobody polls")
    }
  }
}

// Any thread may do this, even while it has a call asleep.
fn World.resize(edit self, index: Int, capacity: Int) {
  thread = @threads[index]
  if thread.is_done { return }
  fd = if thread.is_writer { @ends.writer } else { @ends.reader }
  @kernel.set_pipe_capacity(thread.pid, fd, capacity) catch :pipe_too_full | :would_split {}
}

fn run_schedule(seed: u64, with_resizing: Bool) {
  var world = World.new(), rng = random.new(seed)
  while not world.threads.all(thread => thread.is_done) {
    var ready = List<Int>()
    for i, thread in world.threads {
      if not thread.is_done and thread.asleep is none { ready.push(i) }
    }

    world.run(rng.choice(ready) else panic("everyone is asleep"), read_size: 1 + rng.below(8))
    world.wake()
    if with_resizing {
      world.resize(rng.below(world.threads.size), capacity: 1 + rng.below(12))
      world.wake()
    }
  }

  var next = [0; writer_count]
  for record in world.received.chunks(record_size) {
    expect record[1] == next[record[0]] and record[2] == record[0] + record[1]
    next[record[0]] += 1
  }

  expect next.all(count => count == records_each) and world.kernel.usage() == Usage {}
}

test "in any schedule, everyone finishes and each record arrives once, whole and in order" (
  seed: u64,
) {
  run_schedule(seed, with_resizing: false)
}

test "records still arrive whole and in order while everyone changes the capacity" (seed: u64) {
  run_schedule(seed, with_resizing: true)
}
