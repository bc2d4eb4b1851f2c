// Runs writers on a pipe each, and one event loop that reads them all, in an order that a random
// scheduler chooses. Each acts on a poll's answer, which must never leave it blocked.
import fdtable { Call, Kernel, Limits, Pid, PollEntry, Ready, Usage }
import random
import ./helpers { read_text, reading, writing }

const writer_count = 3
const message = "many more bytes than a pipe can hold"

// `ready` is the answer that a task has yet to act on.
type Task {
  pid: Pid,
  entries: List<PollEntry>,
  ready: List<Ready> = [],
  asleep: Call? = none,
  sent: Size = 0,
}

type World { kernel: Kernel, tasks: List<Task>, received: List<Text> }

fn World.new() -> World {
  var kernel = Kernel.new(Limits { pipe_capacity: 7, atomic_write: 3 })
  server = kernel.spawn()
  var tasks: List<Task> = [Task { pid: server, entries: [] }]
  for _ in 0..writer_count {
    ends = kernel.pipe(server, non_blocking: true)
    tasks[0].entries.push(reading(ends.reader))
    tasks.push(Task { pid: kernel.fork(server), entries: [writing(ends.writer)] })
    kernel.close(server, ends.writer)
  }

  World { kernel, tasks, received: List.filled(writer_count, "") }
}

// A task drops an entry by making its number negative.
fn Task.is_done(self) -> Bool { @entries.all(entry => entry.fd < 0) }

fn World.run(edit self, index: Int, read_size: Size) {
  edit task = @tasks[index]
  ready = task.ready.pop() else {
    match @kernel.poll(task.pid, task.entries) {
      :ready(answer) => task.ready = answer
      :asleep(call) => task.asleep = call
    }

    return
  }

  edit entry = task.entries[ready.index]
  if ready.writable {
    :wrote(count) = @kernel.write(task.pid, entry.fd, message[task.sent..])
      else panic("a non-blocking write slept")
    task.sent += count
    if task.sent == message.size { entry.fd = -1 }
  } else {
    text = read_text(edit @kernel, task.pid, entry.fd, read_size)
    if text == "<end>" { entry.fd = -1 } else { @received[ready.index].add(text) }
  }

  if task.is_done() { @kernel.exit(task.pid) }
}

fn World.wake(edit self) {
  while @kernel.next_wakeup() is some(wakeup) {
    edit task =
      @tasks.first_where(other => other.asleep == wakeup.call) else panic("a poll woke twice")
    :ready(answer) = wakeup.outcome else panic("nobody interrupts")
    expect not answer.is_empty()
    (task.asleep, task.ready) = (none, answer)
  }
}

test "in any schedule, an event loop gets every byte, and no call on a ready entry blocks" (
  seed: u64,
) {
  var world = World.new(), rng = random.new(seed)
  while not world.tasks.all(task => task.is_done()) {
    var awake = List<Int>()
    for i, task in world.tasks {
      if not task.is_done() and task.asleep is none { awake.push(i) }
    }

    world.run(rng.choice(awake) else panic("everyone is asleep"), read_size: 1 + rng.below(8))
    world.wake()
  }

  expect world.received.all(text => text == message) and world.kernel.usage() == Usage {}
}
