// Times the calls of a busy machine: a server with a million descriptors, and a shell that runs
// pipelines between the server's turns. Its argument is the number of rounds, 1 by default.
//
// Every answer goes into a digest, which has to match the one that the plain kernel gave.
import fdtable { Call, Kernel, OpenOptions, Pid, Usage, Wakeup }
import random { Rng }

const first_round_digest: u64 = 15_402_866_522_911_568_040

const pipe_count = 300_000
const open_count = 200_000
const duplicate_count = 200_000
const descriptor_count = 2 * pipe_count + open_count + duplicate_count
const sleeper_count = 100_000
const pipelines_at_once = 200

// The server's two long jobs are each cut into this many turns, and the shell runs after each.
const turns = 250

const creating = OpenOptions { access: :write_only, create: :if_missing }

type Part = fill | replace | messages | large_forks | close | small_forks | pipelines

// Something that the server has open. Only a pipe has a `writer`.
type Kind = pipe | file | duplicate
data Held { kind: Kind, fd: i32 = -1, writer: i32 = -1 }
data Connection { reader: i32, writer: i32, call: Call }

// One process of a pipeline, which copies its input to its output.
data Task { pid: Pid, is_large: Bool, is_last: Bool, unwritten: List<u8> = [] }

type Machine {
  kernel: Kernel,
  shell: Pid,
  server: Pid,
  rng: Rng,
  noise: List<u8>,
  buffer: List<u8> = List.filled(128 * 1024, u8(0)),
  small_files: List<Text> = List.filled_by(50_000, i => "www/page-{i}.html"),
  inputs: List<Text> = List.filled_by(100, i => "input-{i}.txt"),
  logs: List<Text> = List.filled_by(100, i => "log/{i}.log"),
  held: List<Held> = [],
  ready: Deque<Task> = Deque(),
  asleep: Map<Int, Task> = Map(),  // By the number of the call.
  running_pipelines: Int = 0,
  digest: u64 = 0,
  micros: List<Int> = List.filled(Part.all.size, 0),
  lap_start: MonotonicTime,
}

fn Machine.new() -> Machine {
  var kernel = Kernel.new(), rng = random.new(1)
  shell = kernel.spawn()
  noise = List.filled_by(1 << 20, _ => u8(rng.below(256)))
  var machine = Machine { kernel, shell, server: shell, rng, noise, lap_start: Clock.monotonic() }
  for name in copy machine.small_files { machine.make_file(name, 16 + machine.rng.below(241)) }
  for name in copy machine.inputs { machine.make_file(name, 2048) }
  machine.make_file("large.bin", 1 << 20)
  for fd in 0..12 {
    _ = machine.kernel.open(shell, "shell-{fd}", OpenOptions { ..creating, close_on_exec: fd > 2 })
  }

  machine
}

fn Machine.make_file(edit self, name: Str, size: Size) {
  fd = @kernel.open(@shell, name, creating)
  _ = @kernel.write(@shell, fd, @noise[@rng.below(@noise.size - size + 1)..][..size])
  @kernel.close(@shell, fd)
}

fn mix(edit digest: u64, answer: Int) { digest = digest.rotate_left(5) *% 9 +% u64.wrap(answer) }

// Only the ends are looked at, so that the time is the kernel's.
fn mix_bytes(edit digest: u64, bytes: [u8]) {
  mix(edit digest, bytes.size * 65_536 + Int(bytes[0]) * 256 + bytes[bytes.size - 1])
}

// Charges the time since the last lap to a part of the load.
fn Machine.lap(edit self, part: Part) {
  now = Clock.monotonic()
  @micros[Int(part)] += (now - @lap_start).micros()
  @lap_start = now
}

// The scheduler does this after every call.
inline fn Machine.take_wakeups(edit self) {
  while @kernel.next_wakeup() is some(wakeup) { @wake(wakeup) }
}

fn Machine.wake(edit self, take wakeup: Wakeup) {
  call = wakeup.call
  mix(edit @digest, call.number)
  var unwritten = List<u8>()
  match take wakeup.outcome {
    :got(bytes) => {
      mix_bytes(edit @digest, bytes)
      unwritten = bytes
    }
    :end => mix(edit @digest, -1)
    :wrote(count) | :interrupted(count) => mix(edit @digest, count)
    :broken_pipe(_) => panic("no reader leaves early")
    :ready(_) => panic("nobody polls")
  }

  if call.pid == @server { return }
  var task = @asleep.swap_remove(call.number) else panic("a call woke twice")
  task.unwritten = unwritten
  @ready.push_back(task)
}

fn Machine.close(edit self, pid: Pid, fd: Int) {
  @kernel.close(pid, fd)
  @take_wakeups()
}

// Opens something for the server, which is close-on-exec nine times in ten.
fn Machine.acquire(edit self, kind: Kind, numbers_used: Size) -> Held {
  close_on_exec = @rng.below(10) > 0
  var held = Held { kind }
  match kind {
    :pipe => {
      ends = @kernel.pipe(@server, close_on_exec)
      (held.fd, held.writer) = (i32(ends.reader), i32(ends.writer))
    }
    :file => {
      name = @small_files[@rng.below(@small_files.size)]
      held.fd = i32(@kernel.open(@server, name, OpenOptions { close_on_exec }))
    }
    :duplicate => while held.fd < 0 {
      original = @rng.below(numbers_used)
      held.fd =
        i32(@kernel.duplicate(@server, original, 0, close_on_exec) catch :bad_descriptor { -1 })
    }
  }

  @take_wakeups()
  mix(edit @digest, Int(held.fd) + held.writer)
  held
}

fn Machine.fill_table(edit self) {
  @held.clear()
  for tens in 0..descriptor_count / 10 {
    for kind in [Kind.pipe, :file, :pipe, :duplicate, :pipe, :file, :duplicate] {
      @held.push(@acquire(kind, numbers_used: 10 * tens + 5))
    }
  }
}

// Closes and replaces about `count` descriptors, in bursts. A pipe's ends are closed together.
fn Machine.replace_descriptors(edit self, count: Int) {
  var closed = 0, burst = List<Int>()
  while closed < count {
    burst_end = min(count, closed + 1 + @rng.below(64))
    while closed < burst_end {
      index = @rng.below(@held.size)
      held = @held[index]
      if held.fd < 0 { continue }
      @close(@server, held.fd)
      if held.kind is :pipe { @close(@server, held.writer) }
      closed += 1 + Int(held.kind is :pipe)
      @held[index].fd = -1
      burst.push(index)
    }

    for index in burst { @held[index] = @acquire(@held[index].kind, descriptor_count) }
    burst.clear()
  }
}

fn Machine.listen(edit self, reader: Int) -> Call {
  :asleep(call) = @kernel.read(@server, reader, edit @buffer[..512]) else panic("the pipe is empty")
  @take_wakeups()
  call
}

// Puts reads to sleep on separate pipes: the first of each ten descriptors that filled the table.
fn Machine.connect(edit self) -> List<Connection> {
  var connections = List<Connection>()
  for i in 0..sleeper_count {
    held = @held[i * (@held.size / sleeper_count)]
    connections.push(Connection { reader: held.fd, writer: held.writer, call: @listen(held.fd) })
  }

  connections
}

fn Machine.send_messages(edit self, edit connections: [Connection], count: Int) {
  var sent = 0
  while sent < count {
    edit connection = connections[@rng.below(connections.size)]
    if @rng.below(50) == 0 {
      if not @kernel.interrupt(connection.call) { panic("the read is asleep") }
    } else {
      _ = @kernel.write(@server, connection.writer, @noise[sent % 1024..][..16 + @rng.below(497)])
      sent += 1
    }

    @take_wakeups()
    connection.call = @listen(connection.reader)
  }
}

fn Machine.run_helpers(edit self, count: Int) {
  for _ in 0..count {
    helper = @kernel.fork(@server)
    @take_wakeups()
    mix(edit @digest, Int(u64(helper)))
    @kernel.exec(helper)
    @take_wakeups()
    @kernel.exit(helper)
    @take_wakeups()
  }
}

fn Machine.close_all_but(edit self, count: Int) {
  stretch = descriptor_count / count
  for i in 0..count {
    kept = i * stretch + @rng.below(stretch)
    for fd in i * stretch..(i + 1) * stretch {
      if fd != kept { @close(@server, fd) }
    }
  }
}

fn Machine.start_pipeline(edit self) {
  is_large = @rng.below(100) == 0
  input = @kernel.open(@shell, if is_large { "large.bin" } else { @inputs[@rng.below(100)][..] })
  @take_wakeups()
  appending = OpenOptions { ..creating, append: true, truncate: @rng.below(20) == 0 }
  output = @kernel.open(@shell, @logs[@rng.below(100)], appending)
  @take_wakeups()
  first = @kernel.pipe(@shell)
  @take_wakeups()
  second = @kernel.pipe(@shell)
  @take_wakeups()
  fds = [input, first.writer, first.reader, second.writer, second.reader, output]
  for stage in 0..3 {
    pid = @kernel.fork(@shell)
    @take_wakeups()
    mix(edit @digest, Int(u64(pid)))
    for target in 0..2 {
      @kernel.duplicate_to(pid, fds[2 * stage + target], target)
      @take_wakeups()
    }

    for fd in fds { @close(pid, fd) }
    @kernel.exec(pid)
    @take_wakeups()
    @ready.push_back(Task { pid, is_large, is_last: stage == 2 })
  }

  for fd in fds { @close(@shell, fd) }
  @running_pipelines += 1
}

// Runs a task until it sleeps, exits or has used its time slice.
fn Machine.run_task(edit self, take task: Task) {
  for _ in 0..1 + @rng.below(16) {
    written = if task.unwritten.is_empty() {
      size = if task.is_large { 4096 + @rng.below(124 * 1024 + 1) } else { 64 + @rng.below(33) }
      match @kernel.read(task.pid, 0, edit @buffer[..size]) {
        :got(count) => {
          @take_wakeups()
          mix_bytes(edit @digest, @buffer[..count])
          @kernel.write(task.pid, 1, @buffer[..count])
        }
        :end => {
          @take_wakeups()
          @kernel.exit(task.pid)
          @running_pipelines -= Int(task.is_last)
          return @take_wakeups()
        }
        :asleep(call) => return @park(task, call)
      }
    } else {
      @kernel.write(task.pid, 1, task.unwritten.take())
    }

    if written is :asleep(call) { return @park(task, call) }
    @take_wakeups()
  }

  @ready.push_back(task)
}

fn Machine.park(edit self, take task: Task, call: Call) {
  @asleep[call.number] = task
  @take_wakeups()
}

// Starts `count` pipelines, each as soon as there's room for it, and leaves the last ones running.
fn Machine.run_pipelines(edit self, count: Int) {
  for _ in 0..count {
    while @running_pipelines == pipelines_at_once {
      @run_task(@ready.pop_front() else panic("everyone is asleep"))
    }

    @start_pipeline()
  }

  @lap(:pipelines)
}

fn Machine.run_round(edit self) {
  @lap_start = Clock.monotonic()
  @server = @kernel.spawn()
  @fill_table()
  @lap(:fill)
  for _ in 0..turns {
    @replace_descriptors(2_000_000 / turns)
    @lap(:replace)
    @run_pipelines(50_000 / turns)
  }

  var connections = @connect()
  for _ in 0..turns {
    @send_messages(edit connections, 3_000_000 / turns)
    @lap(:messages)
    @run_pipelines(50_000 / turns)
  }

  @run_helpers(20)
  @lap(:large_forks)
  @close_all_but(100)
  @lap(:close)
  @run_helpers(500)
  @kernel.exit(@server)
  @take_wakeups()
  @lap(:small_forks)
  while @ready.pop_front() is some(task) { @run_task(task) }
  @lap(:pipelines)
  usage = @kernel.usage()
  if usage != (Usage { processes: 1, files: usage.files, open_files: 12 }) { panic("a leak") }
}

fn main() {
  rounds = Env.args().first()?.to_int() else 1
  var machine = Machine.new()
  for round in 0..rounds {
    machine.run_round()
    if round == 0 and machine.digest != first_round_digest { panic("an answer has changed") }
  }

  for part in Part.all {
    Console.print("{part.name}: {machine.micros[Int(part)] / rounds / 1000} ms")
  }

  Console.print("a round: {machine.micros.sum() / rounds / 1000} ms")
  Console.print("digest {machine.digest}")
}
