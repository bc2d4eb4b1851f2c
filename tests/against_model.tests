// Makes the same random calls, from several processes, on a kernel and on the model.
import codec
import fdtable { Call, Kernel, Limits, OpenOptions, Outcome, Pid, PollEntry, Ready }
import random { Rng }
import ./helpers { pick }
import ./model { Bounds, Flags, Mode, Model, Request, Whence, Wish }

// `pids` and `calls` translate the model's numbers to the kernel's names.
type Real { kernel: Kernel, pids: List<Pid> = [], calls: List<Call> = [] }

table options(mode: Mode) -> OpenOptions {
  :read       => OpenOptions {}
  :write      => OpenOptions { access: :write_only }
  :create     => OpenOptions { access: :read_write, create: :if_missing }
  :create_new => OpenOptions { access: :read_write, create: :exclusively }
  :truncate   => OpenOptions { access: :read_write, truncate: true }
  :append     => OpenOptions { access: :write_only, append: true }
}

fn Real.perform(edit self, pid: Pid, request: Request) -> Text {
  match request {
    :open(name, mode, Flags { close_on_exec, non_blocking }) => {
      fd = @kernel.open(pid, name, OpenOptions { ..options(mode), close_on_exec, non_blocking })
      return "{fd}"
    }
    :unlink(name) => @kernel.unlink(name)
    :pipe(flags) => {
      ends = @kernel.pipe(pid, flags.close_on_exec, flags.non_blocking)
      return "{ends.reader} {ends.writer}"
    }
    :close(fd) => @kernel.close(pid, fd)
    :duplicate(fd, at_least, close_on_exec) =>
      return "{@kernel.duplicate(pid, fd, at_least, close_on_exec)}"
    :duplicate_to(fd, to) => @kernel.duplicate_to(pid, fd, to)
    :mark(fd, is_set) => @kernel.set_close_on_exec(pid, fd, is_set)
    :set_non_blocking(fd, is_set) => @kernel.set_non_blocking(pid, fd, is_set)
    :capacity(fd) => return "{@kernel.pipe_capacity(pid, fd)}"
    :set_capacity(fd, capacity) => @kernel.set_pipe_capacity(pid, fd, capacity)
    :read(fd, size) => {
      var buffer = List.filled(size, u8(0xee))
      return match @kernel.read(pid, fd, edit buffer) {
        :got(count) => "got {codec.hex(buffer[..count])}"
        :end => "end"
        :asleep(call) => @remember(call)
      }
    }
    :write(fd, bytes) => return match @kernel.write(pid, fd, bytes) {
      :wrote(count) => "wrote {count}"
      :asleep(call) => @remember(call)
    }
    :poll(wishes, immediate) => {
      entries = wishes.map((Wish { fd, reading, writing }) => PollEntry { fd, reading, writing })
      return match @kernel.poll(pid, entries, immediate) {
        :ready(ready) => "ready {ready.map(describe_entry)}"
        :asleep(call) => @remember(call)
      }
    }
    :seek(fd, offset, whence) =>
      return "{@kernel.seek(pid, fd, offset, fdtable.Origin.all[Int(whence)])}"
    :fork => @pids.push(@kernel.fork(pid))
    :exec => @kernel.exec(pid)
    :exit => @kernel.exit(pid)
    :interrupt(number) => return "{@calls.get(number) is some(call) and @kernel.interrupt(call)}"
  }

  "done"
}

fn Real.remember(edit self, call: Call) -> Text {
  @calls.push(call)
  "asleep {call.number}"
}

fn Real.descriptors(self, pid: Pid) -> List<(Int, Bool, Bool)> {
  open = @kernel.descriptors(pid) catch :no_such_process { return [] }
  open.map(fd => (fd, @kernel.is_close_on_exec(pid, fd), @kernel.is_non_blocking(pid, fd)))
}

fn describe(outcome: Outcome) -> Text {
  match outcome {
    :got(bytes) => "got {codec.hex(bytes)}"
    :end => "end"
    :wrote(count) => "wrote {count}"
    :broken_pipe(count) => "broken_pipe {count}"
    :interrupted(count) => "interrupted {count}"
    :ready(ready) => "ready {ready.map(describe_entry)}"
  }
}

fn describe_entry(ready: Ready) -> Text {
  var text = "{ready.index}"
  if ready.readable { text.add(" readable") }
  if ready.writable { text.add(" writable") }
  if ready.hung_up { text.add(" hung_up") }
  if ready.broken { text.add(" broken") }
  if ready.invalid { text.add(" invalid") }
  text
}

const tiny = Bounds { descriptors: 6, pipe_capacity: 4, atomic_write: 2 }

// The larger tables end just past the first 64 numbers, and just past the first page.
fn random_bounds(edit rng: Rng) -> Bounds {
  Bounds {
    descriptors: pick(edit rng, [0, 1, 2, 3, 6, 6, 9, 66, 66, 578, 578]),
    pipe_capacity: pick(edit rng, [1, 2, 4, 9, 30]),
    atomic_write: pick(edit rng, [0, 1, 2, 4, 9, 4096]),
  }
}

// Descriptors run from just below the allowed range to just above it. In a large table, they keep
// to its two ends, so that calls meet.
fn random_number(edit rng: Rng, bounds: Bounds) -> Int {
  if bounds.descriptors < 10 { return rng.below(bounds.descriptors + 2) - 1 }
  if rng.below(2) == 0 { rng.below(5) - 1 } else { bounds.descriptors - rng.below(5) }
}

fn random_request(edit rng: Rng, bounds: Bounds, calls: Int) -> Request {
  fd = random_number(edit rng, bounds)
  other = random_number(edit rng, bounds)
  name: Text = "file {rng.below(2)}"
  flag = rng.below(3) == 0
  flags = Flags { close_on_exec: flag, non_blocking: false }
  match rng.below(if bounds.descriptors < 10 { 40 } else { 46 }) {
    0..=2 => :open(name, Mode.all[rng.below(6)], flags)
    3 => :unlink(name)
    4..=7 => :pipe(flags)
    8..=12 => :close(fd)
    13 | 40..=42 => :duplicate(fd, other, flag)
    14 | 43..=45 => :duplicate_to(fd, other)
    15 => :mark(fd, flag)
    16..=24 => :read(fd, rng.below(bounds.pipe_capacity + 2))
    25..=33 =>
      :write(fd, List.filled_by(rng.below(2 * bounds.pipe_capacity + 2), _ => u8(rng.below(256))))
    34 => :seek(fd, rng.below(9) - 3, Whence.all[rng.below(3)])
    35 | 36 => if flag { :exit } else { :fork }
    37 => :exec
    else => :interrupt(calls - 1 - rng.below(3))
  }
}

fn random_wish(edit rng: Rng, bounds: Bounds) -> Wish {
  fd = random_number(edit rng, bounds)
  Wish { fd, reading: rng.below(3) > 0, writing: rng.below(2) > 0 }
}

// Mixes in the calls that an event loop makes.
fn event_loop_request(edit rng: Rng, bounds: Bounds, calls: Int) -> Request {
  if rng.below(4) == 0 {
    wishes = List.filled_by(rng.below(4), _ => random_wish(edit rng, bounds))
    return :poll(wishes, rng.below(5) == 0)
  }

  non_blocking = rng.below(3) == 0
  if rng.below(20) == 0 {
    return :set_non_blocking(random_number(edit rng, bounds), non_blocking)
  }

  match random_request(edit rng, bounds, calls) {
    :open(name, mode, flags) => :open(name, mode, Flags { ..flags, non_blocking })
    :pipe(flags) => :pipe(Flags { ..flags, non_blocking })
    request => request
  }
}

// Mixes in changes of capacity, reads that are larger than a new pipe, and polls that wait for
// room.
fn resizing_request(edit rng: Rng, bounds: Bounds, calls: Int) -> Request {
  fd = random_number(edit rng, bounds)
  match rng.below(24) {
    0 => :capacity(fd)
    1 => :set_capacity(fd, pick(edit rng, [-1, 0, bounds.pipe_capacity, 1 << 31, (1 << 31) + 1]))
    2..=5 => :set_capacity(fd, 1 + rng.below(2 * bounds.pipe_capacity + 1))
    6 | 7 => :read(fd, rng.below(3 * bounds.pipe_capacity))
    8..=10 => :poll([Wish { fd, reading: false, writing: true }], false)
    11..=19 => random_request(edit rng, bounds, calls)
    else => event_loop_request(edit rng, bounds, calls)
  }
}

// Keeps to the first pipe, so that its capacity changes while short writes are asleep on it.
fn crowding_request(edit rng: Rng, bounds: Bounds, calls: Int) -> Request {
  size = 1 + rng.below(6)
  match rng.below(12) {
    0 => :pipe(Flags { close_on_exec: false, non_blocking: false })
    1..=3 => :write(1, List.filled_by(size, _ => u8(rng.below(256))))
    4..=7 => :set_capacity(rng.below(2), size)
    8 | 9 => :read(0, size)
    10 => :interrupt(calls - size)
    else => resizing_request(edit rng, bounds, calls)
  }
}

// Each mix has fewer of the calls of the one before, so all are needed.
type Mix = blocking | event_loop | resizing | crowding

// The order across pipes isn't promised. The sort is stable, so it keeps the order on each pipe.
fn by_pipe(plain: Model, wakeups: [(Int, Text)]) -> List<(Int, Text)> {
  wakeups.sorted_by(((number, _)) => plain.pipe_of_call[number])
}

// Returns every answer and wakeup that the run saw.
fn compare(bounds: Bounds, edit rng: Rng, steps: Int, mix: Mix = :blocking) -> List<Text> {
  limits = Limits {
    descriptors: bounds.descriptors,
    pipe_capacity: bounds.pipe_capacity,
    atomic_write: bounds.atomic_write,
  }

  var real = Real { kernel: Kernel.new(limits) }
  var plain = Model.new(bounds)
  var seen = List<Text>()
  for _ in 0..steps {
    if real.kernel.usage().processes == 0 {
      real.pids.push(real.kernel.spawn())
      plain.spawn()
    }

    // Most calls come from a process that's still alive.
    var process = rng.below(real.pids.size)
    while not plain.is_alive(process) and rng.below(50) > 0 { process = rng.below(real.pids.size) }
    request = match mix {
      :blocking => random_request(edit rng, bounds, plain.calls())
      :event_loop => event_loop_request(edit rng, bounds, plain.calls())
      :resizing => resizing_request(edit rng, bounds, plain.calls())
      :crowding => crowding_request(edit rng, bounds, plain.calls())
    }

    answer = real.perform(real.pids[process], request) catch error { error.name }
    expect answer == plain.answer(process, request)
    seen.push(answer)

    var wakeups = List<(Int, Text)>()
    while real.kernel.next_wakeup() is some(wakeup) {
      expect wakeup.call == real.calls[wakeup.call.number]
      wakeups.push((wakeup.call.number, describe(wakeup.outcome)))
      seen.push("woke {describe(wakeup.outcome)}")
      if request is :set_capacity(..) { seen.push("a resize woke {describe(wakeup.outcome)}") }
    }

    expected = plain.wakeups.take()
    expect by_pipe(plain, wakeups) == by_pipe(plain, expected)

    // Interrupted calls come first and ready polls last, each oldest first.
    for i, (_, outcome) in expected {
      if outcome.starts_with("interrupted") or outcome.starts_with("ready") {
        expect wakeups[i] == expected[i]
      }
    }

    pipes = wakeups.map(((number, _)) => plain.pipe_of_call[number])
    if Set.of(pipes).size < pipes.size { seen.push("several on one pipe") }
    usage = real.kernel.usage()
    expect (usage.processes, usage.files, usage.open_files, usage.pipes) == plain.reachable()
    for i, pid in real.pids { expect real.descriptors(pid) == plain.descriptors(i) }
  }

  seen
}

// Returns all that was seen in this many runs, whose seeds are fixed.
fn seen_in_runs(count: Int, bounds: Bounds, mix: Mix) -> List<Text> {
  var seen = List<Text>()
  for seed in 0..count {
    var rng = random.new(u64(seed))
    seen.append(compare(bounds, edit rng, 300, mix))
  }

  seen
}

test "the kernel agrees with the model" (seed: u64) {
  var rng = random.new(seed)
  _ = compare(tiny, edit rng, 300)
}

test "the kernel agrees with the model, whatever its limits" (seed: u64) {
  var rng = random.new(seed)
  bounds = random_bounds(edit rng)
  _ = compare(bounds, edit rng, 300)
}

test "a run where an interrupt lets a write go on, just before its pipe breaks" {
  var rng = random.new(7_700_854_358_248_939_313)
  bounds = random_bounds(edit rng)
  _ = compare(bounds, edit rng, 300)
}

test "random runs reach every way of waking, and wake several calls on one pipe" {
  seen = seen_in_runs(20, tiny, :blocking)
  for outcome in ["got", "end", "wrote", "broken_pipe", "interrupted"] {
    expect seen.count(text => text.starts_with("woke {outcome}")) >= 3
  }

  expect seen.count(text => text == "several on one pipe") >= 10
}

test "the kernel agrees with the model on an event loop's calls" (seed: u64) {
  var rng = random.new(seed)
  for bounds in [tiny, random_bounds(edit rng)] { _ = compare(bounds, edit rng, 300, :event_loop) }
}

test "random runs reach each answer that an event loop can get" {
  seen = seen_in_runs(100, tiny, :event_loop)
  expect seen.count(text => text == "would_block") >= 10
  for condition in ["readable", "writable", "hung_up", "broken", "invalid"] {
    for start in ["ready", "woke ready"] {
      expect seen.count(text => text.starts_with(start) and text.contains(condition)) >= 3
    }
  }
}

test "the kernel agrees with the model as capacities change" (seed: u64) {
  var rng = random.new(seed)

  // Here a change of capacity often changes whether a write is small.
  mostly_small = Bounds { ..tiny, atomic_write: 6 }
  for bounds in [tiny, mostly_small, random_bounds(edit rng)] {
    _ = compare(bounds, edit rng, 300, :resizing)
  }
}

test "random runs reach each thing that a change of capacity can do" {
  seen = seen_in_runs(100, tiny, :resizing)
  for start in ["not_a_pipe", "pipe_too_full", "a resize woke wrote", "a resize woke ready"] {
    expect seen.count(text => text.starts_with(start)) >= 3
  }
}

test "the kernel agrees with the model as a pipe shrinks under its sleeping writes" (seed: u64) {
  var rng = random.new(seed)
  _ = compare(Bounds { ..tiny, atomic_write: rng.below(7) }, edit rng, 300, :crowding)
}

test "random runs reach a shrink that would split a write" {
  seen = seen_in_runs(20, Bounds { ..tiny, atomic_write: 4 }, :crowding)
  expect seen.count(text => text == "would_split") >= 10
}
