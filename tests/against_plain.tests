// Makes the same random calls on the kernel and on the plain one, and expects just the same
// answers, down to the pids and the order of wakeups. Unlike the model's, these runs have large
// tables, long transfers and many sleepers.
import fdtable { Access, Call, Create, Error, Kernel, Limits, OpenOptions, Origin, Pid }
import random { Rng }
import ./helpers { pick }
import ./plain/kernel as plain

type Both {
  real: Kernel,
  plain: plain.Kernel,
  rng: Rng,
  noise: List<u8>,
  numbers: List<Int>,  // A run keeps to a few descriptors, so that its calls meet.
  pids: List<Pid> = [],
  exited: List<Pid> = [],
  calls: List<Call> = [],
}

// These are on both sides of the edges of a table's words and pages.
const edges = [0, 1, 2, 3, 62, 63, 64, 65, 127, 128, 575, 576, 577, 1087, 1088]
const names = ["", "a", "b", "a name that's too long to be kept inline in anything", "é"]

fn Both.new(seed: u64) -> Both {
  var rng = random.new(seed)
  limits = Limits {
    descriptors: pick(edit rng, [64, 66, 577, 1200, 1200, 1 << 20]),
    pipe_capacity: pick(edit rng, [1, 7, 100, 100, 5000, 65_536, 1 << 40]),
    atomic_write: pick(edit rng, [0, 3, 40, 4096]),
  }

  numbers = List.filled_by(3 + rng.below(8), _ => pick(edit rng, edges))
  noise = List.filled_by(1009, _ => u8(rng.below(256))).repeat(150)
  Both { real: Kernel.new(limits), plain: plain.Kernel.new(limits), rng, noise, numbers }
}

type Answer<T> = returned(T) | refused(Error)

fn answer<T: Owned>(call: fn() -> T fails Error) -> Answer<T> {
  result = call() catch error { return :refused(error) }
  :returned(result)
}

// Returns the result that both calls gave, or none if both were refused.
fn agree<T: Owned + Equal + Copy>(
  real: fn() -> T fails Error,
  expected: fn() -> T fails Error,
) -> T? {
  got = answer(real)
  expect got == answer(expected)
  if got is :returned(result) { result } else { none }
}

fn Both.any_number(edit self) -> Int {
  if @rng.below(20) == 0 { @rng.below(1300) - 2 } else { pick(edit @rng, @numbers) }
}

fn Both.any_size(edit self) -> Size {
  scale = min(@real.limits.pipe_capacity, 70_000)
  @rng.below(pick(edit @rng, [4, 50, scale + 2, 2 * scale + 2]))
}

fn Both.close(edit self, pid: Pid, fd: Int) {
  _ = agree(() => @real.close(pid, fd), () => @plain.close(pid, fd))
}

fn Both.duplicate_to(edit self, pid: Pid, fd: Int, to: Int) {
  _ = agree(() => @real.duplicate_to(pid, fd, to), () => @plain.duplicate_to(pid, fd, to))
}

fn Both.duplicate(edit self, pid: Pid, fd: Int, at_least: Int) {
  is_marked = @rng.below(3) == 0
  _ = agree(
    () => @real.duplicate(pid, fd, at_least, is_marked),
    () => @plain.duplicate(pid, fd, at_least, is_marked),
  )
}

// Usually moves a new descriptor to one of the run's numbers.
fn Both.scatter(edit self, pid: Pid, fd: Int) {
  if @rng.below(8) == 0 { return }
  @duplicate_to(pid, fd, @any_number())
  @close(pid, fd)
}

fn Both.open(edit self, pid: Pid, name: Str) {
  options = OpenOptions {
    access: pick(edit @rng, [Access.read_only, :write_only, :read_write, :read_write]),
    create: pick(edit @rng, Create.all),
    truncate: @rng.below(5) == 0,
    append: @rng.below(4) == 0,
    close_on_exec: @rng.below(3) == 0,
  }

  fd = agree(() => @real.open(pid, name, options), () => @plain.open(pid, name, options))
    else return
  @scatter(pid, fd)
}

fn Both.pipe(edit self, pid: Pid, is_marked: Bool) {
  ends = agree(() => @real.pipe(pid, is_marked), () => @plain.pipe(pid, is_marked)) else return
  @scatter(pid, ends.writer)
  @scatter(pid, ends.reader)
}

fn Both.read(edit self, pid: Pid, fd: Int, size: Size) {
  var got = List.filled(size, u8(0xee)), expected = List.filled(size, u8(0xee))
  result = agree(() => @real.read(pid, fd, edit got), () => @plain.read(pid, fd, edit expected))
  expect got == expected
  if result is some(:asleep(call)) { @calls.push(call) }
}

fn Both.write(edit self, pid: Pid, fd: Int, size: Size) {
  start = @rng.below(1000)
  bytes = @noise[start..start + size]
  result = agree(() => @real.write(pid, fd, bytes), () => @plain.write(pid, fd, bytes))
  if result is some(:asleep(call)) { @calls.push(call) }
}

fn Both.seek(edit self, pid: Pid, fd: Int) {
  from = pick(edit @rng, [Origin.start, :start, :current, :end])
  size = @any_size()
  offset = pick(edit @rng, [0, 0, size, -size, 4090, 65_530, Int.max_value() - size])
  _ = agree(() => @real.seek(pid, fd, offset, from), () => @plain.seek(pid, fd, offset, from))
}

// The call may be asleep, have ended, or never have been made.
fn Both.interrupt(edit self, pid: Pid) {
  var call = Call { pid, number: @rng.below(@calls.size + 2) - 1 }
  if @rng.below(4) > 0 and not @calls.is_empty() { call = pick(edit @rng, @calls.last_items(5)) }
  expect @real.interrupt(call) == @plain.interrupt(call)
}

fn Both.exit(edit self, pid: Pid) {
  @compare_tables(pid)
  _ = agree(() => @real.exit(pid), () => @plain.exit(pid))
  @pids.retain(other => other != pid)
  @exited.push(pid)
}

fn Both.compare_tables(self, pid: Pid) {
  open = agree(() => @real.descriptors(pid), () => @plain.descriptors(pid)) else return
  for fd in open {
    expect @real.is_close_on_exec(pid, fd) == @plain.is_close_on_exec(pid, fd)
  }
}

fn Both.compare_wakeups(edit self) {
  while @plain.next_wakeup() is some(wakeup) { expect @real.next_wakeup() == wakeup }
  expect @real.next_wakeup() is none
}

fn Both.step(edit self) {
  if @pids.is_empty() or @rng.below(300) == 0 {
    @pids.push(@real.spawn())
    expect @pids.last() == @plain.spawn()
  }

  pid = pick(edit @rng, if @rng.below(50) == 0 and @exited.size > 0 { @exited } else { @pids })
  fd = @any_number()
  flag = @rng.below(2) == 0
  match @rng.below(100) {
    0..=4 => @open(pid, pick(edit @rng, names))
    5 => {
      name = pick(edit @rng, names)
      _ = agree(() => @real.unlink(name), () => @plain.unlink(name))
    }
    6..=11 => @pipe(pid, flag)
    12..=17 => @close(pid, fd)
    18..=19 => @duplicate(pid, fd, at_least: if flag { 0 } else { @any_number() })
    20..=22 => @duplicate_to(pid, fd, @any_number())
    23..=27 => _ = agree(
      () => @real.set_close_on_exec(pid, fd, flag),
      () => @plain.set_close_on_exec(pid, fd, flag),
    )
    28..=51 => @read(pid, fd, @any_size())
    52..=75 => @write(pid, fd, @any_size())
    76..=81 => @seek(pid, fd)
    82..=85 if @pids.size < 5 => {
      if agree(() => @real.fork(pid), () => @plain.fork(pid)) is some(child) { @pids.push(child) }
    }
    82..=86 => @exit(pid)
    87..=89 => _ = agree(() => @real.exec(pid), () => @plain.exec(pid))
    90 => @compare_tables(pid)
    91 if flag => for _ in 0..@rng.below(700) { @duplicate(pid, fd, at_least: 0) }
    92 => for _ in 0..@rng.below(100) { @read(pid, fd, 2) }
    93 => for _ in 0..@rng.below(100) { @write(pid, fd, 3) }
    else => @interrupt(pid)
  }

  expect @real.usage() == @plain.usage()

  // Wakeups are sometimes left to pile up.
  if @rng.below(3) > 0 { @compare_wakeups() }
}

test "the kernel agrees with the plain one" (seed: u64) {
  var both = Both.new(seed)
  for _ in 0..600 { both.step() }
  while both.pids.last() is some(pid) {
    both.exit(pid)
    expect both.real.usage() == both.plain.usage()
  }

  both.compare_wakeups()
}
