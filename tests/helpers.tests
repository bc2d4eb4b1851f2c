import fdtable { Call, Kernel, Limits, OpenOptions, Outcome, Pid, PollEntry }
import random { Rng }

pub const creating = OpenOptions { access: :read_write, create: :if_missing }

// Makes a read that mustn't sleep, and returns what it got, or "<end>".
pub fn read_text(edit kernel: Kernel, pid: Pid, fd: Int, count: Size = 99) -> Text {
  var buffer = List.filled(count, u8(0))
  match kernel.read(pid, fd, edit buffer) {
    :got(size) => buffer[..size].utf8_lossy()
    :end => "<end>"
    :asleep(_) => panic("the read slept")
  }
}

// Makes a write that mustn't sleep.
pub fn write_text(edit kernel: Kernel, pid: Pid, fd: Int, text: Str) {
  if kernel.write(pid, fd, text) != :wrote(text.size) { panic("the write didn't finish") }
}

pub fn sleep_reading(edit kernel: Kernel, pid: Pid, fd: Int, count: Size = 99) -> Call {
  var buffer = List.filled(count, u8(0))
  :asleep(call) = kernel.read(pid, fd, edit buffer) else panic("the read didn't sleep")
  call
}

pub fn sleep_writing(edit kernel: Kernel, pid: Pid, fd: Int, text: Str) -> Call {
  :asleep(call) = kernel.write(pid, fd, text) else panic("the write didn't sleep")
  call
}

// Takes all of the waiting wakeups.
pub fn woken(edit kernel: Kernel) -> List<(Call, Outcome)> {
  var wakeups = List<(Call, Outcome)>()
  while kernel.next_wakeup() is some(wakeup) { wakeups.push((wakeup.call, wakeup.outcome)) }
  wakeups
}

pub fn got(text: Str) -> Outcome { :got(copy text.bytes) }

pub const reader = 0
pub const writer = 1

// Starts a kernel that has one process and one pipe, whose ends are `reader` and `writer`.
pub fn with_pipe(capacity: Size, atomic_write: Size, non_blocking: Bool = false) -> (Kernel, Pid) {
  var kernel = Kernel.new(Limits { pipe_capacity: capacity, atomic_write })
  pid = kernel.spawn()
  _ = kernel.pipe(pid, non_blocking: non_blocking)
  (kernel, pid)
}

pub fn reading(fd: Int) -> PollEntry { PollEntry { fd, reading: true } }
pub fn writing(fd: Int) -> PollEntry { PollEntry { fd, writing: true } }
pub fn both(fd: Int) -> PollEntry { PollEntry { fd, reading: true, writing: true } }
pub fn neither(fd: Int) -> PollEntry { PollEntry { fd } }

pub fn sleep_polling(edit kernel: Kernel, pid: Pid, entries: [PollEntry]) -> Call {
  :asleep(call) = kernel.poll(pid, entries) else panic("the poll didn't sleep")
  call
}

pub fn pick<T: Copy>(edit rng: Rng, choices: [T]) -> T { choices[rng.below(choices.size)] }
