// Runs each call at full size, checks its answers, and prints how long it took.
import fdtable { Call, Kernel, OpenOptions, Pid, PollEntry, Ready, Usage }
import random

const million = 1 << 20
const largest_capacity = 1 << 31
const creating = OpenOptions { access: :read_write, create: :if_missing }

fn verify(holds: Bool) {
  if not holds { panic("the kernel gave a wrong answer") }
}

fn timed<E>(title: Str, count: Int, work: fn() fails E) fails E {
  start = Clock.monotonic()
  work()
  micros = (Clock.monotonic() - start).micros()
  each_took = (F64(micros) * 1000.0 / F64(count)).to_fixed(1)
  Console.print("{title.pad_end(52)} {each_took.pad_start(9)} ns each, {micros / 1000} ms in all")
}

fn full_table(edit kernel: Kernel, pid: Pid) {
  _ = kernel.open(pid, "log", creating)
  timed("duplicate until the table is full", million, () => {
    for fd in 1..million { verify(kernel.duplicate(pid, 0) == fd) }
  })

  verify((kernel.duplicate(pid, 0) catch :too_many_open { -1 }) == -1)

  var rng = random.new(1)
  timed("close a random number, and take it again", million, () => {
    for _ in 0..million {
      fd = 1 + rng.below(million - 1)
      kernel.close(pid, fd)
      verify(kernel.duplicate(pid, 0) == fd)
    }
  })

  // This is the longest search, since it crosses the whole upper level each time.
  timed("close the first and last, and take both again", million, () => {
    for _ in 0..million {
      kernel.close(pid, 1)
      kernel.close(pid, million - 1)
      verify(kernel.duplicate(pid, 0) == 1 and kernel.duplicate(pid, 0) == million - 1)
    }
  })

  for fd in 1..million by 2 { kernel.set_close_on_exec(pid, fd, true) }
  var child = pid
  timed("fork a full table", 1, () => { child = kernel.fork(pid) })
  timed("exec, which closes half of them", 1, () => kernel.exec(child))
  verify(kernel.descriptors(child).size == million / 2)
  timed("exit, which closes the rest", 1, () => kernel.exit(child))
}

fn many_objects(edit kernel: Kernel, pid: Pid) {
  timed("open a new file", million, () => {
    for fd in 0..million { verify(kernel.open(pid, "{fd}", creating) == fd) }
  })

  timed("unlink and close a file", million, () => {
    for fd in 0..million {
      kernel.unlink("{fd}")
      kernel.close(pid, fd)
    }
  })

  timed("make a pipe", million / 2, () => {
    for i in 0..million / 2 { verify(kernel.pipe(pid).reader == 2 * i) }
  })
}

fn transfers(edit kernel: Kernel, pid: Pid) {
  ends = kernel.pipe(pid)
  file = kernel.open(pid, "log", creating)
  for size in [16, 4096] {
    bytes = List.filled(size, u8(7))
    var buffer = List.filled(size, u8(0))
    timed("write and read {size} bytes, through a pipe", million, () => {
      for _ in 0..million {
        verify(kernel.write(pid, ends.writer, bytes) == :wrote(size))
        verify(kernel.read(pid, ends.reader, edit buffer) == :got(size))
      }
    })

    count = million / 16
    timed("write and read {size} bytes, in a file", count, () => {
      kernel.seek(pid, file, 0)
      for _ in 0..count { verify(kernel.write(pid, file, bytes) == :wrote(size)) }
      kernel.seek(pid, file, 0)
      for _ in 0..count { verify(kernel.read(pid, file, edit buffer) == :got(size)) }
    })
  }
}

fn sleep(edit kernel: Kernel, pid: Pid, fd: Int) -> Call {
  var buffer = [u8(0); 16]
  :asleep(call) = kernel.read(pid, fd, edit buffer) else panic("the read didn't sleep")
  call
}

fn sleepers(edit kernel: Kernel, pid: Pid) {
  ends = kernel.pipe(pid)
  timed("sleep in a read, and be woken by a write", million, () => {
    for _ in 0..million {
      call = sleep(edit kernel, pid, ends.reader)
      _ = kernel.write(pid, ends.writer, "ping")
      verify(kernel.next_wakeup()?.call == call)
    }
  })

  var calls = List.filled_by(million, _ => sleep(edit kernel, pid, ends.reader))
  var rng = random.new(2)
  rng.shuffle(edit calls)
  timed("interrupt one of a million sleepers", million / 2, () => {
    for call in calls[..million / 2] {
      verify(kernel.interrupt(call) and kernel.next_wakeup()?.call == call)
    }
  })

  timed(
    "the last close, for each sleeper that it wakes",
    million / 2,
    () => kernel.close(pid, ends.writer),
  )
  for _ in 0..million / 2 { verify(kernel.next_wakeup()?.outcome is some(:end)) }
}

// Each write offers all the rest of the buffer.
fn retried_writes(edit kernel: Kernel, pid: Pid) {
  ends = kernel.pipe(pid, non_blocking: true)
  capacity = kernel.limits.pipe_capacity
  bytes = List.filled(128 * million, u8(7))
  var buffer = List.filled(capacity, u8(0))
  timed("pass a pipeful of 128 MB, without blocking", bytes.size / capacity, () => {
    for sent in 0..bytes.size by capacity {
      verify(kernel.write(pid, ends.writer, bytes[sent..]) == :wrote(capacity))
      verify(kernel.read(pid, ends.reader, edit buffer) == :got(capacity))
    }
  })
}

// A signal comes after each pipeful that's read. Each write copies what it's offered and can't
// send, so the time depends on `most_offered`.
fn interrupted_writes(edit kernel: Kernel, pid: Pid, most_offered: Size) {
  ends = kernel.pipe(pid)
  capacity = kernel.limits.pipe_capacity
  bytes = List.filled(128 * million, u8(7))
  var buffer = List.filled(capacity, u8(0)), sent = 0
  timed("pass a pipeful of 128 MB, with a signal after each", bytes.size / capacity, () => {
    for _ in 0..bytes.size by capacity {
      result = kernel.write(pid, ends.writer, bytes[sent..].first_items(most_offered))
      verify(kernel.read(pid, ends.reader, edit buffer) == :got(capacity))
      if result is :asleep(call) { _ = kernel.interrupt(call) }
      sent += match result {
        :wrote(count) => count
        :asleep(_) => {
          some(:wrote(count) | :interrupted(count)) =
            kernel.next_wakeup()?.outcome else panic("the write didn't wake")
          count
        }
      }
    }
  })

  verify(sent == bytes.size)
}

fn sleep_polling(edit kernel: Kernel, pid: Pid, entries: [PollEntry]) -> Call {
  :asleep(call) = kernel.poll(pid, entries) else panic("the poll didn't sleep")
  call
}

// A sleeping read takes each message, so no poll wakes.
fn pass_messages(edit kernel: Kernel, pid: Pid, reader: Int, title: Str) {
  timed(title, million, () => {
    for _ in 0..million {
      call = sleep(edit kernel, pid, reader)
      _ = kernel.write(pid, reader + 1, "ping")
      verify(kernel.next_wakeup()?.call == call)
    }
  })
}

fn long_poll(edit kernel: Kernel, pid: Pid) {
  for _ in 0..million / 2 { _ = kernel.pipe(pid) }
  unwatched = million - 2
  entries = List.filled_by(unwatched, fd => PollEntry { fd, reading: true })
  timed("poll a million entries at once, for each", million, () => {
    verify(kernel.poll(pid, entries, immediate: true) == :ready([]))
  })

  timed("put that poll to sleep, for each entry", million, () => {
    _ = sleep_polling(edit kernel, pid, entries)
  })

  pass_messages(edit kernel, pid, unwatched, "wake a read, on a pipe that it doesn't watch")
  pass_messages(edit kernel, pid, 0, "wake a read, on a pipe that it watches")
  timed("wake that poll, for each entry", million, () => { _ = kernel.write(pid, 1, "x") })
  verify(kernel.next_wakeup()?.outcome == :ready([Ready { index: 0, readable: true }]))

  repeated = List.filled(million, PollEntry { fd: 2 })
  timed("sleep and wake, for each of a million repeats", million, () => {
    _ = sleep_polling(edit kernel, pid, repeated)
    kernel.close(pid, 3)
  })

  verify(kernel.next_wakeup()?.outcome is some(:ready(answer)) and answer.size == million)
}

fn many_polls(edit kernel: Kernel, pid: Pid) {
  count = 100_000
  ends = kernel.pipe(pid)
  other = kernel.pipe(pid)
  entries = [PollEntry { fd: ends.reader, reading: true }]
  var calls = List<Call>()
  timed("put one of 100,000 polls to sleep on a pipe", count, () => {
    for _ in 0..count { calls.push(sleep_polling(edit kernel, pid, entries)) }
  })

  pass_messages(edit kernel, pid, other.reader, "wake a read, on a pipe that they don't watch")
  pass_messages(edit kernel, pid, ends.reader, "wake a read, on the pipe that they watch")
  timed("duplicate their number, and close the duplicate", million, () => {
    for _ in 0..million { kernel.close(pid, kernel.duplicate(pid, ends.reader)) }
  })

  var rng = random.new(3)
  timed("interrupt one of them, and start another", million, () => {
    for _ in 0..million {
      i = rng.below(count)
      verify(kernel.interrupt(calls[i]) and kernel.next_wakeup()?.call == calls[i])
      calls[i] = sleep_polling(edit kernel, pid, entries)
    }
  })

  // The exit changes the pipe once for each read that it interrupts, and then hangs it up.
  child = kernel.fork(pid)
  kernel.close(pid, ends.writer)
  reads = List.filled_by(count, _ => sleep(edit kernel, child, ends.reader))
  timed("an exit, for each read and poll that it wakes", 2 * count, () => kernel.exit(child))
  for call in reads + calls.sorted_by(poll => poll.number) {
    verify(kernel.next_wakeup()?.call == call)
  }
}

// These would take 2^50 bytes, if a capacity took memory before it was filled.
fn many_large_pipes(edit kernel: Kernel, pid: Pid) {
  for _ in 0..million / 2 { _ = kernel.pipe(pid) }
  timed("give a pipe the largest capacity, and read it back", million / 2, () => {
    for reader in 0..million by 2 {
      kernel.set_pipe_capacity(pid, reader, largest_capacity)
      verify(kernel.pipe_capacity(pid, reader + 1) == largest_capacity)
    }
  })

  for writer in 1..million by 2 { verify(kernel.write(pid, writer, "x") == :wrote(1)) }
}

fn largest_pipe(edit kernel: Kernel, pid: Pid) {
  ends = kernel.pipe(pid, non_blocking: true)
  kernel.set_pipe_capacity(pid, ends.writer, largest_capacity)
  count = largest_capacity / million
  var buffer = List.filled(million, u8(0))
  timed("fill the largest pipe, for each MB", count, () => {
    for i in 0..count {
      buffer[..2].copy_from(u16(i).le_bytes())
      verify(kernel.write(pid, ends.writer, buffer) == :wrote(million))
    }
  })

  verify((kernel.write(pid, ends.writer, "x") catch :would_block { :wrote(0) }) == :wrote(0))
  kernel.set_pipe_capacity(pid, ends.writer, largest_capacity - 1) catch :pipe_too_full {}
  verify(kernel.pipe_capacity(pid, ends.reader) == largest_capacity)
  timed("drain it, for each MB", count, () => {
    for i in 0..count {
      verify(kernel.read(pid, ends.reader, edit buffer) == :got(million))
      verify(buffer.le16(0) == u16(i))
    }
  })
}

fn growing_pipe(edit kernel: Kernel, pid: Pid) {
  ends = kernel.pipe(pid)
  kernel.set_pipe_capacity(pid, ends.writer, 1)
  verify(kernel.write(pid, ends.writer, "x") == :wrote(1))
  var calls = List<Call>()
  for _ in 0..million {
    :asleep(call) = kernel.write(pid, ends.writer, "x") else panic("the write didn't sleep")
    calls.push(call)
  }

  timed("grow by a byte, which wakes one of a million writes", million, () => {
    for i, call in calls {
      kernel.set_pipe_capacity(pid, ends.reader, i + 2)
      verify(kernel.next_wakeup()?.call == call and kernel.next_wakeup() is none)
    }
  })
}

// The write that a shrink would split is the last of a million.
fn shrinking_pipe(edit kernel: Kernel, pid: Pid) {
  ends = kernel.pipe(pid)
  kernel.set_pipe_capacity(pid, ends.writer, 4)
  verify(kernel.write(pid, ends.writer, "ab") == :wrote(2))
  for _ in 1..million { verify(kernel.write(pid, ends.writer, "cde") is :asleep(_)) }
  verify(kernel.write(pid, ends.writer, "WXYZ") is :asleep(_))
  timed("refuse a shrink, for the last of a million writes", 100, () => {
    for _ in 0..100 {
      kernel.set_pipe_capacity(pid, ends.reader, 3) catch :would_split {}
    }
  })

  verify(kernel.pipe_capacity(pid, ends.reader) == 4)
  kernel.exec(pid)
  for _ in 0..million { verify(kernel.next_wakeup()?.outcome == :interrupted(0)) }
}

// A lone read's size is kept in 32 bits, so these are on either side of the most that fits.
fn largest_reads(edit kernel: Kernel, pid: Pid) {
  bytes = List.filled(million, u8(7))
  var buffer = List.filled((1 << 32) + 1, u8(0))
  for size in buffer.size - 2..=buffer.size {
    ends = kernel.pipe(pid)
    verify(kernel.read(pid, ends.reader, edit buffer[..size]) is :asleep(_))
    kernel.set_pipe_capacity(pid, ends.writer, largest_capacity)
    verify(kernel.write(pid, ends.writer, bytes) == :wrote(million))
    verify(kernel.next_wakeup()?.outcome is some(:got(got)) and got == bytes)
  }
}

fn in_new_kernel<E>(work: fn(edit Kernel, Pid) fails E) fails E | fdtable.Error {
  var kernel = Kernel.new()
  pid = kernel.spawn()
  work(edit kernel, pid)
  kernel.exit(pid)
  verify(kernel.usage() == Usage { files: kernel.usage().files } and kernel.next_wakeup() is none)
}

fn main() {
  in_new_kernel((edit kernel, pid) => full_table(edit kernel, pid))
  in_new_kernel((edit kernel, pid) => many_objects(edit kernel, pid))
  in_new_kernel((edit kernel, pid) => transfers(edit kernel, pid))
  in_new_kernel((edit kernel, pid) => sleepers(edit kernel, pid))
  in_new_kernel((edit kernel, pid) => retried_writes(edit kernel, pid))
  in_new_kernel(
    (edit kernel, pid) => interrupted_writes(edit kernel, pid, most_offered: 256 * 1024)
  )
  in_new_kernel((edit kernel, pid) => long_poll(edit kernel, pid))
  in_new_kernel((edit kernel, pid) => many_polls(edit kernel, pid))
  in_new_kernel((edit kernel, pid) => many_large_pipes(edit kernel, pid))
  in_new_kernel((edit kernel, pid) => largest_pipe(edit kernel, pid))
  in_new_kernel((edit kernel, pid) => growing_pipe(edit kernel, pid))
  in_new_kernel((edit kernel, pid) => shrinking_pipe(edit kernel, pid))
  in_new_kernel((edit kernel, pid) => largest_reads(edit kernel, pid))
}
