// Runs each call at full size, checks its answers, and prints how long it took.
import fdtable { Call, Kernel, OpenOptions, Pid, Usage }
import random

const million = 1 << 20
const creating = OpenOptions { access: :read_write, create: :if_missing }

fn verify(holds: Bool) {
  if not holds { panic("the kernel gave a wrong answer") }
}

fn timed<E>(title: Str, count: Int, work: fn() fails E) fails E {
  start = Clock.monotonic()
  work()
  micros = (Clock.monotonic() - start).micros()
  each_took = (F64(micros) * 1000.0 / F64(count)).to_fixed(1)
  Console.print("{title.pad_end(52)} {each_took.pad_start(9)} ns each, {micros / 1000} ms in all")
}

fn full_table(edit kernel: Kernel, pid: Pid) {
  _ = kernel.open(pid, "log", creating)
  timed("duplicate until the table is full", million, () => {
    for fd in 1..million { verify(kernel.duplicate(pid, 0) == fd) }
  })

  verify((kernel.duplicate(pid, 0) catch :too_many_open { -1 }) == -1)

  var rng = random.new(1)
  timed("close a random number, and take it again", million, () => {
    for _ in 0..million {
      fd = 1 + rng.below(million - 1)
      kernel.close(pid, fd)
      verify(kernel.duplicate(pid, 0) == fd)
    }
  })

  // This is the longest search, since it crosses the whole upper level each time.
  timed("close the first and last, and take both again", million, () => {
    for _ in 0..million {
      kernel.close(pid, 1)
      kernel.close(pid, million - 1)
      verify(kernel.duplicate(pid, 0) == 1 and kernel.duplicate(pid, 0) == million - 1)
    }
  })

  for fd in 1..million by 2 { kernel.set_close_on_exec(pid, fd, true) }
  var child = pid
  timed("fork a full table", 1, () => { child = kernel.fork(pid) })
  timed("exec, which closes half of them", 1, () => kernel.exec(child))
  verify(kernel.descriptors(child).size == million / 2)
  timed("exit, which closes the rest", 1, () => kernel.exit(child))
}

fn many_objects(edit kernel: Kernel, pid: Pid) {
  timed("open a new file", million, () => {
    for fd in 0..million { verify(kernel.open(pid, "{fd}", creating) == fd) }
  })

  timed("unlink and close a file", million, () => {
    for fd in 0..million {
      kernel.unlink("{fd}")
      kernel.close(pid, fd)
    }
  })

  timed("make a pipe", million / 2, () => {
    for i in 0..million / 2 { verify(kernel.pipe(pid).reader == 2 * i) }
  })
}

fn transfers(edit kernel: Kernel, pid: Pid) {
  ends = kernel.pipe(pid)
  file = kernel.open(pid, "log", creating)
  for size in [16, 4096] {
    bytes = List.filled(size, u8(7))
    var buffer = List.filled(size, u8(0))
    timed("write and read {size} bytes, through a pipe", million, () => {
      for _ in 0..million {
        verify(kernel.write(pid, ends.writer, bytes) == :wrote(size))
        verify(kernel.read(pid, ends.reader, edit buffer) == :got(size))
      }
    })

    count = million / 16
    timed("write and read {size} bytes, in a file", count, () => {
      kernel.seek(pid, file, 0)
      for _ in 0..count { verify(kernel.write(pid, file, bytes) == :wrote(size)) }
      kernel.seek(pid, file, 0)
      for _ in 0..count { verify(kernel.read(pid, file, edit buffer) == :got(size)) }
    })
  }
}

fn sleep(edit kernel: Kernel, pid: Pid, fd: Int) -> Call {
  var buffer = [u8(0); 16]
  :asleep(call) = kernel.read(pid, fd, edit buffer) else panic("the read didn't sleep")
  call
}

fn sleepers(edit kernel: Kernel, pid: Pid) {
  ends = kernel.pipe(pid)
  timed("sleep in a read, and be woken by a write", million, () => {
    for _ in 0..million {
      call = sleep(edit kernel, pid, ends.reader)
      _ = kernel.write(pid, ends.writer, "ping")
      verify(kernel.next_wakeup()?.call == call)
    }
  })

  var calls = List.filled_by(million, _ => sleep(edit kernel, pid, ends.reader))
  var rng = random.new(2)
  rng.shuffle(edit calls)
  timed("interrupt one of a million sleepers", million / 2, () => {
    for call in calls[..million / 2] {
      verify(kernel.interrupt(call) and kernel.next_wakeup()?.call == call)
    }
  })

  timed(
    "the last close, for each sleeper that it wakes",
    million / 2,
    () => kernel.close(pid, ends.writer),
  )
  for _ in 0..million / 2 { verify(kernel.next_wakeup()?.outcome is some(:end)) }
}

fn in_new_kernel<E>(work: fn(edit Kernel, Pid) fails E) fails E | fdtable.Error {
  var kernel = Kernel.new()
  pid = kernel.spawn()
  work(edit kernel, pid)
  kernel.exit(pid)
  verify(kernel.usage() == Usage { files: kernel.usage().files } and kernel.next_wakeup() is none)
}

fn main() {
  in_new_kernel((edit kernel, pid) => full_table(edit kernel, pid))
  in_new_kernel((edit kernel, pid) => many_objects(edit kernel, pid))
  in_new_kernel((edit kernel, pid) => transfers(edit kernel, pid))
  in_new_kernel((edit kernel, pid) => sleepers(edit kernel, pid))
}
