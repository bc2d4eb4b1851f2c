// Reading, setting and raising a pipe's capacity. shrinking.tests has what a smaller one does.
import fdtable { Kernel, Limits, Ready }
import ./helpers {
  creating, got, read_text, reader, sleep_polling, sleep_reading, sleep_writing, with_pipe, woken,
  write_text, writer, writing,
}

const writable = Ready { index: 0, writable: true }

test "a pipe has the kernel's capacity through either end, whatever is in it" {
  capacity = each(1, 8, 1 << 40)
  var kernel = Kernel.new(Limits { pipe_capacity: capacity })
  pid = kernel.spawn()
  _ = kernel.pipe(pid)
  fd = each(reader, writer)
  expect kernel.pipe_capacity(pid, fd) == capacity
  _ = sleep_reading(edit kernel, pid, reader)
  expect kernel.pipe_capacity(pid, fd) == capacity
  for text in ["a", "b"] { write_text(edit kernel, pid, writer, text) }
  expect kernel.pipe_capacity(pid, fd) == capacity
  kernel.close(pid, 1 - fd)
  expect kernel.pipe_capacity(pid, fd) == capacity
}

test "only a living process's pipe has a capacity" {
  var (kernel, pid) = with_pipe(capacity: 8, atomic_write: 4)
  expect kernel.open(pid, "log", creating) == 2
  expect kernel.pipe_capacity(pid, each(-1, 7)) fails :bad_descriptor
  expect kernel.pipe_capacity(pid, 2) fails :not_a_pipe
  kernel.exit(pid)
  expect kernel.pipe_capacity(pid, each(reader, 2, 7)) fails :no_such_process
}

test "a capacity that's set through one end decides how much fits at the other" {
  var (kernel, pid) = with_pipe(capacity: 8, atomic_write: 4)
  for fd in [reader, writer] { expect kernel.pipe_capacity(pid, fd) == 8 }
  kernel.set_pipe_capacity(pid, reader, 21)
  for fd in [reader, writer] { expect kernel.pipe_capacity(pid, fd) == 21 }
  expect kernel.write(pid, writer, "x".repeat(21)) == :wrote(21)
  expect kernel.write(pid, writer, "y") is :asleep(_)
}

test "a capacity lasts through fork, exec and exit, and the next pipe has the kernel's" {
  var (kernel, parent) = with_pipe(capacity: 8, atomic_write: 4)
  expect kernel.duplicate(parent, writer) == 2
  child = kernel.fork(parent)
  kernel.set_pipe_capacity(child, 2, 13)
  kernel.exec(child)
  for pid in [parent, child] { expect kernel.pipe_capacity(pid, reader) == 13 }
  kernel.exit(child)
  expect kernel.pipe_capacity(parent, reader) == 13
  ends = kernel.pipe(parent)
  expect (ends.reader, ends.writer) == (3, 4)
  for fd in [3, 4] { expect kernel.pipe_capacity(parent, fd) == 8 }
}

test "a larger capacity makes room behind the bytes that are there" {
  var (kernel, pid) = with_pipe(capacity: 8, atomic_write: 4)
  write_text(edit kernel, pid, writer, "abcde")
  expect kernel.poll(pid, [writing(writer)], immediate: true) == :ready([])
  kernel.set_pipe_capacity(pid, writer, 9)
  expect kernel.poll(pid, [writing(writer)], immediate: true) == :ready([writable])
  expect kernel.write(pid, writer, "fghi") == :wrote(4)
  expect read_text(edit kernel, pid, reader, 20) == "abcdefghi"
}

test "a capacity outlasts the pipe's bytes and its other end, but not the pipe" {
  var (kernel, pid) = with_pipe(capacity: 8, atomic_write: 4)
  kernel.set_pipe_capacity(pid, writer, 100)
  write_text(edit kernel, pid, writer, "abc")
  expect read_text(edit kernel, pid, reader) == "abc"
  left = each(reader, writer)
  kernel.close(pid, 1 - left)
  expect kernel.pipe_capacity(pid, left) == 100
  kernel.set_pipe_capacity(pid, left, 50)
  expect kernel.pipe_capacity(pid, left) == 50
  kernel.close(pid, left)
  ends = kernel.pipe(pid, non_blocking: true)
  expect (ends.reader, ends.writer) == (0, 1) and kernel.pipe_capacity(pid, reader) == 8
  expect kernel.write(pid, writer, "x".repeat(20)) == :wrote(8)
}

test "a bad process is refused first, then a bad number, and then a bad size" {
  var (kernel, pid) = with_pipe(capacity: 8, atomic_write: 4)
  for size in [0, -1, (1 << 31) + 1, Int.min_value(), Int.max_value()] {
    expect kernel.set_pipe_capacity(pid, reader, size) fails :invalid_argument
  }

  expect kernel.open(pid, "log", creating) == 2
  for size in [0, 5] {
    expect kernel.set_pipe_capacity(pid, 7, size) fails :bad_descriptor
    expect kernel.set_pipe_capacity(pid, 2, size) fails :not_a_pipe
  }

  expect kernel.pipe_capacity(pid, reader) == 8
  kernel.set_pipe_capacity(pid, reader, 1 << 31)
  expect kernel.pipe_capacity(pid, writer) == 1 << 31
  kernel.exit(pid)
  expect kernel.set_pipe_capacity(pid, each(reader, 7), each(0, 5)) fails :no_such_process
}

test "a kernel whose pipes start above 2^31 accepts any size up to its own" {
  var (kernel, pid) = with_pipe(capacity: 1 << 40, atomic_write: 4)
  expect kernel.pipe_capacity(pid, reader) == 1 << 40
  for size in [8, (1 << 31) + 1, 1 << 40] {
    kernel.set_pipe_capacity(pid, writer, size)
    expect kernel.pipe_capacity(pid, reader) == size
  }

  expect kernel.set_pipe_capacity(pid, writer, (1 << 40) + 1) fails :invalid_argument
  expect kernel.pipe_capacity(pid, reader) == 1 << 40
}

test "growing wakes the writes that then fit, oldest first, and then a poll if there's room left" {
  var (kernel, pid) = with_pipe(capacity: 8, atomic_write: 4)
  first = sleep_writing(edit kernel, pid, writer, "abcdefghij")
  poll = sleep_polling(edit kernel, pid, [writing(writer)])
  second = sleep_writing(edit kernel, pid, writer, "klm")
  third = sleep_writing(edit kernel, pid, writer, "n")
  kernel.set_pipe_capacity(pid, reader, 12)
  expect woken(edit kernel) == [(first, :wrote(10))]
  kernel.set_pipe_capacity(pid, reader, 18)
  expect woken(edit kernel) == [(second, :wrote(3)), (third, :wrote(1)), (poll, :ready([writable]))]
  expect read_text(edit kernel, pid, reader) == "abcdefghijklmn"
}

test "a split write that becomes small waits until all the rest fit" {
  var (kernel, pid) = with_pipe(capacity: 8, atomic_write: 4)
  kernel.set_pipe_capacity(pid, writer, 3)
  write_text(edit kernel, pid, writer, "ab")
  write = sleep_writing(edit kernel, pid, writer, "cdef")
  kernel.set_pipe_capacity(pid, writer, 5)
  expect woken(edit kernel) == [] and read_text(edit kernel, pid, reader) == "abc"
  expect woken(edit kernel) == [(write, :wrote(4))] and read_text(edit kernel, pid, reader) == "def"
}

test "reads that slept on a smaller pipe fill their buffers once it has grown" {
  var (kernel, pid) = with_pipe(capacity: 8, atomic_write: 4)
  if each(false, true) { kernel.set_pipe_capacity(pid, reader, 2) }
  reads = List.filled_by(each(1, 2), _ => sleep_reading(edit kernel, pid, reader, 20))
  kernel.set_pipe_capacity(pid, reader, 50)
  expect woken(edit kernel) == []
  write_text(edit kernel, pid, writer, "x".repeat(50))
  expect woken(edit kernel) == reads.map(read => (read, got("x".repeat(20))))
}

test "a read that slept on a smaller pipe gets a whole pipeful once the capacity is put back" {
  var (kernel, pid) = with_pipe(capacity: 8, atomic_write: 4)
  kernel.set_pipe_capacity(pid, writer, 3)
  read = sleep_reading(edit kernel, pid, reader, 20)
  kernel.set_pipe_capacity(pid, writer, 8)
  expect woken(edit kernel) == []
  write = sleep_writing(edit kernel, pid, writer, "abcdefghij")
  expect woken(edit kernel) == [(read, got("abcdefgh")), (write, :wrote(10))]
  expect read_text(edit kernel, pid, reader, 20) == "ij"
}
