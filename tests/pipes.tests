import fdtable { Kernel, Limits, PipeEnds }
import ./helpers {
  creating, got, read_text, reader, sleep_reading, sleep_writing, with_pipe, woken, write_text,
  writer,
}

test "a pipe takes the two lowest free numbers, or none" {
  var kernel = Kernel.new(Limits { descriptors: 4 })
  pid = kernel.spawn()
  for _ in 0..2 { _ = kernel.open(pid, "log", creating) }
  kernel.close(pid, 0)
  expect kernel.pipe(pid, close_on_exec: true) == PipeEnds { reader: 0, writer: 2 }
  expect kernel.is_close_on_exec(pid, 0) and kernel.is_close_on_exec(pid, 2)
  expect kernel.pipe(pid) fails :too_many_open
  expect kernel.usage().pipes == 1 and kernel.open(pid, "log") == 3
}

test "each end only goes one way, and has no position" {
  var (kernel, pid) = with_pipe(capacity: 4, atomic_write: 2)
  expect kernel.write(pid, reader, "x") fails :not_writable
  expect read_text(edit kernel, pid, writer) fails :not_readable
  expect kernel.seek(pid, each(reader, writer), 0) fails :not_seekable
}

test "an empty read or write returns at once" {
  var (kernel, pid) = with_pipe(capacity: 4, atomic_write: 2)
  expect read_text(edit kernel, pid, reader, 0) == ""
  waiting = sleep_reading(edit kernel, pid, reader)
  expect kernel.write(pid, writer, "") == :wrote(0) and woken(edit kernel) == []
  kernel.close(pid, writer)
  expect woken(edit kernel) == [(waiting, :end)]
}

test "the end comes after the last byte" {
  var (kernel, pid) = with_pipe(capacity: 4, atomic_write: 2)
  write_text(edit kernel, pid, writer, "abc")
  kernel.close(pid, writer)
  for text in ["ab", "c", "<end>", "<end>"] {
    expect read_text(edit kernel, pid, reader, 2) == text
  }
}

test "a write that's larger than the pipe passes through to sleeping readers" {
  var (kernel, pid) = with_pipe(capacity: 4, atomic_write: 2)
  first = sleep_reading(edit kernel, pid, reader)
  second = sleep_reading(edit kernel, pid, reader, 3)
  write = sleep_writing(edit kernel, pid, writer, "abcdefghij")
  expect woken(edit kernel) == [(first, got("abcd")), (second, got("efg")), (write, :wrote(10))]
  expect read_text(edit kernel, pid, reader) == "hij"
}

test "a sleeping read outlives its descriptor, even if the number is reused" {
  var (kernel, pid) = with_pipe(capacity: 4, atomic_write: 2)
  read = sleep_reading(edit kernel, pid, reader)
  kernel.close(pid, reader)
  other = kernel.pipe(pid)
  expect other.reader == reader
  write_text(edit kernel, pid, other.writer, "no")
  write_text(edit kernel, pid, writer, "yes")
  expect woken(edit kernel) == [(read, got("yes"))]
  expect kernel.write(pid, writer, "more") fails :broken_pipe
}

test "a sleeping write outlives its descriptor, and its bytes come before the end" {
  var (kernel, pid) = with_pipe(capacity: 4, atomic_write: 2)
  write = sleep_writing(edit kernel, pid, writer, "abcdefghi")
  kernel.close(pid, writer)
  for text in ["abcd", "efgh", "i", "<end>"] { expect read_text(edit kernel, pid, reader) == text }
  expect woken(edit kernel) == [(write, :wrote(9))]
}
