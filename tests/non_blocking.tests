import fdtable { OpenOptions }
import ./helpers {
  creating, got, read_text, reader, sleep_reading, sleep_writing, with_pipe, woken, write_text,
  writer,
}

test "a small write goes in whole or not at all, and a larger one takes the room that's left" {
  var (kernel, pid) = with_pipe(capacity: 8, atomic_write: 4, non_blocking: true)
  expect read_text(edit kernel, pid, reader) fails :would_block
  expect kernel.write(pid, writer, "abcdef") == :wrote(6)
  expect kernel.write(pid, writer, "xyz") fails :would_block
  expect kernel.write(pid, writer, "ghijk") == :wrote(2)
  expect kernel.write(pid, writer, "ijklm") fails :would_block
  kernel.close(pid, writer)
  for text in ["abcdefgh", "<end>"] { expect read_text(edit kernel, pid, reader, 20) == text }
}

test "duplicated and inherited descriptors share one end's mode, and exec keeps it" {
  var (kernel, parent) = with_pipe(capacity: 8, atomic_write: 4)
  expect kernel.duplicate(parent, reader) == 2
  child = kernel.fork(parent)
  kernel.set_non_blocking(child, 2, true)
  kernel.exec(child)
  for pid in [parent, child] {
    expect [0, 1, 2].map(fd => kernel.is_non_blocking(pid, fd)) == [true, false, true]
  }

  expect read_text(edit kernel, parent, reader) fails :would_block
}

test "the mode leaves a sleeping read alone, and a write doesn't count the room that it makes" {
  var (kernel, pid) = with_pipe(capacity: 8, atomic_write: 4)
  read = sleep_reading(edit kernel, pid, reader, 20)
  for fd in [reader, writer] { kernel.set_non_blocking(pid, fd, true) }
  expect woken(edit kernel) == []
  expect kernel.write(pid, writer, "abcdefghijklmnopqrst") == :wrote(8)
  expect woken(edit kernel) == [(read, got("abcdefgh"))]
}

test "a write behind a sleeping one would block, even if it fits" {
  var (kernel, pid) = with_pipe(capacity: 8, atomic_write: 4)
  write_text(edit kernel, pid, writer, "abcdef")
  _ = sleep_writing(edit kernel, pid, writer, "ghi")
  kernel.set_non_blocking(pid, writer, true)
  expect kernel.write(pid, writer, each("x", "a larger one")) fails :would_block
}

test "a write that's larger than the pipe isn't small, whatever the atomic size" {
  var (kernel, pid) = with_pipe(capacity: 4, atomic_write: 9, non_blocking: true)
  write_text(edit kernel, pid, writer, "a")
  expect kernel.write(pid, writer, "bcde") fails :would_block
  expect kernel.write(pid, writer, "bcdef") == :wrote(3)
}

test "empty calls never block, and a full pipe with no reader is broken" {
  var (kernel, pid) = with_pipe(capacity: 8, atomic_write: 4, non_blocking: true)
  expect read_text(edit kernel, pid, reader, 0) == ""
  write_text(edit kernel, pid, writer, "abcdefgh")
  expect kernel.write(pid, writer, "") == :wrote(0)
  kernel.close(pid, reader)
  expect kernel.write(pid, writer, each("x", "a larger one")) fails :broken_pipe
}

test "each open of a file has its own mode, which changes nothing else" {
  var (kernel, pid) = with_pipe(capacity: 8, atomic_write: 4)
  first = kernel.open(pid, "log", OpenOptions { ..creating, non_blocking: true })
  second = kernel.open(pid, "log")
  expect kernel.is_non_blocking(pid, first) and not kernel.is_non_blocking(pid, second)
  expect read_text(edit kernel, pid, first) == "<end>"
  write_text(edit kernel, pid, first, "more than a pipe holds")
  expect read_text(edit kernel, pid, second) == "more than a pipe holds"
}

test "a new pipe or open file doesn't get the mode of one that was freed" {
  var (kernel, pid) = with_pipe(capacity: 8, atomic_write: 4, non_blocking: true)
  _ = kernel.open(pid, "log", OpenOptions { ..creating, non_blocking: true })
  for fd in 0..3 { kernel.close(pid, fd) }
  _ = kernel.pipe(pid)
  _ = kernel.open(pid, "log")
  for fd in 0..3 { expect not kernel.is_non_blocking(pid, fd) }
}
