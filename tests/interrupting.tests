import fdtable { Usage }
import ./helpers {
  got, read_text, reader, sleep_reading, sleep_writing, with_pipe, woken, write_text, writer,
}

test "an interrupted read takes no bytes, and a finished one can't be interrupted" {
  var (kernel, pid) = with_pipe(capacity: 4, atomic_write: 2)
  first = sleep_reading(edit kernel, pid, reader)
  second = sleep_reading(edit kernel, pid, reader)
  expect kernel.interrupt(first) and not kernel.interrupt(first)
  write_text(edit kernel, pid, writer, "ab")
  expect not kernel.interrupt(second)
  expect woken(edit kernel) == [(first, :interrupted(0)), (second, got("ab"))]
}

test "an interrupted write says how far it got, and lets the end be seen" {
  var (kernel, pid) = with_pipe(capacity: 4, atomic_write: 2)
  write = sleep_writing(edit kernel, pid, writer, "abcdefgh")
  kernel.close(pid, writer)
  expect read_text(edit kernel, pid, reader, 1) == "a"
  expect kernel.interrupt(write) and woken(edit kernel) == [(write, :interrupted(5))]
  for text in ["bcde", "<end>"] { expect read_text(edit kernel, pid, reader) == text }
}

test "interrupting the oldest write lets a smaller one behind it go in" {
  var (kernel, pid) = with_pipe(capacity: 4, atomic_write: 2)
  write_text(edit kernel, pid, writer, "abc")
  large = sleep_writing(edit kernel, pid, writer, "de")
  small = sleep_writing(edit kernel, pid, writer, "f")
  expect kernel.interrupt(large)
  expect woken(edit kernel) == [(large, :interrupted(0)), (small, :wrote(1))]
}

test "exec and exit interrupt all of a process's calls, and no other's" {
  var (kernel, pid) = with_pipe(capacity: 4, atomic_write: 2)
  child = kernel.fork(pid)
  write_text(edit kernel, child, writer, "abc")
  large = sleep_writing(edit kernel, child, writer, "de")
  small = sleep_writing(edit kernel, child, writer, "f")
  parents = sleep_writing(edit kernel, pid, writer, "g")
  if each(true, false) { kernel.exec(child) } else { kernel.exit(child) }
  expect woken(edit kernel)
    == [(large, :interrupted(0)), (small, :interrupted(0)), (parents, :wrote(1))]
  expect read_text(edit kernel, pid, reader) == "abcg"
}

test "a child's exec and exit leave its parent's read asleep, and its own bytes in the pipe" {
  var (kernel, parent) = with_pipe(capacity: 8, atomic_write: 4)
  read = sleep_reading(edit kernel, parent, reader, 20)
  child = kernel.fork(parent)
  kernel.exec(child)
  expect woken(edit kernel) == []
  write_text(edit kernel, child, writer, "ab")
  expect woken(edit kernel) == [(read, got("ab"))]
  write_text(edit kernel, child, writer, "cd")
  kernel.exit(child)
  expect woken(edit kernel) == [] and read_text(edit kernel, parent, reader, 20) == "cd"
}

type Cutting = interrupt | exec | exit

test "cutting a write short takes just its unsent bytes from the pipe, and adds none" {
  var (kernel, parent) = with_pipe(capacity: 8, atomic_write: 4)
  child = kernel.fork(parent)
  write_text(edit kernel, child, writer, "abcde")
  childs = sleep_writing(edit kernel, child, writer, "WXYZ")
  parents = sleep_writing(edit kernel, parent, writer, "fg")
  match each(Cutting.all) {
    :interrupt => expect kernel.interrupt(childs)
    :exec => kernel.exec(child)
    :exit => kernel.exit(child)
  }

  expect woken(edit kernel) == [(childs, :interrupted(0)), (parents, :wrote(2))]
  expect read_text(edit kernel, parent, reader, 20) == "abcdefg"
}

test "another's write goes on once an exec or an exit has interrupted, and before it closes" {
  var (kernel, pid) = with_pipe(capacity: 4, atomic_write: 2)
  child = kernel.fork(pid)
  kernel.close(pid, reader)
  kernel.set_close_on_exec(child, reader, true)
  write_text(edit kernel, child, writer, "abc")
  childs = sleep_writing(edit kernel, child, writer, "de")
  parents = sleep_writing(edit kernel, pid, writer, "fgh")
  if each(true, false) { kernel.exec(child) } else { kernel.exit(child) }
  expect woken(edit kernel) == [(childs, :interrupted(0)), (parents, :broken_pipe(1))]
}

test "a process that exits in its sleep leaves nothing behind" {
  var (kernel, pid) = with_pipe(capacity: 4, atomic_write: 2)
  read = sleep_reading(edit kernel, pid, reader)
  kernel.close(pid, reader)
  kernel.exit(pid)
  expect woken(edit kernel) == [(read, :interrupted(0))]
  expect kernel.usage() == Usage {} and not kernel.interrupt(read)
}
