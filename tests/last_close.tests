// What sleepers see when the other end of their pipe goes, by each call that can close it.
import fdtable { Kernel, Pid }
import ./helpers { creating, got, reader, sleep_reading, sleep_writing, with_pipe, woken, writer }

type Closing = close | replace_with_file | replace_with_other_end | exec | exit

fn close_by(closing: Closing, edit kernel: Kernel, pid: Pid, fd: Int) {
  match closing {
    :close => kernel.close(pid, fd)
    :replace_with_file => kernel.duplicate_to(pid, kernel.open(pid, "log", creating), fd)
    :replace_with_other_end =>
      kernel.duplicate_to(pid, if fd == reader { writer } else { reader }, fd)
    :exec => {
      kernel.set_close_on_exec(pid, fd, true)
      kernel.exec(pid)
    }
    :exit => kernel.exit(pid)
  }
}

test "only the last writing descriptor's close wakes the readers, however it's closed" {
  var (kernel, pid) = with_pipe(capacity: 4, atomic_write: 2)
  child = kernel.fork(pid)
  duplicate = kernel.duplicate(pid, writer)
  first = sleep_reading(edit kernel, pid, reader)
  second = sleep_reading(edit kernel, pid, reader)
  kernel.close(pid, writer)
  kernel.close(pid, duplicate)
  expect woken(edit kernel) == []
  close_by(each(Closing.all), edit kernel, child, writer)
  expect woken(edit kernel) == [(first, :end), (second, :end)]
}

test "a sleeping read gets the end when another process closes the last writer, by any call" {
  var (kernel, parent) = with_pipe(capacity: 8, atomic_write: 4)
  child = kernel.fork(parent)
  kernel.close(parent, writer)
  read = sleep_reading(edit kernel, parent, reader, 20)
  close_by(each(Closing.all), edit kernel, child, writer)
  expect woken(edit kernel) == [(read, :end)]
}

test "the last reader's close tells each sleeping writer how far it got" {
  var (kernel, pid) = with_pipe(capacity: 4, atomic_write: 2)
  duplicate = kernel.duplicate(pid, reader)
  first = sleep_writing(edit kernel, pid, writer, "abcdef")
  second = sleep_writing(edit kernel, pid, writer, "g")
  kernel.close(pid, reader)
  expect woken(edit kernel) == []
  kernel.close(pid, duplicate)
  expect woken(edit kernel) == [(first, :broken_pipe(4)), (second, :broken_pipe(0))]
  expect kernel.write(pid, writer, "h") fails :broken_pipe
}

test "writes that lose their last reader are told how much they sent, whichever call closes it" {
  var (kernel, pid) = with_pipe(capacity: 8, atomic_write: 4)
  first = sleep_writing(edit kernel, pid, writer, "abcdefghij")
  second = sleep_writing(edit kernel, pid, writer, "kl")
  if each(true, false) {
    kernel.close(pid, reader)
  } else {
    child = kernel.fork(pid)
    for fd in 0..each(1, 2) { kernel.close(pid, fd) }
    close_by(each(Closing.all), edit kernel, child, reader)
  }

  expect woken(edit kernel) == [(first, :broken_pipe(8)), (second, :broken_pipe(0))]
}

test "a write whose last reader is a sleeping read is only told that it wrote if it all went in" {
  var (kernel, pid) = with_pipe(capacity: 8, atomic_write: 4)
  read = sleep_reading(edit kernel, pid, reader, 20)
  kernel.close(pid, reader)
  write = sleep_writing(edit kernel, pid, writer, "abcdefghij")
  expect woken(edit kernel) == [(read, got("abcdefgh")), (write, :broken_pipe(8))]
}

test "a pipe is freed once its descriptors are closed and its sleeper has woken" {
  var (kernel, pid) = with_pipe(capacity: 4, atomic_write: 2)
  read = sleep_reading(edit kernel, pid, reader)
  kernel.close(pid, reader)
  expect kernel.usage().pipes == 1
  kernel.close(pid, writer)
  expect woken(edit kernel) == [(read, :end)] and kernel.usage().pipes == 0
}
