import fdtable { Error, Kernel, Limits }
import ./helpers { creating, read_text, reader, sleep_reading, with_wider_pipe, write_text, writer }

expect Error.not_a_pipe.errno == 9

test "a pipe has the kernel's capacity through either end, whatever is in it" {
  capacity = each(1, 8, 1 << 40)
  var kernel = Kernel.new(Limits { pipe_capacity: capacity })
  pid = kernel.spawn()
  _ = kernel.pipe(pid)
  fd = each(reader, writer)
  expect kernel.pipe_capacity(pid, fd) == capacity
  _ = sleep_reading(edit kernel, pid, reader)
  expect kernel.pipe_capacity(pid, fd) == capacity
  for text in ["a", "b"] { write_text(edit kernel, pid, writer, text) }
  expect kernel.pipe_capacity(pid, fd) == capacity
  kernel.close(pid, 1 - fd)
  expect kernel.pipe_capacity(pid, fd) == capacity
}

test "only a living process's pipe has a capacity" {
  var (kernel, pid) = with_wider_pipe()
  expect kernel.open(pid, "log", creating) == 2
  expect kernel.pipe_capacity(pid, each(-1, 7)) fails :bad_descriptor
  expect kernel.pipe_capacity(pid, 2) fails :not_a_pipe
  kernel.exit(pid)
  expect kernel.pipe_capacity(pid, each(reader, 2, 7)) fails :no_such_process
}
