// The number that each refusal has on Linux.
import fdtable { Error, OpenOptions }
import ./helpers { creating, read_text, reader, with_pipe, writer }

// A new error doesn't compile until it has a row here.
table linux_errno(error: Error) -> Int {
  :not_found        => 2  // ENOENT
  :no_such_process  => 3  // ESRCH
  :bad_descriptor   => 9  // EBADF
  :not_readable     => 9
  :not_writable     => 9
  :not_a_pipe       => 9
  :would_block      => 11  // EAGAIN
  :pipe_too_full    => 16  // EBUSY
  :would_split      => 16
  :already_exists   => 17  // EEXIST
  :invalid_argument => 22  // EINVAL
  :too_many_open    => 24  // EMFILE
  :file_too_large   => 27  // EFBIG
  :not_seekable     => 29  // ESPIPE
  :broken_pipe      => 32  // EPIPE
}

test "every error has Linux's errno" {
  error = each(Error.all)
  expect error.errno == linux_errno(error)
}

expect "{Error.bad_descriptor}" == "bad descriptor"

fn errno_of<T: Owned>(call: fn() -> T fails Error) -> Int {
  _ = call() catch error { return error.errno }
  panic("the call wasn't refused")
}

test "refused calls on files and pipes give Linux's errno" {
  var (kernel, pid) = with_pipe(capacity: 8, atomic_write: 4)
  expect errno_of(() => kernel.open(pid, "log")) == 2
  file = kernel.open(pid, "log", creating)
  expect file == 2
  exclusively = OpenOptions { ..creating, create: :exclusively }
  expect errno_of(() => kernel.open(pid, "log", exclusively)) == 17
  expect errno_of(() => read_text(edit kernel, pid, writer, 20)) == 9
  expect errno_of(() => kernel.write(pid, reader, "x")) == 9
  expect errno_of(() => kernel.seek(pid, reader, 0)) == 29
  kernel.seek(pid, file, Int.max_value())
  expect errno_of(() => kernel.write(pid, file, "x")) == 27
  last = (1 << 20) - 1
  expect kernel.duplicate(pid, file, at_least: last) == last
  expect errno_of(() => kernel.duplicate(pid, file, at_least: last)) == 24
  kernel.close(pid, reader)
  expect errno_of(() => kernel.write(pid, writer, "x")) == 32
}
