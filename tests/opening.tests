import fdtable { Kernel, Limits, OpenOptions, Usage }
import ./helpers { creating, read_text, with_pipe, write_text }

test "an open takes the lowest free number in its own process" {
  var kernel = Kernel.new()
  first = kernel.spawn()
  second = kernel.spawn()
  for fd in 0..5 { expect kernel.open(first, "log", creating) == fd }
  kernel.close(first, 3)
  kernel.close(first, 1)
  expect kernel.descriptors(first) == [0, 2, 4]
  expect kernel.open(second, "log") == 0
  for fd in [1, 3, 5] { expect kernel.open(first, "log") == fd }
}

test "separate opens have separate positions" {
  var kernel = Kernel.new()
  pid = kernel.spawn()
  writer = kernel.open(pid, "log", creating)
  write_text(edit kernel, pid, writer, "hello")
  reader = kernel.open(pid, "log")
  expect read_text(edit kernel, pid, reader, 2) == "he"
  expect read_text(edit kernel, pid, writer) == "<end>"
  expect read_text(edit kernel, pid, writer, 0) == ""
  expect kernel.seek(pid, writer, -1, from: :end) == 4
  expect read_text(edit kernel, pid, reader) == "llo"
  expect kernel.write(pid, reader, "x") fails :not_writable
}

test "an open that finds no number makes and empties no file" {
  var kernel = Kernel.new(Limits { descriptors: 1 })
  pid = kernel.spawn()
  write_text(edit kernel, pid, kernel.open(pid, "log", creating), "kept")
  expect kernel.open(pid, each("log", "new"), OpenOptions {
    ..creating,
    truncate: true,
  }) fails :too_many_open

  expect kernel.seek(pid, 0, 0, from: :end) == 4
  expect kernel.usage() == Usage { processes: 1, files: 1, open_files: 1 }
}

test "a number that isn't open is refused, whatever it is" {
  var kernel = Kernel.new()
  pid = kernel.spawn()
  kernel.close(pid, kernel.open(pid, "log", creating))
  fd = each(0, 1, -1, Int.min_value(), Int.max_value())
  expect kernel.close(pid, fd) fails :bad_descriptor
  expect kernel.write(pid, fd, "x") fails :bad_descriptor
  expect kernel.seek(pid, fd, 0) fails :bad_descriptor
  expect read_text(edit kernel, pid, fd) fails :bad_descriptor
}

test "the last close frees an unlinked file" {
  var kernel = Kernel.new()
  pid = kernel.spawn()
  fd = kernel.open(pid, "log", creating)
  kernel.unlink("log")
  expect kernel.usage().files == 1
  kernel.close(pid, fd)
  expect kernel.usage() == Usage { processes: 1 }
}

test "an open file keeps its position through a truncation, and its contents through an unlink" {
  var (kernel, pid) = with_pipe(capacity: 8, atomic_write: 4)
  expect kernel.open(pid, "log", creating) == 2
  write_text(edit kernel, pid, 2, "abc")
  expect kernel.open(pid, "log", OpenOptions { access: :read_write, truncate: true }) == 3
  write_text(edit kernel, pid, 2, "d")
  kernel.unlink("log")
  expect kernel.open(pid, "log", OpenOptions { ..creating, create: :exclusively }) == 4
  expect read_text(edit kernel, pid, 4, 20) == "<end>"
  expect read_text(edit kernel, pid, 3, 20) == "\0\0\0d"
  expect kernel.usage() == Usage { processes: 1, files: 2, open_files: 3, pipes: 1 }
}
