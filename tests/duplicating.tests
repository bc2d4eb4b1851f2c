import fdtable { Kernel, Limits, OpenOptions }
import ./helpers { creating, read_text, write_text }

test "duplicates share a position, which outlives the original" {
  var kernel = Kernel.new()
  pid = kernel.spawn()
  original = kernel.open(pid, "log", creating)
  duplicate = kernel.duplicate(pid, original)
  write_text(edit kernel, pid, original, "ab")
  write_text(edit kernel, pid, duplicate, "cd")
  kernel.seek(pid, original, 1)
  kernel.close(pid, original)
  expect read_text(edit kernel, pid, duplicate) == "bcd"
  kernel.close(pid, duplicate)
  expect kernel.usage().open_files == 0
}

test "a duplicate takes the lowest free number that it's allowed" {
  var kernel = Kernel.new(Limits { descriptors: 12 })
  pid = kernel.spawn()
  fd = kernel.open(pid, "log", creating)
  expect kernel.duplicate(pid, fd, at_least: 10) == 10
  expect kernel.duplicate(pid, fd, at_least: 10) == 11
  expect kernel.duplicate(pid, fd, at_least: 10) fails :too_many_open
  expect kernel.duplicate(pid, fd, at_least: each(-1, 12)) fails :invalid_argument
  expect kernel.duplicate(pid, fd) == 1
}

test "duplicating onto an open number closes it, unless the call is refused" {
  var kernel = Kernel.new()
  pid = kernel.spawn()
  source = kernel.open(pid, "a", creating)
  target = kernel.open(pid, "b", creating)
  expect kernel.duplicate_to(pid, 7, target) fails :bad_descriptor
  expect kernel.duplicate_to(pid, source, each(-1, 1 << 20)) fails :bad_descriptor
  expect kernel.usage().open_files == 2
  kernel.duplicate_to(pid, source, target)
  expect kernel.usage().open_files == 1
  write_text(edit kernel, pid, target, "abc")
  expect kernel.seek(pid, source, 0, from: :current) == 3
}

test "a duplicate isn't close-on-exec unless it asks to be" {
  var kernel = Kernel.new()
  pid = kernel.spawn()
  fd = kernel.open(pid, "log", OpenOptions { ..creating, close_on_exec: true })
  expect not kernel.is_close_on_exec(pid, kernel.duplicate(pid, fd))
  marked = kernel.duplicate(pid, fd, close_on_exec: true)
  expect kernel.is_close_on_exec(pid, marked)
  kernel.duplicate_to(pid, fd, marked)
  expect not kernel.is_close_on_exec(pid, marked)
  kernel.duplicate_to(pid, fd, fd)
  expect kernel.is_close_on_exec(pid, fd)
  kernel.set_close_on_exec(pid, fd, false)
  expect not kernel.is_close_on_exec(pid, fd)
  expect kernel.set_close_on_exec(pid, 9, true) fails :bad_descriptor
}
