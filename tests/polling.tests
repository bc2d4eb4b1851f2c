// What a poll finds when it's called.
import fdtable { Kernel, OpenOptions, Ready }
import ./helpers {
  both, creating, neither, read_text, reader, reading, with_pipe, write_text, writer, writing,
}

test "a poll gives each ready entry in order, with all of its conditions" {
  var (kernel, pid) = with_pipe(capacity: 8, atomic_write: 4)
  write_text(edit kernel, pid, writer, "abcde")
  entries = [reading(reader), writing(writer), reading(7), reading(-1), neither(reader)]
  readable = Ready { index: 0, readable: true }
  invalid = Ready { index: 2, invalid: true }
  expect kernel.poll(pid, entries) == :ready([readable, invalid])
  expect read_text(edit kernel, pid, reader, 1) == "a"
  expect kernel.poll(pid, entries)
    == :ready([readable, Ready { index: 1, writable: true }, invalid])
  kernel.close(pid, writer)
  expect kernel.poll(pid, entries) == :ready([
    Ready { index: 0, readable: true, hung_up: true },
    Ready { index: 1, invalid: true },
    invalid,
    Ready { index: 4, hung_up: true },
  ])
}

test "a file is ready for whatever it's open for" {
  var kernel = Kernel.new()
  pid = kernel.spawn()
  for access in fdtable.Access.all {
    _ = kernel.open(pid, "log", OpenOptions { ..creating, access })
  }

  expect kernel.poll(pid, [both(0), both(1), both(2), neither(2)]) == :ready([
    Ready { index: 0, readable: true },
    Ready { index: 1, writable: true },
    Ready { index: 2, readable: true, writable: true },
  ])
}

test "a broken end is writable too while it has room" {
  var (kernel, pid) = with_pipe(capacity: 8, atomic_write: 4)
  text = each("abcd", "abcde")
  write_text(edit kernel, pid, writer, text)
  kernel.close(pid, reader)
  expect kernel.poll(pid, [both(writer)])
    == :ready([Ready { index: 0, writable: text.size == 4, broken: true }])
}

test "a pipe is writable just when one byte, and every small write, would go in" {
  atomic_write = each(0..6)
  var (kernel, pid) = with_pipe(capacity: 4, atomic_write, non_blocking: true)
  write_text(edit kernel, pid, writer, "x".repeat(each(0..=4)))
  is_writable = kernel.poll(pid, [writing(writer)], immediate: true) != :ready([])
  size = atomic_write.clamp(1, 4)
  written = kernel.write(pid, writer, "y".repeat(size)) catch :would_block { :wrote(0) }
  expect is_writable == (written == :wrote(size))
}

test "a poll takes any number, and is only refused for a bad process" {
  var (kernel, pid) = with_pipe(capacity: 8, atomic_write: 4)
  entries = [both(Int.min_value()), both(1 - (1 << 32)), both(each(1 << 32, Int.max_value()))]
  expect kernel.poll(pid, entries) == :ready([Ready { index: 2, invalid: true }])
  kernel.exit(pid)
  expect kernel.poll(pid, []) fails :no_such_process
}
