import fdtable { Call, Ready, Usage }
import ./helpers {
  creating, got, neither, read_text, reader, reading, sleep_polling, sleep_reading, sleep_writing,
  with_pipe, woken, write_text, writer, writing,
}

const readable = Ready { index: 0, readable: true }
const hung_up = Ready { index: 0, hung_up: true }
const broken = Ready { index: 0, broken: true }
const invalid = Ready { index: 0, invalid: true }

test "polls are judged once sleeping reads have been served, and wake after them, oldest first" {
  var (kernel, pid) = with_pipe(capacity: 8, atomic_write: 4)
  a = sleep_polling(edit kernel, pid, [reading(reader)])
  first = sleep_reading(edit kernel, pid, reader, 2)
  b = sleep_polling(edit kernel, pid, [reading(reader)])
  write_text(edit kernel, pid, writer, "ab")
  expect woken(edit kernel) == [(first, got("ab"))]
  second = sleep_reading(edit kernel, pid, reader, 2)
  write_text(edit kernel, pid, writer, "cde")
  expect woken(edit kernel)
    == [(second, got("cd")), (a, :ready([readable])), (b, :ready([readable]))]
}

test "a pipe only hangs up once its last sleeping write has finished" {
  var (kernel, pid) = with_pipe(capacity: 8, atomic_write: 4)
  write_text(edit kernel, pid, writer, "abcdefgh")
  write = sleep_writing(edit kernel, pid, writer, "ijk")
  kernel.close(pid, writer)
  poll = sleep_polling(edit kernel, pid, [neither(reader)])
  expect read_text(edit kernel, pid, reader, 8) == "abcdefgh"
  expect woken(edit kernel) == [(write, :wrote(3)), (poll, :ready([hung_up]))]
}

test "duplicating onto a watched number wakes a poll once, with all that it changed" {
  var (kernel, pid) = with_pipe(capacity: 8, atomic_write: 4)
  write_text(edit kernel, pid, writer, "abcdefgh")
  entries = [writing(writer), neither(reader)]
  expect kernel.poll(pid, entries, immediate: true) == :ready([])
  poll = sleep_polling(edit kernel, pid, entries)
  kernel.duplicate_to(pid, reader, writer)
  expect woken(edit kernel) == [(poll, :ready([invalid, Ready { ..hung_up, index: 1 }]))]
}

test "interrupting the last read breaks a polled pipe, and an exit interrupts both" {
  var (kernel, pid) = with_pipe(capacity: 8, atomic_write: 4)
  read = sleep_reading(edit kernel, pid, reader)
  kernel.close(pid, reader)
  poll = sleep_polling(edit kernel, pid, [neither(writer)])
  if each(true, false) {
    expect kernel.interrupt(read)
    expect woken(edit kernel) == [(read, :interrupted(0)), (poll, :ready([broken]))]
  } else {
    kernel.exit(pid)
    expect woken(edit kernel) == [(read, :interrupted(0)), (poll, :interrupted(0))]
    expect kernel.usage() == Usage {}
  }
}

test "a poll only loses a number when its own process closes or replaces that one" {
  var (kernel, pid) = with_pipe(capacity: 8, atomic_write: 4)
  file = kernel.open(pid, "log", creating)
  fd = each(reader, writer, file)
  poll = sleep_polling(edit kernel, pid, [neither(fd), neither(-1), neither(fd)])
  twin = kernel.duplicate(pid, fd)
  kernel.close(pid, kernel.duplicate(pid, fd))
  kernel.close(kernel.fork(pid), fd)
  kernel.duplicate_to(pid, fd, fd)
  expect kernel.duplicate_to(pid, 9, fd) fails :bad_descriptor
  expect woken(edit kernel) == []
  if each(true, false) { kernel.close(pid, fd) } else { kernel.duplicate_to(pid, twin, fd) }
  expect woken(edit kernel) == [(poll, :ready([invalid, Ready { ..invalid, index: 2 }]))]
}

test "a poll keeps no pipe, and one that has ended doesn't watch the next" {
  var (kernel, pid) = with_pipe(capacity: 8, atomic_write: 4)
  poll = sleep_polling(edit kernel, pid, [reading(reader)])
  kernel.close(pid, reader)
  expect kernel.write(pid, writer, "a") fails :broken_pipe
  kernel.close(pid, writer)
  expect kernel.usage().pipes == 0
  write_text(edit kernel, pid, kernel.pipe(pid).writer, "b")
  expect woken(edit kernel) == [(poll, :ready([invalid]))]
}

test "a write that goes to sleep wakes a poll with the bytes that it has put in" {
  var (kernel, pid) = with_pipe(capacity: 8, atomic_write: 4)
  poll = sleep_polling(edit kernel, pid, [reading(reader)])
  _ = sleep_writing(edit kernel, pid, writer, "more than eight")
  expect woken(edit kernel) == [(poll, :ready([readable]))]
}

test "a poll of nothing sleeps until it's interrupted, by its own name" {
  var (kernel, pid) = with_pipe(capacity: 8, atomic_write: 4)
  poll = sleep_polling(edit kernel, pid, [])
  expect not kernel.interrupt(Call { ..poll, pid: kernel.fork(pid) })
  expect kernel.interrupt(poll) and not kernel.interrupt(poll)
  expect woken(edit kernel) == [(poll, :interrupted(0))]
}

test "exec and exit interrupt their polls in turn with their reads, and then wake others' polls" {
  var (kernel, parent) = with_pipe(capacity: 8, atomic_write: 4)
  ends = kernel.pipe(parent, close_on_exec: true)
  kernel.set_close_on_exec(parent, writer, true)
  child = kernel.fork(parent)
  for fd in [writer, ends.writer] { kernel.close(parent, fd) }
  older = sleep_polling(edit kernel, parent, [reading(ends.reader)])
  newer = sleep_polling(edit kernel, parent, [reading(reader), reading(ends.reader)])
  read = sleep_reading(edit kernel, parent, reader)
  childs = [
    sleep_polling(edit kernel, child, [neither(writer)]),
    sleep_reading(edit kernel, child, reader),
    sleep_polling(edit kernel, child, [reading(reader)]),
  ]

  if each(true, false) { kernel.exec(child) } else { kernel.exit(child) }
  expect woken(edit kernel) == [
    (childs[0], :interrupted(0)),
    (childs[1], :interrupted(0)),
    (childs[2], :interrupted(0)),
    (read, :end),
    (older, :ready([hung_up])),
    (newer, :ready([hung_up, Ready { ..hung_up, index: 1 }])),
  ]
}

test "an exec that closes nothing hangs up a pipe, if it interrupts the last write" {
  var (kernel, parent) = with_pipe(capacity: 8, atomic_write: 4)
  child = kernel.fork(parent)
  _ = sleep_writing(edit kernel, child, writer, "more than eight")
  for pid in [parent, child] { kernel.close(pid, writer) }
  poll = sleep_polling(edit kernel, parent, [neither(reader)])
  kernel.exec(child)
  expect woken(edit kernel)[1..] == [(poll, :ready([hung_up]))]
}
