import fdtable { Ready, Usage }
import ./helpers {
  got, neither, read_text, reader, reading, sleep_polling, sleep_reading, sleep_writing,
  with_wider_pipe, woken, write_text, writer, writing,
}

const readable = Ready { index: 0, readable: true }
const hung_up = Ready { index: 0, hung_up: true }
const broken = Ready { index: 0, broken: true }
const invalid = Ready { index: 0, invalid: true }

test "polls are judged once sleeping reads have been served, and wake after them, oldest first" {
  var (kernel, pid) = with_wider_pipe()
  a = sleep_polling(edit kernel, pid, [reading(reader)])
  first = sleep_reading(edit kernel, pid, reader, 2)
  b = sleep_polling(edit kernel, pid, [reading(reader)])
  write_text(edit kernel, pid, writer, "ab")
  expect woken(edit kernel) == [(first, got("ab"))]
  second = sleep_reading(edit kernel, pid, reader, 2)
  write_text(edit kernel, pid, writer, "cde")
  expect woken(edit kernel)
    == [(second, got("cd")), (a, :ready([readable])), (b, :ready([readable]))]
}

test "a pipe only hangs up once its last sleeping write has finished" {
  var (kernel, pid) = with_wider_pipe()
  write_text(edit kernel, pid, writer, "abcdefgh")
  write = sleep_writing(edit kernel, pid, writer, "ijk")
  kernel.close(pid, writer)
  poll = sleep_polling(edit kernel, pid, [neither(reader)])
  expect read_text(edit kernel, pid, reader, 8) == "abcdefgh"
  expect woken(edit kernel) == [(write, :wrote(3)), (poll, :ready([hung_up]))]
}

test "duplicating onto a watched number wakes a poll once, with all that it changed" {
  var (kernel, pid) = with_wider_pipe()
  write_text(edit kernel, pid, writer, "abcdefgh")
  entries = [writing(writer), neither(reader)]
  expect kernel.poll(pid, entries, immediate: true) == :ready([])
  poll = sleep_polling(edit kernel, pid, entries)
  kernel.duplicate_to(pid, reader, writer)
  expect woken(edit kernel) == [(poll, :ready([invalid, Ready { ..hung_up, index: 1 }]))]
}

test "interrupting the last read breaks a polled pipe, and an exit interrupts both" {
  var (kernel, pid) = with_wider_pipe()
  read = sleep_reading(edit kernel, pid, reader)
  kernel.close(pid, reader)
  poll = sleep_polling(edit kernel, pid, [neither(writer)])
  if each(true, false) {
    expect kernel.interrupt(read)
    expect woken(edit kernel) == [(read, :interrupted(0)), (poll, :ready([broken]))]
  } else {
    kernel.exit(pid)
    expect woken(edit kernel) == [(read, :interrupted(0)), (poll, :interrupted(0))]
    expect kernel.usage() == Usage {}
  }
}
