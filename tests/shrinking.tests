// What a smaller capacity does, and when one is refused.
import fdtable { Call, Ready }
import random
import ./helpers {
  got, read_text, reader, sleep_polling, sleep_reading, sleep_writing, with_pipe, woken, write_text,
  writer, writing,
}

test "a smaller capacity decides which writes are small, and when the pipe is writable" {
  var (kernel, pid) = with_pipe(capacity: 8, atomic_write: 4, non_blocking: true)
  kernel.set_pipe_capacity(pid, writer, 3)
  expect kernel.write(pid, writer, "abcd") == :wrote(3)
  expect read_text(edit kernel, pid, reader, 2) == "ab"
  expect kernel.write(pid, writer, "def") fails :would_block
  expect kernel.poll(pid, [writing(writer)], immediate: true) == :ready([])
  expect read_text(edit kernel, pid, reader, 1) == "c"
  expect kernel.poll(pid, [writing(writer)], immediate: true)
    == :ready([Ready { index: 0, writable: true }])
}

test "a read that slept on a larger pipe gets no more than it now holds" {
  var (kernel, pid) = with_pipe(capacity: 8, atomic_write: 4)
  read = sleep_reading(edit kernel, pid, reader, 20)
  kernel.set_pipe_capacity(pid, reader, 2)
  _ = sleep_writing(edit kernel, pid, writer, "abcde")
  expect woken(edit kernel) == [(read, got("ab"))]
}

test "a pipe shrinks to the bytes that it holds, and no further, even if nobody can read them" {
  var (kernel, pid) = with_pipe(capacity: 8, atomic_write: 4)
  write_text(edit kernel, pid, writer, "abcde")
  has_reader = each(true, false)
  if not has_reader { kernel.close(pid, reader) }
  expect kernel.set_pipe_capacity(pid, writer, 0) fails :invalid_argument
  expect kernel.set_pipe_capacity(pid, writer, 4) fails :pipe_too_full
  expect kernel.pipe_capacity(pid, writer) == 8
  kernel.set_pipe_capacity(pid, writer, 5)
  if has_reader { expect read_text(edit kernel, pid, reader) == "abcde" }
}

test "a shrink is judged by the bytes held, and then by the small writes that are asleep" {
  var (kernel, pid) = with_pipe(capacity: 8, atomic_write: 4)
  kernel.set_pipe_capacity(pid, writer, 4)
  write_text(edit kernel, pid, writer, "ab")
  write = sleep_writing(edit kernel, pid, writer, "cdef")
  expect kernel.set_pipe_capacity(pid, writer, 1) fails :pipe_too_full
  expect kernel.set_pipe_capacity(pid, writer, 3) fails :would_split
  expect woken(edit kernel) == [] and read_text(edit kernel, pid, reader) == "ab"
  expect woken(edit kernel) == [(write, :wrote(4))]
    and read_text(edit kernel, pid, reader) == "cdef"
}

test "a shrink that would split a small sleeping write is refused, and changes nothing" {
  var (kernel, pid) = with_pipe(capacity: 8, atomic_write: 4)
  kernel.set_pipe_capacity(pid, writer, 4)
  write_text(edit kernel, pid, writer, "ab")
  write = sleep_writing(edit kernel, pid, writer, "WXYZ")
  for fd in [reader, writer] {
    expect kernel.set_pipe_capacity(pid, fd, 3) fails :would_split
  }

  expect kernel.set_pipe_capacity(pid, writer, 0) fails :invalid_argument
  expect woken(edit kernel) == [] and kernel.pipe_capacity(pid, reader) == 4
  expect kernel.interrupt(write) and woken(edit kernel) == [(write, :interrupted(0))]
  kernel.set_pipe_capacity(pid, writer, 3)
  expect read_text(edit kernel, pid, reader, 20) == "ab"
}

test "a small write prevents a shrink from anywhere in the queue, until it has gone in" {
  var (kernel, pid) = with_pipe(capacity: 8, atomic_write: 4)
  kernel.set_pipe_capacity(pid, writer, 4)
  write_text(edit kernel, pid, writer, "abc")
  first = sleep_writing(edit kernel, pid, writer, "de")
  second = sleep_writing(edit kernel, pid, writer, "WXYZ")
  expect kernel.set_pipe_capacity(pid, writer, 3) fails :would_split
  expect read_text(edit kernel, pid, reader, 20) == "abc"
  expect woken(edit kernel) == [(first, :wrote(2))]
  expect kernel.set_pipe_capacity(pid, writer, 3) fails :would_split
  expect read_text(edit kernel, pid, reader, 20) == "de"
  expect woken(edit kernel) == [(second, :wrote(4))]
  expect read_text(edit kernel, pid, reader, 20) == "WXYZ"
  kernel.set_pipe_capacity(pid, writer, 3)
}

test "a write that stays small, or isn't small, doesn't prevent a shrink" {
  var (kernel, pid) = with_pipe(capacity: 8, atomic_write: 4)
  kernel.set_pipe_capacity(pid, writer, 4)
  write_text(edit kernel, pid, writer, "abc")
  small = sleep_writing(edit kernel, pid, writer, "de")
  large = sleep_writing(edit kernel, pid, writer, "fghij")
  kernel.set_pipe_capacity(pid, writer, 3)
  expect woken(edit kernel) == []
  expect read_text(edit kernel, pid, reader, 20) == "abc"
  expect woken(edit kernel) == [(small, :wrote(2))]
  expect read_text(edit kernel, pid, reader, 20) == "def" and woken(edit kernel) == []
  expect read_text(edit kernel, pid, reader, 20) == "ghi"
  expect woken(edit kernel) == [(large, :wrote(5))]
  expect read_text(edit kernel, pid, reader, 20) == "j" and woken(edit kernel) == []
}

test "a split write that has become small prevents a shrink, by its whole size" {
  var (kernel, pid) = with_pipe(capacity: 8, atomic_write: 4)
  kernel.set_pipe_capacity(pid, writer, 3)
  write_text(edit kernel, pid, writer, "ab")
  write = sleep_writing(edit kernel, pid, writer, "WXYZ")
  kernel.set_pipe_capacity(pid, writer, 4)
  expect woken(edit kernel) == []
  expect kernel.set_pipe_capacity(pid, writer, 3) fails :would_split
  expect kernel.interrupt(write) and woken(edit kernel) == [(write, :interrupted(1))]
  expect read_text(edit kernel, pid, reader, 20) == "abW"
}

test "a write that's told of a broken pipe no longer prevents a shrink, but its sent bytes do" {
  var (kernel, pid) = with_pipe(capacity: 8, atomic_write: 4)
  kernel.set_pipe_capacity(pid, writer, 3)
  write_text(edit kernel, pid, writer, "ab")
  write = sleep_writing(edit kernel, pid, writer, "WXYZ")
  kernel.set_pipe_capacity(pid, writer, 4)
  expect kernel.set_pipe_capacity(pid, writer, 3) fails :would_split
  kernel.close(pid, reader)
  expect woken(edit kernel) == [(write, :broken_pipe(1))]
  kernel.set_pipe_capacity(pid, writer, 3)
  expect kernel.set_pipe_capacity(pid, writer, 2) fails :pipe_too_full
}

test "a write that an exec or an exit cuts short no longer prevents a shrink" {
  var (kernel, parent) = with_pipe(capacity: 8, atomic_write: 4)
  kernel.set_pipe_capacity(parent, writer, 4)
  child = kernel.fork(parent)
  write_text(edit kernel, child, writer, "ab")
  write = sleep_writing(edit kernel, child, writer, "WXYZ")
  poll = sleep_polling(edit kernel, parent, [writing(writer)])
  expect kernel.set_pipe_capacity(parent, writer, 2) fails :would_split
  if each(true, false) { kernel.exec(child) } else { kernel.exit(child) }
  expect woken(edit kernel) == [(write, :interrupted(0))]
  kernel.set_pipe_capacity(parent, writer, 2)
  expect woken(edit kernel) == [] and read_text(edit kernel, parent, reader, 20) == "ab"
  expect woken(edit kernel) == [(poll, :ready([Ready { index: 0, writable: true }]))]
}

// Each message repeats a byte of its own, which is its index.
data Message { size: Size, was_small: Bool, call: Call? }

test "a write that's small when it's made arrives whole or not at all, whatever happens" (
  seed: u64,
) {
  var rng = random.new(seed), messages = List<Message>(), received = ""
  var (kernel, parent) = with_pipe(capacity: 8, atomic_write: 4)
  kernel.set_non_blocking(parent, reader, true)
  child = kernel.fork(parent)
  for _ in 0..100 {
    pid = if rng.below(2) == 0 { parent } else { child }
    match rng.below(16) {
      0..=3 => {
        size = 1 + rng.below(5)
        was_small = size <= min(4, kernel.pipe_capacity(pid, writer))
        result = kernel.write(pid, writer, List.filled(size, u8(messages.size)))
        messages.push(Message {
          size,
          was_small,
          call: if result is :asleep(call) { call } else { none },
        })
      }
      4..=6 => received.add(
        read_text(edit kernel, pid, reader, 1 + rng.below(4)) catch :would_block { "" }
      )
      7..=11 => kernel.set_pipe_capacity(pid, writer, 1 + rng.below(5)) catch :pipe_too_full
        | :would_split {}
      12..=14 => if rng.choice(messages.last_items(3))?.call is some(call) {
        _ = kernel.interrupt(call)
      }
      else => kernel.exec(pid)
    }
  }

  kernel.exit(child)
  kernel.exec(parent)
  received.add(read_text(edit kernel, parent, reader) catch :would_block { "" })
  for run in received.bytes.chunks_by(byte => byte) {
    expect not messages[run[0]].was_small or run.size == messages[run[0]].size
  }
}
