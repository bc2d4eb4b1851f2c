// A simulated program's arguments may be passed on unchecked, so none may make the kernel panic.
import fdtable { Call, Kernel, Limits, Origin, Pid, Usage }
import ./helpers { creating, got, read_text, sleep_reading, woken, write_text }

const limit = 1 << 31
const largest = Limits { descriptors: limit, pipe_capacity: 1 << 56, atomic_write: 1 << 56 }

// Some of these would be taken for 0 or 64 if they were cut to 32 bits.
const out_of_range = [
  Int.min_value(),
  -(1 << 32),
  -1,
  limit,
  1 << 32,
  (1 << 32) + 64,
  Int.max_value(),
]

test "every call refuses a number that's out of range, at the largest limits" {
  var kernel = Kernel.new(largest)
  pid = kernel.spawn()
  kernel.duplicate_to(pid, kernel.open(pid, "log", creating), 64)
  fd = each(out_of_range)
  expect kernel.close(pid, fd) fails :bad_descriptor
  expect kernel.duplicate(pid, fd) fails :bad_descriptor
  expect kernel.duplicate(pid, 0, at_least: fd) fails :invalid_argument
  expect kernel.duplicate_to(pid, fd, 0) fails :bad_descriptor
  expect kernel.duplicate_to(pid, fd, fd) fails :bad_descriptor
  expect kernel.duplicate_to(pid, 0, fd) fails :bad_descriptor
  expect kernel.set_close_on_exec(pid, fd, true) fails :bad_descriptor
  expect kernel.is_close_on_exec(pid, fd) fails :bad_descriptor
  expect kernel.set_non_blocking(pid, fd, true) fails :bad_descriptor
  expect kernel.is_non_blocking(pid, fd) fails :bad_descriptor
  expect read_text(edit kernel, pid, fd) fails :bad_descriptor
  expect kernel.write(pid, fd, "x") fails :bad_descriptor
  expect kernel.seek(pid, fd, 0) fails :bad_descriptor
  expect kernel.descriptors(pid) == [0, 64]
}

test "the last number works like any other, at the largest limits" {
  var kernel = Kernel.new(largest)
  parent = kernel.spawn()
  ends = kernel.pipe(parent)
  last = kernel.duplicate(parent, ends.writer, at_least: limit - 1, close_on_exec: true)
  expect last == limit - 1
  expect kernel.duplicate(parent, ends.writer, at_least: last) fails :too_many_open
  kernel.close(parent, ends.writer)
  child = kernel.fork(parent)
  kernel.close(parent, last)
  first = sleep_reading(edit kernel, parent, ends.reader)
  second = sleep_reading(edit kernel, parent, ends.reader)
  write_text(edit kernel, child, last, "hi")
  expect woken(edit kernel) == [(first, got("hi"))]
  kernel.exec(child)
  expect woken(edit kernel) == [(second, :end)]
  for pid in [parent, child] { kernel.exit(pid) }
  expect kernel.usage() == Usage {}
}

test "a made-up call interrupts nothing" {
  var kernel = Kernel.new()
  gone = kernel.spawn()
  kernel.exit(gone)
  pid = kernel.spawn()
  other = kernel.spawn()
  call = sleep_reading(edit kernel, pid, kernel.pipe(pid).reader)
  for number in out_of_range { expect not kernel.interrupt(Call { pid, number }) }
  for wrong in [gone, other, Pid(0xffff_ffff_ffff_ffff)] {
    expect not kernel.interrupt(Call { ..call, pid: wrong })
  }

  expect woken(edit kernel) == [] and kernel.interrupt(call)
}

const far = [Int.min_value(), -Int.max_value(), -2, 0, 2, Int.max_value() - 2, Int.max_value()]

test "a seek is refused just when it would end outside 0 to 2^63 - 1" {
  var kernel = Kernel.new()
  pid = kernel.spawn()
  fd = kernel.open(pid, "log", creating)
  size = each(2, Int.max_value())
  kernel.seek(pid, fd, size - 2)
  write_text(edit kernel, pid, fd, "hi")
  offset = each(far)
  from = each(Origin.all)
  position = i128(offset) + i128(if from is :start { 0 } else { size })
  if 0 <= position <= Int.max_value() {
    expect kernel.seek(pid, fd, offset, from) == position
    expect read_text(edit kernel, pid, fd, 2)
      == if position >= size { "<end>" } else if position == size - 2 { "hi" } else { "\0\0" }
  } else {
    expect kernel.seek(pid, fd, offset, from) fails :invalid_argument
    expect kernel.seek(pid, fd, 0, from: :current) == size
  }
}
