import ./calls { Pid }

fn call(number: Int) -> Call { Call { pid: Pid(0), number } }

fn Stream.wake_all(edit self) -> List<(Int, Outcome)> {
  var woken = List<(Int, Outcome)>()
  while @wake_next() is some(wakeup) { woken.push((wakeup.call.number, wakeup.outcome)) }
  woken
}

fn Stream.text(edit self, count: Size) -> Text {
  var into = List.filled(count, u8(0))
  into[..@read(edit into)].utf8_lossy()
}

fn got(text: Str) -> Outcome { :got(copy text.bytes) }

test "a small write goes in whole or not at all, and a large one takes the room that there is" {
  var pipe = Stream.new(4, atomic_write: 2)
  expect pipe.write("abc") == 3
  expect pipe.write("de") == 0
  expect pipe.write("def") == 1
  expect pipe.text(9) == "abcd"
}

test "a write that's larger than the pipe is split, whatever the atomic size" {
  var pipe = Stream.new(2, atomic_write: 4096)
  expect pipe.write("abc") == 2
}

test "readers wake oldest first, and only as many as there are bytes for" {
  var pipe = Stream.new(4, atomic_write: 4)
  for number in 0..3 { pipe.sleep_reading(call(number), 2) }
  expect pipe.wake_all() == []
  expect pipe.write("abc") == 3
  expect pipe.wake_all() == [(0, got("ab")), (1, got("c"))]
  pipe.close(:writing)
  expect pipe.wake_all() == [(2, :end)]
}

test "a sleeping write goes in as room is made, and isn't overtaken" {
  var pipe = Stream.new(3, atomic_write: 2)
  pipe.sleep_writing(call(0), "abcde", sent: pipe.write("abcde"))
  pipe.sleep_writing(call(1), "fg", sent: pipe.write("fg"))
  expect pipe.text(1) == "a" and pipe.wake_all() == []
  expect pipe.text(2) == "bc" and pipe.wake_all() == [(0, :wrote(5))]
  expect pipe.write("x") == 0
  expect pipe.text(1) == "d" and pipe.wake_all() == [(1, :wrote(2))]
  expect pipe.text(9) == "efg"
}

test "a sleeper holds its end open" {
  var pipe = Stream.new(1, atomic_write: 1)
  pipe.sleep_writing(call(0), "abc", sent: pipe.write("abc"))
  pipe.close(:writing)
  expect pipe.text(1) == "a" and pipe.has_writer() and pipe.wake_all() == []
  pipe.close(:reading)
  expect not pipe.is_unused()
  expect pipe.wake_all() == [(0, :broken_pipe(2))] and pipe.is_unused()
}
