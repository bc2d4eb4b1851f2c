test "bytes keep their order when the storage grows while they wrap around" {
  var ring = Ring.new(7), out = [u8(0); 7]
  ring.push("abcd")
  ring.pop(edit out[..3])
  ring.push("ef")
  expect ring.storage.size == 4
  ring.push("ghij")
  expect ring.storage.size == 7 and ring.room() == 0
  ring.pop(edit out)
  expect out.utf8_lossy() == "defghij"
}

type Count = Int where 0 <= it <= 9
type Step = push(Count) | pop(Count)

test "it agrees with a plain list" (capacity: Count, steps: List<Step>) {
  var ring = Ring.new(capacity), plain = List<u8>(), sent = 0
  for step in steps {
    match step {
      :push(count) => {
        bytes = List.filled_by(min(count, capacity - plain.size), i => u8.wrap(sent + i))
        ring.push(bytes)
        plain.extend(bytes)
        sent += bytes.size
      }
      :pop(count) => {
        var out = List.filled(min(count, plain.size), u8(0xee))
        ring.pop(edit out)
        expect out == plain[..out.size]
        plain.remove_range(0, out.size)
      }
    }

    expect ring.size == plain.size
  }
}
