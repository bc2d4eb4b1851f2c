table Length      | count: Size {
  none_at_all     | 0
  one             | 1
  line            | 80
  nearly_small    | small_chunk - 1
  over_small      | small_chunk + 1
  whole_chunk     | max_chunk
  over_two_chunks | 2 * max_chunk + 1
}

type Step = push(Length) | pop(Length) | drop(Length)
type Steps = List<Step> where it.size <= 12

const pattern = List.filled_by(251, i => u8(i)).repeat(300)

test "it agrees with a plain list" (steps: Steps) {
  var chunks = Chunks.new(), plain = List<u8>()
  for round, step in steps + [Step.pop(:over_two_chunks)] {
    match step {
      :push(length) => {
        chunks.push(pattern[round..round + length.count])
        plain.extend(pattern[round..round + length.count])
      }
      :pop(length) => {
        var out = List.filled(min(length.count, plain.size), u8(0xff))
        chunks.pop(edit out)
        expect out == plain[..out.size]
        plain.remove_range(0, out.size)
      }
      :drop(length) => {
        plain.truncate(max(0, plain.size - length.count))
        chunks.truncate(plain.size)
      }
    }

    expect chunks.size == plain.size
  }
}

test "a queue that's never quite drained doesn't grow" {
  var chunks = Chunks.new(), out = [u8(0); 500]
  chunks.push("x")
  for _ in 0..40 {
    chunks.push(out)
    chunks.pop(edit out)
    expect chunks.front.size <= small_chunk and chunks.rest.is_empty()
  }
}
