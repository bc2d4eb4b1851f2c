test "a number that was never opened has nothing" {
  var table = Table<u8>.new()
  number = each(-1, 0, 64, Int.max_value(), Int.min_value())
  expect table.get(number) is none and table.remove(number) is none
}

test "a reused number doesn't keep its close-on-exec mark" {
  var table = Table<u8>.new()
  _ = table.put(0, 10, close_on_exec: true)
  _ = table.put(1, 11, close_on_exec: true)
  expect table.remove(0) == 10 and not table.is_close_on_exec(0)
  expect table.put(1, 12, close_on_exec: false) == 11
  expect table.remove_close_on_exec() == []
}

test "exec frees the marked numbers, in every word" {
  var table = Table<Int>.new()
  for number in 0..200 {
    _ = table.put(number, number, close_on_exec: number % 63 == 1)
  }

  table.set_close_on_exec(1, false)
  table.set_close_on_exec(63, true)
  expect table.remove_close_on_exec() == [63, 64, 127, 190]
  expect table.lowest_free(0) == 63 and table.lowest_free(65) == 127

  var count = 0
  table.each((number, object) => { count += Int(number == object) })
  expect count == 196
}
