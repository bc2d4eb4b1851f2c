fn object(number: Int) -> Object { Object(u32(number) + 1) }

// Opens the numbers below `count`, each with an object of its own.
fn filled(count: Size, is_marked: fn(Int) -> Bool) -> (Table, Pages, Counts) {
  var table = Table.new(), pages = Pages.new(), counts = Counts.new()
  for number in 0..count {
    counts.retain(object(number))
    table.put(edit pages, edit counts, number, object(number), is_marked(number))
  }

  (table, pages, counts)
}

// Returns how many objects lost their last reference.
fn release_all(edit counts: Counts, dropped: [Object]) -> Int {
  var closed = 0
  for released in dropped { closed += Int(counts.release(released)) }
  closed
}

test "a number that was never opened has nothing" {
  var (table, pages, counts) = filled(0, _ => false)
  number = each(-1, 0, 64, Int.max_value(), Int.min_value())
  expect table.get(pages, number) == nothing
  expect table.remove(edit pages, edit counts, number) == nothing
}

test "a reused number doesn't keep its close-on-exec mark" {
  number = each(0, 70)
  var (table, pages, counts) = filled(80, other => other == number)
  expect table.remove(edit pages, edit counts, number) == object(number)
  expect not table.is_close_on_exec(pages, number)
  if each(true, false) {
    table.put(edit pages, edit counts, number, object(number), close_on_exec: false)
  }

  var dropped = List<Object>()
  table.exec(edit pages, edit dropped)
  expect dropped == []
}

test "exec frees the marked numbers, in every word" {
  var (table, pages, counts) = filled(200, number => number % 63 == 1)
  table.set_close_on_exec(edit pages, edit counts, 1, false)
  table.set_close_on_exec(edit pages, edit counts, 63, true)
  var released = List<Object>(), kept = 0
  table.exec(edit pages, edit released)
  expect released == [63, 64, 127, 190].map(object)
  expect table.lowest_free(pages, 0) == 63 and table.lowest_free(pages, 65) == 127
  table.each(pages, number => { kept += Int(table.get(pages, number) == object(number)) })
  expect kept == 196
}

test "the search ends just past the used numbers, at the edges of both levels" {
  count = each(0, 1, 63, 64, 65, 575, 576, 577, 32_831, 32_832, 32_833)
  var (table, pages, _) = filled(count, _ => false)
  expect table.lowest_free(pages, 0) == count
  expect table.lowest_free(pages, count + 70) == count + 70
}

test "one hole among a million numbers is found" {
  var (table, pages, counts) = filled(1 << 20, _ => false)
  for hole in [0, 63, 64, 575, 576, 32_831, 32_832, 500_000, (1 << 20) - 1] {
    removed = table.remove(edit pages, edit counts, hole)
    expect table.lowest_free(pages, 0) == hole and table.lowest_free(pages, hole + 1) == 1 << 20
    table.put(edit pages, edit counts, hole, removed, close_on_exec: false)
    expect table.lowest_free(pages, 0) == 1 << 20
  }
}

test "a fork and an exec copy no page, a change copies one, and the last table frees them" {
  var (parent, pages, counts) = filled(low_count + 3 * 512, number => number % 2 == 0)
  var child = Table.new(), dropped = List<Object>(), closed = 0
  parent.fork(edit pages, edit counts, edit child)
  child.exec(edit pages, edit dropped)
  closed += release_all(edit counts, dropped.take())
  expect pages.count() == 3 and closed == 0
  child.set_close_on_exec(edit pages, edit counts, 1001, true)
  expect pages.count() == 4 and not parent.is_close_on_exec(pages, 1001)
  parent.clear(edit pages, edit dropped)
  closed += release_all(edit counts, dropped.take())
  expect pages.count() == 3 and closed == 800
  child.clear(edit pages, edit dropped)
  closed += release_all(edit counts, dropped.take())
  expect pages.count() == 0 and closed == 1600
}

test "a helper that has run exec doesn't keep the pages of the descriptors that it closed" {
  var (server, pages, counts) = filled(low_count + 3 * 512, number => number > 2)
  var helper = Table.new(), dropped = List<Object>()
  server.fork(edit pages, edit counts, edit helper)
  helper.exec(edit pages, edit dropped)

  // The server goes on to change each of its pages.
  for number in [100, 700, 1300] { _ = server.remove(edit pages, edit counts, number) }
  expect pages.count() == 3
}
