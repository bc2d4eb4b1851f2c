type Thing = Int where 0 <= it < 3
type Number = Int where 0 <= it < 12

test "a key has just the watchers that were added and not removed" (
  steps: List<(Bool, Thing, Number)>,
) {
  var watchers = Watchers<Int>.new(), pairs = Set<(Int, Int)>()
  for (is_added, key, number) in steps {
    if is_added {
      pairs.add((key, number))
      watchers.add(key, number)
    } else {
      pairs.swap_remove((key, number))
      expect watchers.remove(key, number) == pairs.any(pair => pair.0 == key)
    }

    var found = List<Int>()
    watchers.collect(key, edit found)
    expect found.sorted() == pairs.filter(pair => pair.0 == key).map(pair => pair.1).sorted()
  }

  for (key, number) in pairs { watchers.remove(key, number) }
  expect watchers.is_empty()
}

test "a crowd gives back its room as it thins out" {
  var watchers = Watchers<Int>.new()
  for number in 0..1000 { watchers.add(0, number) }
  for number in 2..1000 { expect watchers.remove(0, number) }
  expect watchers.groups[0] is :many(crowd) and crowd.numbers == Set.of([0, 1]) and crowd.peak < 12
}
