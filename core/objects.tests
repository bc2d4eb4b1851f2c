test "an object gives back its kind and its id" {
  kind = each(Kind.all)
  id = Id<u8>(each(0, 1, (1 << 30) - 1))
  expect kind_of(object_of(kind, id)) == kind and id_of<u8>(object_of(kind, id)) == id
}

type Level = Int where 1 <= it <= 700

test "only the last release says so, however far the count has risen and fallen" (
  levels: List<Level>,
) {
  var counts = Counts.new(), count = 1
  counts.retain(Object(5))
  counts.retain(Object(6))
  for level in levels + [127, 128, 127, 129, 64, 65, 300, 1] {
    for _ in count..level { counts.retain(Object(5)) }
    for _ in level..count { expect not counts.release(Object(5)) }
    count = level
  }

  expect counts.release(Object(5)) and counts.release(Object(6)) and counts.spilled.is_empty()
}
