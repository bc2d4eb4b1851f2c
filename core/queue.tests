type Small = Int where 0 <= it <= 7
type Step = push(Small) | push_many | pop | remove(Small)

test "it agrees with a plain list, and gaps don't pile up" (steps: List<Step>) {
  var queue = Queue<Int>.new(), plain = List<Int>(), newest = 0
  for step in steps {
    match step {
      :push(_) | :push_many => for _ in 0..if step is :push_many { 5 } else { 1 } {
        newest += if step is :push(skipped) { 1 + skipped } else { 1 }
        queue.push(newest, -newest)
        plain.push(newest)
      }
      :pop => if plain.size > 0 { expect queue.pop_first() == -plain.remove(0) }
      :remove(age) => expect queue.find(newest - age).map(place => queue.remove_at(place))
        == plain.find(newest - age).map(i => -plain.remove(i))
    }

    expect queue.size == plain.size and queue.places.size <= 2 * plain.size
    for number in newest - 20..newest + 2 { expect queue.has(number) == plain.has(number) }
    expect not queue.has(Int.min_value()) and not queue.has(Int.max_value())
  }
}

test "every number in a long, uneven list is found, and none between them" (gaps: List<Small>) {
  var numbers: List<Int> = [0]
  for gap in gaps.first_items(20).repeat(10) { numbers.push(numbers[numbers.size - 1] + 1 + gap) }
  for number in -1..numbers[numbers.size - 1] + 2 {
    expect find_number(number, numbers.size, i => numbers[i]) == numbers.find(number)
  }
}
