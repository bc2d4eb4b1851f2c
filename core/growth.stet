// Growth for the large lists that are read at random.
//
// The runtime puts a large list in huge pages when it's allocated whole, but one that grows by
// `push` keeps the small pages that it started with, and each random read of those walks the page
// tables. Moving a list only pays once its new block can hold a huge page, which is 2 MB. So each
// caller gives the number of its items that take one or two MB. No answer depends on it.

// Adds an item. Once a list has `large` items, it moves to a new allocation each time it doubles.
pub inline fn push_large<T: Owned>(edit list: List<T>, take item: T, large: Size) {
  claim identical(list, old list + [item])

  if list.size >= large and list.size.is_power_of_two() { move_to_new_block(edit list) }
  list.push(item)
}

// The end of a block stays in small pages, so this reserves more than the list will use.
fn move_to_new_block<T: Owned>(edit list: List<T>) {
  claim identical(list, old list)

  items = list.take()
  list.reserve_exact(3 * items.size)
  for item in take items { list.push(item) }
}
