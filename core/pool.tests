test "a steady turnover of objects needs no more slots" {
  var pool = Pool<Int>.new()
  kept = pool.add(-1)
  for n in 0..100 {
    id = pool.add(n)
    expect pool.at(id) == n and pool.count() == 2
    pool.remove(id)
  }

  expect pool.at(kept) == -1 and pool.count() == 1 and pool.slots.size == 2
}
