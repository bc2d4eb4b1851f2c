// The calls that are asleep at one end of a pipe, oldest first.
//
// Calls are numbered in the order they're made, so one is found by a binary search. Removing one
// from the middle leaves a gap, and the gaps are closed once they outnumber the calls.

type Place<T: Owned> { number: Int, sleeper: T? }

// The first place is never a gap.
pub type Queue<T: Owned> { pub readonly size: Size = 0, places: Deque<Place<T>> }

pub fn Queue.new() -> Queue<T> { Queue { places: Deque() } }

// `number` has to be higher than any before it.
pub fn Queue.push(edit self, number: Int, take sleeper: T) {
  @places.push_back(Place { number, sleeper })
  @size += 1
}

pub fn Queue.first(self) -> edit T {
  @places[0].sleeper else panic("the first place is never a gap")
}

pub fn Queue.pop_first(edit self) -> T { @remove_at(0) }

pub fn Queue.has(self, number: Int) -> Bool { @find(number) is not none }

pub fn Queue.remove(edit self, number: Int) -> T? { @remove_at(try @find(number)) }

fn Queue.find(self, number: Int) -> Size? {
  index = try find_number(number, @places.size, i => @places[i].number)
  if @places[index].sleeper is none { none } else { index }
}

fn Queue.remove_at(edit self, index: Size) -> T {
  sleeper = @places[index].sleeper.take() else panic("a call was removed twice")
  @size -= 1
  while @places.size > 0 and @places[0].sleeper is none { _ = @places.pop_front() }
  if @places.size > 2 * @size { @places.retain(place => place.sleeper is not none) }
  sleeper
}

// Returns the index of `number` among `count` call numbers, which rise with each index.
pub fn find_number(number: Int, count: Size, number_at: fn(Size) -> Int) -> Size? {
  if count == 0 or not number_at(0) <= number <= number_at(count - 1) { return none }

  // Each step adds at least 1, so a run without gaps at either end needs no search.
  var low = max(0, count - 1 - (number_at(count - 1) - number))
  var high = min(count - 1, number - number_at(0))

  // A long range is cut in eight at each step, so that its cache misses overlap.
  while high - low >= 16 {
    decreases high - low

    step = (high - low) / 8
    var below = 0
    for part in 1..8 { below += Int(number_at(low + part * step) < number) }
    low += below * step
    if below < 7 { high = low + step }
  }

  while low < high {
    decreases high - low

    middle = (low + high) / 2
    if number_at(middle) < number { low = middle + 1 } else { high = middle }
  }

  if number_at(low) == number { low } else { none }
}
