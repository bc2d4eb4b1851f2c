// The calls that are asleep at one end of a pipe, oldest first.
//
// Calls are numbered in the order they're made, so one is found by a binary search. Removing one
// from the middle leaves a gap, and the gaps are closed once they outnumber the calls.

type Place<T: Owned> { number: Int, sleeper: T? }

// The first place is never a gap.
pub type Queue<T: Owned> { pub readonly size: Size = 0, places: Deque<Place<T>> }
  claim @places.size == 0 or @places[0].sleeper is not none
  claim @size == first_and_rest(@places.items()).size

spec fn Place.sleepers(self) -> List<T> {
  if @sleeper is some(sleeper) { [sleeper] } else { [] }
}

spec fn sleepers_in<T: Owned>(places: [Place<T>]) -> List<T> {
  places.flat_map(place => place.sleepers())
}

// This keeps the first place apart, since `Queue.first` lends it.
spec fn first_and_rest<T: Owned>(places: [Place<T>]) -> List<T> {
  if places.size == 0 { [] } else { places[0].sleepers() + sleepers_in(places[1..]) }
}

proof fn split_at<T: Owned>(places: [Place<T>], index: Int) {
  claim identical(first_and_rest(places), sleepers_in(places))
  claim if 0 <= index < places.size {
    identical(
      sleepers_in(places),
      sleepers_in(places[..index]) + places[index].sleepers() + sleepers_in(places[index + 1..]),
    )
  }
}

// The sleepers, oldest first.
pub spec fn Queue.items(self) -> List<T> {
  claim result.size == @size

  first_and_rest(@places.items())
}

// How many sleepers are ahead of a place.
pub spec fn Queue.rank(self, index: Size) -> Int {
  sleepers_in(@places.items()[..min(index, @places.size)]).size
}

pub spec fn Queue.number_at(self, index: Size) -> Int? { @places.items().get(index)?.number }

// Whether each sleeper is filed under its own number.
pub spec fn Queue.is_numbered_by(self, number_of: fn(T) -> Int) -> Bool {
  every place in @places.items() {
    if place.sleeper is some(sleeper) { number_of(sleeper) == place.number }
  }
}

// Whether each place that isn't a gap was there before.
spec fn are_among<T: Owned>(places: [Place<T>], before: [Place<T>]) -> Bool {
  every place in places {
    place.sleeper is none or any earlier in before { identical(earlier, place) }
  }
}

pub fn Queue.new() -> Queue<T> {
  claim result.size == 0

  Queue { places: Deque() }
}

// `number` has to be higher than any before it.
pub fn Queue.push(edit self, number: Int, take sleeper: T) {
  claim identical(@items(), (old self).items() + [sleeper])

  @places.push_back(Place { number, sleeper })
  @size += 1
  proof { split_at(@places.items(), 0) }
}

pub fn Queue.first(self) -> edit T {
  @places[0].sleeper else panic("the first place is never a gap")
}

pub fn Queue.pop_first(edit self) -> T {
  claim identical([result] + @items(), (old self).items())

  @remove_at(0)
}

pub fn Queue.any(self, matches: pure fn(T) -> Bool) -> Bool {
  claim result == any sleeper in @items() { matches(sleeper) }

  @places.any(place => place.sleeper is some(sleeper) and matches(sleeper))
}

pub fn Queue.has(self, number: Int) -> Bool { @find(number) is not none }

// Returns the place of the call that has this number. The oldest one's is 0.
pub fn Queue.find(self, number: Int) -> Size? {
  index = try find_number(number, @places.size, i => @places[i].number)
  if @places[index].sleeper is none { none } else { index }
}

pub fn Queue.remove_at(edit self, index: Size) -> T {
  spec rank = (old self).rank(index)
  claim 0 <= rank < old @size and (rank == 0) == (index == 0)
  claim identical(result, (old self).items()[rank])
  claim identical(@items(), (old self).items().without(rank))
  claim are_among(@places.items(), (old @places).items())

  sleeper = @places[index].sleeper.take() else panic("a call was removed twice")
  @size -= 1
  spec was = (old @places).items()
  proof {
    split_at(was, index)
    split_at(was[..index], 0)
    split_at(@places.items(), index)
  }

  prove identical(@places.items()[..index], was[..index])
  prove identical(@places.items()[index + 1..], was[index + 1..])
  prove identical(sleeper, (old self).items()[rank])
  while @places.size > 0 and @places[0].sleeper is none {
    invariant identical(sleepers_in(@places.items()), (old self).items().without(rank))
    invariant are_among(@places.items(), was)

    _ = @places.pop_front()
  }

  proof filter_flat_map(
    @places.items(),
    place => place.sleeper is not none,
    place => place.sleepers(),
  )
  if @places.size > 2 * @size { @places.retain(place => place.sleeper is not none) }
  proof split_at(@places.items(), 0)
  sleeper
}

// Returns the index of `number` among `count` call numbers, which rise with each index.
pub fn find_number(number: Int, count: Size, number_at: fn(Size) -> Int) -> Size? {
  if count == 0 or not number_at(0) <= number <= number_at(count - 1) { return none }

  // Each step adds at least 1, so a run without gaps at either end needs no search.
  var low = max(0, count - 1 - (number_at(count - 1) - number))
  var high = min(count - 1, number - number_at(0))

  // A long range is cut in eight at each step, so that its cache misses overlap.
  while high - low >= 16 {
    decreases high - low

    step = (high - low) / 8
    var below = 0
    for part in 1..8 { below += Int(number_at(low + part * step) < number) }
    low += below * step
    if below < 7 { high = low + step }
  }

  while low < high {
    decreases high - low

    middle = (low + high) / 2
    if number_at(middle) < number { low = middle + 1 } else { high = middle }
  }

  if number_at(low) == number { low } else { none }
}
