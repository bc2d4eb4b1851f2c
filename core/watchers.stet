// Finds the sleeping polls that watch something, and adds or removes one in constant time.
//
// Most things have one watcher, which needs no allocation of its own.

type Group = one(Int) | many(Box<Crowd>)

// `peak` is the most that the set has held since it last gave back its room.
type Crowd { numbers: Set<Int>, peak: Size = 0 }

// A poll is known by its call's number.
pub type Watchers<K: Key + Plain> { groups: Map<K, Group> }

spec fn Group.has(self, number: Int) -> Bool {
  match self {
    :one(only) => only == number
    :many(crowd) => crowd.numbers.has(number)
  }
}

pub spec fn Watchers.has(self, key: K, number: Int) -> Bool {
  @groups.get(key) is some(group) and group.has(number)
}

// Whether one poll now watches a key or doesn't, and nothing else has changed.
pub spec fn Watchers.only_set(self, before: Watchers<K>, key: K, number: Int, is_in: Bool) -> Bool {
  every other: K {
    every poll: Int {
      @has(other, poll)
        == if other == key and poll == number { is_in } else { before.has(other, poll) }
    }
  }
}

pub fn Watchers.new() -> Watchers<K> {
  claim every key: K {
    every number: Int { not result.has(key, number) }
  }

  Watchers { groups: Map() }
}

pub fn Watchers.is_empty(self) -> Bool { @groups.is_empty() }

// Adding a poll again changes nothing.
pub fn Watchers.add(edit self, key: K, number: Int) {
  claim @only_set(old self, key, number, true)

  edit group = @groups.get_or_insert(key, :one(number))
  match edit group {
    :one(only) => if only != number {
      group = :many(Box.of(Crowd { numbers: Set.of([only, number]) }))
    }
    :many(crowd) => crowd.numbers.add(number)
  }
}

// Removes a poll if it's there, and returns whether the key still has any watcher.
pub fn Watchers.remove(edit self, key: K, number: Int) -> ignorable Bool {
  claim @only_set(old self, key, number, false)
  claim result or every other: Int { not @has(key, other) }

  edit group = @groups.get(key) else return false
  has_others = match edit group {
    :one(only) => only != number
    :many(crowd) => {
      crowd.remove(number)
      not crowd.numbers.is_empty()
    }
  }

  if not has_others { @groups.swap_remove(key) }
  has_others
}

fn Crowd.remove(edit self, number: Int) {
  @peak = max(@peak, @numbers.size)
  @numbers.swap_remove(number)

  // Otherwise one poll that stays asleep would keep the room of all those that have ended.
  if @numbers.size < @peak / 4 {
    @numbers.shrink_to_fit()
    @peak = @numbers.size
  }
}

// Adds a key's watchers to `found`, in no particular order.
pub fn Watchers.collect(self, key: K, edit found: List<Int>) {
  claim every number: Int {
    found.has(number) == ((old found).has(number) or @has(key, number))
  }

  match @groups.get(key) else return {
    :one(only) => found.push(only)
    :many(crowd) => found.append(crowd.numbers.keys())
  }
}
