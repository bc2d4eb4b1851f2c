// One process's descriptor table, which maps numbers to what they have open.
//
// It knows nothing about counts. Whatever leaves the table is handed back, for the caller to
// release.
import ./bitmap { Bitmap }
import ./bits { Bits }

pub type Table<T: Plain> { slots: List<T?>, used: Bitmap, close_on_exec: Bits }
  claim every number: Size { @used.has(number) == (@get(number) is not none) }
  claim every number: Size {
    if @close_on_exec.has(number) { @used.has(number) }
  }

pub fn Table.new() -> Table<T> {
  claim every number: Int { result.get(number) is none }

  Table { slots: [], used: Bitmap.new(), close_on_exec: Bits.new() }
}

// Returns what a number has open. Any number may be asked about, even a negative one.
pub fn Table.get(self, number: Int) -> T? { try @slots.get(number) }

// Returns the lowest free number that's at least `from`, and leaves it free.
pub fn Table.lowest_free(edit self, from: Size) -> Size {
  claim @is_lowest_free(result, from)
  claim every number: Int { identical(@get(number), (old self).get(number)) }

  @used.lowest_free(from)
}

pub spec fn Table.is_lowest_free(self, number: Int, from: Int) -> Bool {
  from <= number
    and @get(number) is none
    and every lower in from..number { @get(lower) is not none }
}

// Opens a number, and returns what it had open before.
pub fn Table.put(edit self, number: Size, object: T, close_on_exec: Bool) -> T? {
  claim identical(result, (old self).get(number)) and identical(@get(number), some(object))
  claim @is_close_on_exec(number) == close_on_exec
  claim every other: Size { other == number or @is_same_at(other, old self) }

  if number >= @slots.size { @slots.grow_to(number + 1, none) }
  @used.add(number)
  if close_on_exec { @close_on_exec.add(number) } else { @close_on_exec.remove(number) }
  replace(edit @slots[number], object)
}

// Frees a number, and returns what it had open.
pub fn Table.remove(edit self, number: Int) -> T? {
  claim identical(result, (old self).get(number)) and @get(number) is none
  claim every other: Size { other == number or @is_same_at(other, old self) }

  object = try @get(number)
  @slots[number] = none
  @used.remove(number)
  @close_on_exec.remove(number)
  object
}

pub fn Table.is_close_on_exec(self, number: Size) -> Bool { @close_on_exec.has(number) }

pub fn Table.set_close_on_exec(edit self, number: Size, is_set: Bool) {
  require @get(number) is not none

  if is_set { @close_on_exec.add(number) } else { @close_on_exec.remove(number) }
}

// Frees the numbers that are marked close-on-exec, and returns what they had open, lowest first.
pub fn Table.remove_close_on_exec(edit self) -> List<T> {
  var removed = List<T>()
  marked = replace(edit @close_on_exec, Bits.new())
  marked.each(number => removed.push(@remove(number) else panic("only open numbers are marked")))
  removed
}

// Calls `visit` with each open number and its object, lowest first.
pub fn Table.each(self, visit: fn(Size, T)) {
  for number, slot in @slots {
    if slot is some(object) { visit(number, object) }
  }
}

spec fn Table.is_same_at(self, number: Size, other: Table<T>) -> Bool {
  identical(@get(number), other.get(number))
    and @is_close_on_exec(number) == other.is_close_on_exec(number)
}
