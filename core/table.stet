// One process's descriptor table, which maps numbers to what they have open.
//
// It knows nothing about counts. Whatever leaves the table is handed back, for the caller to
// release.
import ./bitmap { Bitmap }
import ./bits { Bits }

// `used` has exactly the numbers whose slots hold something, and `close_on_exec` has some of those.
pub type Table<T: Plain> { slots: List<T?>, used: Bitmap, close_on_exec: Bits }

pub fn Table.new() -> Table<T> {
  Table { slots: [], used: Bitmap.new(), close_on_exec: Bits.new() }
}

// Returns what a number has open. Any number may be asked about, even a negative one.
pub fn Table.get(self, number: Int) -> T? { try @slots.get(number) }

// Returns the lowest free number that's at least `from`, and leaves it free.
pub fn Table.lowest_free(edit self, from: Size) -> Size { @used.lowest_free(from) }

// Opens a number, and returns what it had open before.
pub fn Table.put(edit self, number: Size, object: T, close_on_exec: Bool) -> T? {
  if number >= @slots.size { @slots.grow_to(number + 1, none) }
  @used.add(number)
  if close_on_exec { @close_on_exec.add(number) } else { @close_on_exec.remove(number) }
  replace(edit @slots[number], object)
}

// Frees a number, and returns what it had open.
pub fn Table.remove(edit self, number: Int) -> T? {
  object = try @get(number)
  @slots[number] = none
  @used.remove(number)
  @close_on_exec.remove(number)
  object
}

pub fn Table.is_close_on_exec(self, number: Size) -> Bool { @close_on_exec.has(number) }

pub fn Table.set_close_on_exec(edit self, number: Size, is_set: Bool) {
  require @get(number) is not none

  if is_set { @close_on_exec.add(number) } else { @close_on_exec.remove(number) }
}

// Frees the numbers that are marked close-on-exec, and returns what they had open, lowest first.
pub fn Table.remove_close_on_exec(edit self) -> List<T> {
  var removed = List<T>()
  marked = replace(edit @close_on_exec, Bits.new())
  marked.each(number => removed.push(@remove(number) else panic("only open numbers are marked")))
  removed
}

// Calls `visit` with each open number and its object, lowest first.
pub fn Table.each(self, visit: fn(Size, T)) {
  for number, slot in @slots {
    if slot is some(object) { visit(number, object) }
  }
}
