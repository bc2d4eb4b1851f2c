// One process's descriptor table, which maps numbers to what they have open.
//
// Most processes only use a few low numbers, so the first 64 are in the table itself, and a fork
// copies them without allocating. The rest are in pages. The table counts the references that it
// copies, and its caller counts those that it puts in or gets back.
import ./bits { all_ones, each_bit, set_bit }
import ./objects { Counts, Object, nothing }
import ./paged_table { PagedTable }
import ./pages { PageId, Pages, View }

const low_count = 64

// A low number's slot and mark only mean something while its bit of `open` is set.
pub type Table {
  open: u64 = 0,
  marked: u64 = 0,
  high: PagedTable = PagedTable.new(),  // Its numbers count from low_count.
  low: [Object; low_count] = [nothing; low_count],
}
  claim every number in 0..low_count {
    if (@open >> number) & 1 == 1 { @low[number] != nothing }
  }

pub fn Table.new() -> Table { Table {} }

// Returns what a number has open, or `nothing`. Any number may be asked about, even a negative one.
pub inline fn Table.get(self, pages: Pages, number: Int) -> Object {
  if number >= low_count { return @high.get(pages, number - low_count) }
  if number >= 0 and (@open >> number) & 1 == 1 { @low[number] } else { nothing }
}

// Returns the lowest free number that's at least `from`, and leaves it free.
pub inline fn Table.lowest_free(edit self, pages: Pages, from: Size) -> Size {
  if from < low_count {
    free = ~@open & (all_ones <<% from)
    if free != 0 { return free.trailing_zeros() }
  }

  low_count + @high.lowest_free(pages, max(0, from - low_count))
}

pub spec fn Table.agrees_with(self, pages: Pages) -> Bool { @high.agrees_with(pages) }

pub spec fn Table.is_blank(self) -> Bool { @open == 0 and @high.is_blank() }

pub spec fn Table.links_to(self, page: PageId, view: View) -> Int { @high.links_to(page, view) }

// Opens a free number.
pub inline fn Table.put(
  edit self,
  edit pages: Pages,
  edit counts: Counts,
  number: Size,
  object: Object,
  close_on_exec: Bool,
) {
  require object != nothing

  if number >= low_count {
    return @high.put(edit pages, edit counts, number - low_count, object, close_on_exec)
  }

  @low[number] = object
  set_bit(edit @open, number, true)
  set_bit(edit @marked, number, close_on_exec)
}

// Frees a number, and returns what it had open, or `nothing`.
pub inline fn Table.remove(
  edit self,
  edit pages: Pages,
  edit counts: Counts,
  number: Int,
) -> Object {
  object = @get(pages, number)
  if object == nothing { return nothing }
  if number < low_count {
    set_bit(edit @open, number, false)
  } else {
    @high.remove(edit pages, edit counts, number - low_count)
  }

  object
}

pub fn Table.is_close_on_exec(self, pages: Pages, number: Size) -> Bool {
  if @get(pages, number) == nothing { return false }
  if number < low_count {
    (@marked >> number) & 1 == 1
  } else {
    @high.is_marked(pages, number - low_count)
  }
}

pub fn Table.set_close_on_exec(
  edit self,
  edit pages: Pages,
  edit counts: Counts,
  number: Size,
  is_set: Bool,
) {
  require @get(pages, number) != nothing

  if number < low_count {
    set_bit(edit @marked, number, is_set)
  } else {
    @high.mark(edit pages, edit counts, number - low_count, is_set)
  }
}

// Gives an empty table the same descriptors as this one.
pub fn Table.fork(edit self, edit pages: Pages, edit counts: Counts, edit child: Table) {
  (child.open, child.marked) = (@open, @marked)
  each_bit(@open, number => {
    child.low[number] = @low[number]
    counts.retain(@low[number])
  })

  if not @high.is_unused() { child.high = @high.fork(edit pages) }
}

// Frees the numbers that are marked close-on-exec, and moves their references to `dropped`,
// lowest first.
pub fn Table.exec(edit self, edit pages: Pages, edit dropped: List<Object>) {
  each_bit(@open & @marked, number => dropped.push(@low[number]))
  @open &= ~@marked
  if not @high.is_unused() { @high.exec(edit pages, edit dropped) }
}

// Frees every number, and moves their references to `dropped`, lowest first.
pub fn Table.clear(edit self, edit pages: Pages, edit dropped: List<Object>) {
  each_bit(@open, number => dropped.push(@low[number]))
  @open = 0
  if not @high.is_unused() { @high.clear(edit pages, edit dropped) }
}

// Calls `visit` with each open number, lowest first.
pub fn Table.each(self, pages: Pages, visit: fn(Size)) {
  each_bit(@open, number => visit(number))
  @high.each(pages, number => visit(low_count + number))
}
