// One process's descriptor table, which maps numbers to what they have open.
//
// Most processes only use a few low numbers, so the first 64 are in the table itself, and a fork
// copies them without allocating. The rest are in pages. The table counts the references that it
// copies, and its caller counts those that it puts in or gets back.
part proofs/table

import ./bits { all_ones, each_bit, first_clear_bit, set_bit, take_lowest_bit }
import ./objects { Counts, Descriptor, Object, after_exec, nothing, object_in }
import ./paged_table { PagedTable }
import ./pages { Offset, PageId, Pages, View }

const low_count = 64

type LowSlots = [Object; low_count]

// A low number's slot and mark only mean something while its bit of `open` is set.
pub type Table {
  open: u64 = 0,
  marked: u64 = 0,
  pub readonly high: PagedTable = PagedTable.new(),  // Its numbers count from low_count.
  low: LowSlots = [nothing; low_count],
}
  claim every number in 0..low_count {
    if has_bit(@open, number) { @low[number] != nothing }
  }

// What a number has open, if anything.
pub spec fn Table.entry(self, pages: Pages, number: Int) -> Descriptor? {
  if number >= low_count { return @high.entry(pages, number - low_count) }
  if not has_bit(@open, number) { return none }
  Descriptor { object: @low[number], close_on_exec: has_bit(@marked, number) }
}

spec fn references_in(low: LowSlots, open: u64, object: Object) -> Int {
  opaque

  claim result >= 0
  claim (result == 0)
    == every number in 0..low_count { not has_bit(open, number) or low[number] != object }

  range_list(0, low_count).count(number => has_bit(open, number) and low[number] == object)
}

// How many of the low numbers lead to an object. The pages count the others.
pub spec fn Table.references(self, object: Object) -> Int { references_in(@low, @open, object) }

pub spec fn Table.is_blank(self) -> Bool { @open == 0 and @high.is_blank() }

// Whether the table is sound after a change, and has left the other tables as they were.
pub spec fn Table.follows(self, pages: Pages, before: Table, was: Pages) -> Bool {
  @high.agrees_with(pages) and @high.spares_others(pages, before.high, was)
}

// Whether one number now has this entry, and every other has what it had, here and in other tables.
pub spec fn Table.only_set(
  self,
  pages: Pages,
  before: Table,
  was: Pages,
  number: Int,
  entry: Descriptor?,
) -> Bool {
  @follows(pages, before, was) and every other: Int {
    @entry(pages, other) == if other == number { entry } else { before.entry(was, other) }
  }
}

// How many references to an object this table and the pages have, beyond what's been counted.
pub spec fn Table.uncounted(self, pages: Pages, counts: Counts, object: Object) -> Int {
  @references(object) + pages.references(object) - counts.of(object)
}

// Whether `dropped` has gained just the references that the table and the pages have lost.
pub spec fn Table.has_dropped(
  self,
  pages: Pages,
  dropped: [Object],
  before: Table,
  was: Pages,
  earlier: [Object],
) -> Bool {
  every object: Object {
    lost = before.references(object)
      + was.references(object)
      - @references(object)
      - pages.references(object)
    dropped.count_of(object) - earlier.count_of(object) == if object == nothing { 0 } else { lost }
  }
}

pub fn Table.new() -> Table {
  claim result.is_blank()

  Table {}
}

// Returns what a number has open, or `nothing`. Any number may be asked about, even a negative one.
pub inline fn Table.get(self, pages: Pages, number: Int) -> Object {
  claim result == object_in(@entry(pages, number))
  claim (result == nothing) == (@entry(pages, number) is none)

  if number >= low_count { return @high.get(pages, number - low_count) }
  if number >= 0 and (@open >> number) & 1 == 1 { @low[number] } else { nothing }
}

// Whether two tables only differ in where their next search starts.
pub spec fn Table.is_like(self, other: Table) -> Bool {
  @open == other.open
    and @marked == other.marked
    and identical(@low, other.low)
    and @high.is_like(other.high)
}

// Returns the lowest free number that's at least `from`, and leaves it free.
pub inline fn Table.lowest_free(edit self, pages: Pages, from: Size) -> Size {
  proved require @high.agrees_with(pages)
  claim @high.agrees_with(pages) and @is_like(old self)
  claim from <= result and @entry(pages, result) is none
  claim every lower in from..result { @entry(pages, lower) is not none }

  if from < low_count and first_clear_bit(@open, from) is some(number) { return number }
  low_count + @high.lowest_free(pages, max(0, from - low_count))
}

// Opens a free number.
pub inline fn Table.put(
  edit self,
  edit pages: Pages,
  edit counts: Counts,
  number: Size,
  object: Object,
  close_on_exec: Bool,
) {
  require object != nothing
  proved require @high.agrees_with(pages) and @entry(pages, number) is none
  claim @only_set(pages, old self, old pages, number, Descriptor { object, close_on_exec })
  claim (old pages).only_counted_copies(counts, old counts)
  claim every other: Object {
    other == nothing
      or @uncounted(pages, counts, other)
        == (old self).uncounted(old pages, old counts, other) + Int(other == object)
  }

  if number >= low_count {
    return @high.put(edit pages, edit counts, number - low_count, object, close_on_exec)
  }

  @low[number] = object
  set_bit(edit @open, number, true)
  set_bit(edit @marked, number, close_on_exec)
  proof one_number_changed(@low, @open, old @low, old @open, number)
}

// Frees a number, and returns what it had open, or `nothing`.
pub inline fn Table.remove(
  edit self,
  edit pages: Pages,
  edit counts: Counts,
  number: Int,
) -> Object {
  proved require @high.agrees_with(pages)
  claim result == object_in((old self).entry(old pages, number))
  claim (result == nothing) == ((old self).entry(old pages, number) is none)
  claim if result == nothing {
    identical(self, old self) and identical(pages, old pages) and identical(counts, old counts)
  }

  claim @only_set(pages, old self, old pages, number, none)
  claim (old pages).only_counted_copies(counts, old counts)
  claim every other: Object {
    other == nothing
      or @uncounted(pages, counts, other)
        == (old self).uncounted(old pages, old counts, other) - Int(other == result)
  }

  object = @get(pages, number)
  if object == nothing { return nothing }
  if number < low_count {
    set_bit(edit @open, number, false)
    proof one_number_changed(@low, @open, old @low, old @open, number)
  } else {
    @high.remove(edit pages, edit counts, number - low_count)
  }

  object
}

pub fn Table.is_close_on_exec(self, pages: Pages, number: Size) -> Bool {
  claim result == (@entry(pages, number)?.close_on_exec else false)

  if @get(pages, number) == nothing { return false }
  if number < low_count {
    (@marked >> number) & 1 == 1
  } else {
    @high.is_marked(pages, number - low_count)
  }
}

pub fn Table.set_close_on_exec(
  edit self,
  edit pages: Pages,
  edit counts: Counts,
  number: Size,
  is_set: Bool,
) {
  spec object = object_in((old self).entry(old pages, number))
  require @get(pages, number) != nothing
  proved require @high.agrees_with(pages)
  claim @only_set(pages, old self, old pages, number, Descriptor { object, close_on_exec: is_set })
  claim (old pages).only_counted_copies(counts, old counts)
  claim every other: Object {
    other == nothing
      or @uncounted(pages, counts, other) == (old self).uncounted(old pages, old counts, other)
  }

  if number < low_count {
    set_bit(edit @marked, number, is_set)
  } else {
    @high.mark(edit pages, edit counts, number - low_count, is_set)
  }
}

// Gives a blank table the same descriptors as this one.
pub fn Table.fork(edit self, edit pages: Pages, edit counts: Counts, edit child: Table) {
  proved require @high.agrees_with(pages) and child.is_blank()
  claim @high.agrees_with(pages) and child.high.agrees_with(pages)
  claim every number: Int {
    entry = (old self).entry(old pages, number)
    @entry(pages, number) == entry and child.entry(pages, number) == entry
  }

  claim every page: PageId {
    every view: View {
      links = (old self).high.links_to(page, view)
      @high.links_to(page, view) == links
        and child.high.links_to(page, view) == links
        and pages.holder_count(page, view) == (old pages).holder_count(page, view) + links
        and pages.entries(page, view) == (old pages).entries(page, view)
    }
  }

  claim every object: Object {
    copies = (old self).references(object)
    @references(object) == copies
      and child.references(object) == copies
      and pages.references(object) == (old pages).references(object)
      and counts.of(object) == (old counts).of(object) + copies
  }

  proof child.blank_is_empty(pages)
  copy_low(@low, @open, edit child.low, edit counts)
  (child.open, child.marked) = (@open, @marked)
  if not @high.is_unused() { child.high = @high.fork(edit pages) }
}

inline fn copy_low(low: LowSlots, open: u64, edit to: LowSlots, edit counts: Counts) {
  claim every number in 0..low_count {
    if has_bit(open, number) { to[number] == low[number] }
  }

  claim every object: Object {
    counts.of(object) == (old counts).of(object) + references_in(low, open, object)
  }

  claim every object: Object {
    references_in(to, open, object) == references_in(low, open, object)
  } by {
    unfold references_in(to, open, object)
    unfold references_in(low, open, object)
  }

  var left = open
  while left != 0 {
    decreases left
    invariant every number in 0..low_count {
      if has_bit(open, number) and not has_bit(left, number) { to[number] == low[number] }
    }

    invariant every object: Object {
      counts.of(object) + references_in(low, left, object)
        == (old counts).of(object) + references_in(low, open, object)
    }

    spec before = left
    number = take_lowest_bit(edit left)
    proof one_number_changed(low, left, low, before, number)
    to[number] = low[number]
    counts.retain(low[number])
  }
}

// Frees the numbers that are marked close-on-exec, and moves their references to `dropped`,
// lowest first.
pub fn Table.exec(edit self, edit pages: Pages, edit dropped: List<Object>) {
  proved require @high.agrees_with(pages)
  claim @follows(pages, old self, old pages)
  claim @has_dropped(pages, dropped, old self, old pages, old dropped)
  claim every number: Int {
    @entry(pages, number) == after_exec((old self).entry(old pages, number))
  }

  drop_low(@low, edit @open, @marked, edit dropped)
  if not @high.is_unused() { @high.exec(edit pages, edit dropped) }
}

// Frees every number, and moves their references to `dropped`, lowest first.
pub fn Table.clear(edit self, edit pages: Pages, edit dropped: List<Object>) {
  proved require @high.agrees_with(pages)
  claim @is_blank() and @follows(pages, old self, old pages)
  claim @has_dropped(pages, dropped, old self, old pages, old dropped)

  drop_low(@low, edit @open, all_ones, edit dropped)
  if not @high.is_unused() { @high.clear(edit pages, edit dropped) }
  proof @blank_is_empty(pages)
}

// Frees the low numbers that `gone` has, and moves their references to `dropped`.
inline fn drop_low(low: LowSlots, edit open: u64, gone: u64, edit dropped: List<Object>) {
  claim open == old open & ~gone
  claim every number in 0..low_count {
    has_bit(open, number) == (has_bit(old open, number) and not has_bit(gone, number))
  }

  claim every object: Object {
    dropped.count_of(object) + references_in(low, open, object)
      == (old dropped).count_of(object) + references_in(low, old open, object)
  }

  var left = open & gone
  open &= ~gone
  while left != 0 {
    decreases left
    invariant every number in 0..low_count { not has_bit(left, number) or has_bit(gone, number) }
    invariant every object: Object {
      dropped.count_of(object) + references_in(low, open | left, object)
        == (old dropped).count_of(object) + references_in(low, old open, object)
    }

    spec before = left
    number = take_lowest_bit(edit left)
    proof one_number_changed(low, open | left, low, open | before, number)
    dropped.push(low[number])
  }
}

// Calls `visit` with each open number, lowest first.
pub fn Table.each(self, pages: Pages, visit: fn(Size)) {
  each_bit(@open, number => visit(number))
  @high.each(pages, number => visit(low_count + number))
}
