// Pages of 512 descriptors, which tables share after a fork until one of them makes a change.
//
// A page counts as one reference to each of its objects, however many tables have it. A table that
// has since run exec keeps sharing the page if it has anything left there, and just doesn't see its
// close-on-exec descriptors. Those are released when the last table that does see them leaves.
part proofs/pages

import ./bits { all_ones, each_bit, first_clear_bit, lowest_clear_bit, set_bit, take_lowest_bit }
import ./growth { push_large }
import ./objects { Counts, Descriptor, Object, after_exec, nothing, object_in }

pub const page_size = 512
const page_words = page_size / 64

// A page's slots take 2 KB, so this many take 1 MB, which is large for `push_large`.
const many_pages = 512

pub type PageId = u32
pub type Offset = Int where 0 <= it < page_size

// Which of a page's descriptors a table sees.
pub type View = whole | after_exec

type Slots = [Object; page_size]
type Mask = [u64; page_words]
type WordIndex = Int where 0 <= it < page_words

// How many tables have each view of a page.
data Holders { whole: Size = 0, after_exec: Size = 0 }

// A page's parts are in separate lists, so that each mask is one cache line. A bit of `marked` only
// means something while its number is open.
pub type Pages {
  slots: List<Slots> = [],
  open: List<Mask> = [],
  marked: List<Mask> = [],
  full_words: List<u8> = [],  // Which words of `open` have no free number.
  holders: List<Holders> = [],
  vacant: List<PageId> = [],
}
  claim @slots.size == @open.size == @marked.size == @full_words.size == @holders.size
  claim @slots.size <= 1 << 32
  // Both of a page's bitmaps say just what it has open.
  claim every page in 0..@slots.size { is_bitmap_of(@open[page], @slots[page]) }
  claim every page in 0..@slots.size { is_summary_of(@full_words[page], @open[page]) }
  // A page only keeps the descriptors that some table sees.
  claim every page in 0..@slots.size {
    keeps_only_what_is_seen(@slots[page], @marked[page], @holders[page])
  }
  // The vacant pages are just those that no table holds.
  claim every page: PageId {
    @vacant.count_of(page)
      == Int(page < @slots.size and @holders[page].whole + @holders[page].after_exec == 0)
  }

spec fn has_offset(mask: Mask, offset: Offset) -> Bool { has_bit(mask[offset / 64], offset % 64) }

// Whether an offset is one of those in a mask's word.
spec fn is_in(index: WordIndex, word: u64, offset: Offset) -> Bool {
  offset / 64 == index and has_bit(word, offset % 64)
}

spec fn is_bitmap_of(open: Mask, slots: Slots) -> Bool {
  every offset in 0..page_size { has_offset(open, offset) == (slots[offset] != nothing) }
}

spec fn is_summary_of(full_words: u8, open: Mask) -> Bool {
  every i in 0..page_words { has_bit(full_words, i) == (open[i] == all_ones) }
}

spec fn keeps_only_what_is_seen(slots: Slots, marked: Mask, holders: Holders) -> Bool {
  every offset in 0..page_size {
    slots[offset] == nothing
      or holders.whole > 0
      or (holders.after_exec > 0 and not has_offset(marked, offset))
  }
}

spec fn entry_in(slots: Slots, marked: Mask, view: View, offset: Offset) -> Descriptor? {
  if slots[offset] == nothing or (view is :after_exec and has_offset(marked, offset)) {
    return none
  }

  Descriptor { object: slots[offset], close_on_exec: has_offset(marked, offset) }
}

spec fn entries_in(slots: Slots, marked: Mask, view: View) -> List<Descriptor?> {
  opaque

  claim result.size == page_size
  claim every offset in 0..page_size { result[offset] == entry_in(slots, marked, view, offset) }

  range_list(0, page_size).map(offset => entry_in(slots, marked, view, offset))
}

pub spec fn blank_page() -> List<Descriptor?> {
  opaque

  claim result.size == page_size and is_blank(result)

  range_list(0, page_size).map(_ => none)
}

// What a table that has this view of a page sees at each offset.
pub spec fn Pages.entries(self, page: PageId, view: View) -> List<Descriptor?> {
  claim result.size == page_size

  if page >= @slots.size { return blank_page() }
  entries_in(@slots[page], @marked[page], view)
}

pub spec fn is_full(entries: [Descriptor?]) -> Bool {
  every entry in entries { entry is not none }
}

pub spec fn is_blank(entries: [Descriptor?]) -> Bool {
  every entry in entries { entry is none }
}

pub spec fn Pages.holder_count(self, page: PageId, view: View) -> Int {
  if page >= @holders.size { return 0 }
  if view is :whole { @holders[page].whole } else { @holders[page].after_exec }
}

pub spec fn Pages.all_holders(self, page: PageId) -> Int {
  @holder_count(page, :whole) + @holder_count(page, :after_exec)
}

// Whether just one table has a page, and sees all of it.
pub spec fn Pages.is_private(self, page: PageId) -> Bool {
  @holder_count(page, :whole) == 1 and @holder_count(page, :after_exec) == 0
}

// Whether a view's holders see what they saw, and don't have to share a page that was private.
pub spec fn Pages.looks_as(self, was: Pages, page: PageId, view: View) -> Bool {
  @entries(page, view) == was.entries(page, view)
    and (@is_private(page) or not was.is_private(page))
}

// How many slots of all the pages lead to an object.
pub spec fn Pages.references(self, object: Object) -> Int {
  claim result >= 0

  @slots.sum(slots => slots.count_of(object))
}

// Whether every page but this one has the holders that it had, and they see what they saw.
pub spec fn Pages.only_changed(self, before: Pages, page: PageId) -> Bool {
  every other: PageId {
    every view: View {
      other == page
        or (@holder_count(other, view) == before.holder_count(other, view)
          and @entries(other, view) == before.entries(other, view))
    }
  }
}

pub fn Pages.new() -> Pages {
  claim every page: PageId { result.all_holders(page) == 0 }
  claim every object: Object { result.references(object) == 0 }

  Pages {}
}

pub fn Pages.count(self) -> Int { @slots.size - @vacant.size }

// Returns a blank page, which one table holds whole.
pub fn Pages.add(edit self) -> PageId {
  claim (old self).all_holders(result) == 0 and @is_private(result)
  claim is_blank(@entries(result, :whole)) and @only_changed(old self, result)
  claim every object: Object {
    object == nothing or @references(object) == (old self).references(object)
  }

  if @vacant.pop() is some(page) {
    @holders[page].whole = 1
    return page
  }

  page = PageId(@slots.size)
  push_large(edit @slots, [nothing; page_size], large: many_pages)
  @open.push([0; page_words])
  @marked.push([0; page_words])
  @full_words.push(0)
  @holders.push(Holders { whole: 1 })
  page
}

pub fn Pages.get(self, page: PageId, offset: Offset) -> Object { @slots[page][offset] }

pub fn Pages.is_marked(self, page: PageId, offset: Offset) -> Bool {
  (@marked[page][offset / 64] >> (offset % 64)) & 1 == 1
}

inline fn set_offset(edit mask: Mask, offset: Offset, is_set: Bool) {
  claim every other in 0..page_size {
    has_offset(mask, other) == if other == offset { is_set } else { has_offset(old mask, other) }
  }

  claim every i in 0..page_words { i == offset / 64 or mask[i] == (old mask)[i] }
  claim if not is_set { mask[offset / 64] != all_ones }
  claim if is_set and (old mask)[offset / 64] == all_ones { mask[offset / 64] == all_ones }

  set_bit(edit mask[offset / 64], offset % 64, is_set)
}

inline fn set_full(edit full_words: u8, index: WordIndex, is_set: Bool) {
  claim every i in 0..page_words {
    has_bit(full_words, i) == if i == index { is_set } else { has_bit(old full_words, i) }
  }

  if is_set { full_words |= u8(1) << index } else { full_words &= ~(u8(1) << index) }
}

// Changes an open number's mark.
pub fn Pages.mark(edit self, page: PageId, offset: Offset, is_set: Bool) {
  proved require @is_private(page) and @entries(page, :whole)[offset] is not none
  claim @is_private(page) and @only_changed(old self, page)
  claim (old self).entries(page, :whole)[offset] is some(was)
    and @entries(page, :whole) == (old self).entries(page, :whole)
      .with_item_at(offset, Descriptor { object: was.object, close_on_exec: is_set })

  claim every object: Object { @references(object) == (old self).references(object) }

  set_offset(edit @marked[page], offset, is_set)
}

// Opens a free number, and returns whether that filled the page.
pub inline fn Pages.put(
  edit self,
  page: PageId,
  offset: Offset,
  object: Object,
  is_marked: Bool,
) -> Bool {
  proved require @is_private(page) and @entries(page, :whole)[offset] is none and object != nothing
  claim @is_private(page) and @only_changed(old self, page)
  claim @entries(page, :whole) == (old self).entries(page, :whole)
    .with_item_at(offset, Descriptor { object, close_on_exec: is_marked })

  claim result == is_full(@entries(page, :whole))
  claim every other: Object {
    other == nothing or @references(other) == (old self).references(other) + Int(other == object)
  }

  @slots[page][offset] = object
  set_offset(edit @marked[page], offset, is_marked)
  set_offset(edit @open[page], offset, true)
  proof full_page(@slots[page], @open[page], @marked[page])
  if @open[page][offset / 64] != all_ones { return false }
  set_full(edit @full_words[page], offset / 64, true)
  @full_words[page] == 0xff
}

// Frees a number, and returns whether that emptied the page.
pub inline fn Pages.remove(edit self, page: PageId, offset: Offset) -> Bool {
  proved require @is_private(page) and @entries(page, :whole)[offset] is not none
  claim @is_private(page) and @only_changed(old self, page)
  claim @entries(page, :whole) == (old self).entries(page, :whole).with_item_at(offset, none)
  claim if result { is_blank(@entries(page, :whole)) }
  claim (old self).entries(page, :whole)[offset] is some(was) and every other: Object {
    other == nothing
      or @references(other) == (old self).references(other) - Int(other == was.object)
  }

  @slots[page][offset] = nothing
  set_full(edit @full_words[page], offset / 64, false)
  edit open = @open[page]
  set_offset(edit open, offset, false)
  open[offset / 64] == 0 and open.all(word => word == 0)
}

// Takes back a blank page from the one table that holds it.
pub fn Pages.free(edit self, page: PageId) {
  proved require @is_private(page) and is_blank(@entries(page, :whole))
  claim @all_holders(page) == 0 and @only_changed(old self, page)
  claim every object: Object { @references(object) == (old self).references(object) }

  @holders[page].whole = 0
  @vacant.push(page)
}

// Returns the lowest free offset that's at least `from`.
pub inline fn Pages.lowest_free(self, page: PageId, view: View, from: Offset) -> Offset? {
  claim if result is some(offset) { from <= offset and @entries(page, view)[offset] is none }
  claim every offset in from..(result else page_size) { @entries(page, view)[offset] is not none }

  if first_clear_bit(@seen(page, view, from / 64), from % 64) is some(bit) {
    return from / 64 * 64 + bit
  }

  @lowest_free_from_word(page, view, from / 64 + 1)
}

pub inline fn Pages.lowest_free_from_word(
  self,
  page: PageId,
  view: View,
  first_word: Size,
) -> Offset? {
  require first_word <= page_words
  claim if result is some(offset) {
    first_word * 64 <= offset and @entries(page, view)[offset] is none
  }

  claim every offset in first_word * 64..(result else page_size) {
    @entries(page, view)[offset] is not none
  }

  index = first_clear_bit(@full_words_in(page, view), first_word) else return none
  if index >= page_words { return none }
  prove every offset in first_word * 64..index * 64 { @entries(page, view)[offset] is not none }
  index * 64 + lowest_clear_bit(@seen(page, view, index))
}

// Returns which words of a view have no free number.
inline fn Pages.full_words_in(self, page: PageId, view: View) -> u8 {
  claim page < @slots.size
  claim every i in 0..page_words {
    has_bit(result, i) == (seen_bits(@open[page][i], @marked[page][i], view) == all_ones)
  }

  var full = @full_words[page]
  if view is :whole { return full }
  for i in 0..page_words {
    invariant every j in 0..page_words {
      has_bit(full, j) == (has_bit(@full_words[page], j) and (j >= i or @marked[page][j] == 0))
    }

    if @marked[page][i] != 0 { set_full(edit full, i, false) }
  }

  full
}

// Whether a page has a descriptor that an exec would close.
pub fn Pages.has_marks(self, page: PageId) -> Bool {
  claim if result { not is_full(@entries(page, :after_exec)) }
  claim if not result { @entries(page, :after_exec) == @entries(page, :whole) }

  for i in 0..page_words {
    if @open[page][i] & @marked[page][i] != 0 { return true }
  }

  false
}

// Whether a page has a descriptor that an exec would keep.
pub fn Pages.survives_exec(self, page: PageId) -> Bool {
  claim result == not is_blank(@entries(page, :after_exec))

  for i in 0..page_words {
    if @seen(page, :after_exec, i) != 0 { return true }
  }

  false
}

// Calls `visit` with each offset that's open in a view, lowest first.
pub fn Pages.each(self, page: PageId, view: View, visit: fn(Size)) {
  for i in 0..page_words { each_bit(@seen(page, view, i), bit => visit(i * 64 + bit)) }
}

fn Pages.seen(self, page: PageId, view: View, index: WordIndex) -> u64 {
  seen_bits(@open[page][index], @marked[page][index], view)
}

inline fn seen_bits(open: u64, marked: u64, view: View) -> u64 {
  claim every bit in 0..64 {
    has_bit(result, bit) == (has_bit(open, bit) and (view is :whole or not has_bit(marked, bit)))
  }

  open & if view is :whole { all_ones } else { ~marked }
}

// Adds a holder to a page that already has one who sees as much.
pub fn Pages.join(edit self, page: PageId, view: View) {
  proved require @holder_count(page, :whole) > 0 or @holder_count(page, view) > 0
  claim every other: PageId {
    every seen: View {
      @holder_count(other, seen)
          == (old self).holder_count(other, seen) + Int(other == page and seen == view)
        and @entries(other, seen) == (old self).entries(other, seen)
    }
  }

  claim every object: Object { @references(object) == (old self).references(object) }

  match view {
    :whole => @holders[page].whole += 1
    :after_exec => @holders[page].after_exec += 1
  }
}

// Whether `dropped` has gained just the references that the pages have lost.
pub spec fn Pages.has_dropped(self, dropped: [Object], before: Pages, earlier: [Object]) -> Bool {
  every object: Object {
    dropped.count_of(object) - earlier.count_of(object)
      == if object == nothing { 0 } else { before.references(object) - @references(object) }
  }
}

// Takes a table off a page, and moves the references that no table sees any more to `dropped`,
// lowest first.
pub fn Pages.leave(edit self, page: PageId, view: View, edit dropped: List<Object>) {
  claim @only_changed(old self, page)
  claim every seen: View {
    @holder_count(page, seen) == (old self).holder_count(page, seen) - Int(seen == view)
      and (@holder_count(page, seen) == 0 or @entries(page, seen) == (old self).entries(page, seen))
  }

  claim @has_dropped(dropped, old self, old dropped)

  match view {
    :whole => @holders[page].whole -= 1
    :after_exec => @holders[page].after_exec -= 1
  }

  if @holders[page].whole > 0 { return }
  is_last = @holders[page].after_exec == 0
  gone = if is_last { [all_ones; page_words] } else { @marked[page] }
  drop_slots(edit @slots[page], edit @open[page], gone, edit dropped)
  @full_words[page] = summary_of(@open[page])
  if is_last { @vacant.push(page) }
}

// Frees the offsets that `gone` has, and moves their references to `dropped`.
fn drop_slots(edit slots: Slots, edit open: Mask, gone: Mask, edit dropped: List<Object>) {
  proved require is_bitmap_of(open, slots)
  claim is_bitmap_of(open, slots)
  claim every offset in 0..page_size {
    slots[offset] == if has_offset(gone, offset) { nothing } else { (old slots)[offset] }
  }

  claim is_moved(old slots, slots, old dropped, dropped)

  for i in 0..page_words {
    invariant is_bitmap_of(open, slots) and is_moved(old slots, slots, old dropped, dropped)
    invariant every offset in 0..page_size {
      slots[offset]
        == if offset < i * 64 and has_offset(gone, offset) { nothing } else { (old slots)[offset] }
    }

    drop_word(edit slots, i, open[i] & gone[i], edit dropped)
    open[i] &= ~gone[i]
  }
}

// Whether `dropped` has gained just the references that `slots` has lost.
spec fn is_moved(was: [Object], slots: [Object], before: [Object], dropped: [Object]) -> Bool {
  every object: Object {
    dropped.count_of(object) - before.count_of(object)
      == if object == nothing { 0 } else { was.count_of(object) - slots.count_of(object) }
  }
}

inline fn drop_word(edit slots: Slots, index: WordIndex, gone: u64, edit dropped: List<Object>) {
  proved require every offset in index * 64..index * 64 + 64 {
    if has_bit(gone, offset % 64) { slots[offset] != nothing }
  }

  claim is_moved(old slots, slots, old dropped, dropped)
  claim every offset in 0..page_size {
    slots[offset] == if is_in(index, gone, offset) { nothing } else { (old slots)[offset] }
  }

  var left = gone
  while left != 0 {
    decreases left
    invariant every bit in 0..64 {
      if has_bit(left, bit) { has_bit(gone, bit) }
    }

    invariant every offset in 0..page_size {
      is_done = is_in(index, gone, offset) and not is_in(index, left, offset)
      slots[offset] == if is_done { nothing } else { (old slots)[offset] }
    }

    offset = index * 64 + take_lowest_bit(edit left)
    dropped.push(slots[offset])
    slots[offset] = nothing
  }
}

fn summary_of(open: Mask) -> u8 {
  claim is_summary_of(result, open)

  var full: u8 = 0
  for i in 0..page_words { set_full(edit full, i, open[i] == all_ones) }

  full
}

// Whether the counts have only changed as a copy of a page changes them. That gives no object its
// first reference, and takes none's last.
pub spec fn Pages.only_counted_copies(self, counts: Counts, before: Counts) -> Bool {
  every object: Object {
    object == nothing
      or ((@references(object) > 0 or counts.of(object) == before.of(object))
        and (before.of(object) == 0 or counts.of(object) > 0))
  }
}

// Whether the counts have followed every change to the pages, apart from one reference that was
// `added` and one that was `removed`. Either may be `nothing`.
pub spec fn Pages.is_recounted(
  self,
  counts: Counts,
  before: Pages,
  counted: Counts,
  added: Object,
  removed: Object,
) -> Bool {
  before.only_counted_copies(counts, counted) and every object: Object {
    object == nothing
      or @references(object) - counts.of(object)
        == before.references(object)
          - counted.of(object)
          + Int(object == added)
          - Int(object == removed)
  }
}

// Trades a table's view of a page for a page of its own, which has the same descriptors.
pub fn Pages.unshare(edit self, page: PageId, view: View, edit counts: Counts) -> PageId {
  proved require @holder_count(page, view) > 0
  claim @is_private(result) and @entries(result, :whole) == (old self).entries(page, view)
  claim every other: PageId {
    every seen: View {
      staying = (old self).holder_count(other, seen) - Int(other == page and seen == view)
      @holder_count(other, seen) == staying + Int(other == result and seen is :whole)
        and (staying == 0 or @entries(other, seen) == (old self).entries(other, seen))
    }
  }

  claim @is_recounted(counts, old self, old counts, added: nothing, removed: nothing)

  if @holders[page].whole + @holders[page].after_exec == 1 {
    @holders[page] = Holders { whole: 1 }
    return page
  }

  own = @add_copy(page, view, edit counts)
  var dropped = List<Object>()
  @leave(page, view, edit dropped)
  release_copied(edit counts, dropped)
  own
}

// Returns a private page with the descriptors of a view, and counts its references.
fn Pages.add_copy(edit self, page: PageId, view: View, edit counts: Counts) -> PageId {
  proved require @holder_count(page, view) > 0
  claim (old self).all_holders(result) == 0 and @is_private(result)
  claim @entries(result, :whole) == (old self).entries(page, view)
    and @only_changed(old self, result)
  claim @is_recounted(counts, old self, old counts, added: nothing, removed: nothing)

  own = @add()
  var seen: Mask = [0; page_words]
  for i in 0..page_words {
    invariant every j in 0..i { seen[j] == @seen(page, view, j) }

    seen[i] = @seen(page, view, i)
  }

  copied = copy_slots(@slots[page], seen, edit counts)
  prove every object: Object {
    if object != nothing and copied.count_of(object) > 0 { @references(object) > 0 }
  }

  @slots[own] = copied
  @open[own] = seen
  @marked[own] = @marked[page]
  @full_words[own] = summary_of(seen)
  own
}

// Returns the slots that `seen` has, and counts their references.
fn copy_slots(from: Slots, seen: Mask, edit counts: Counts) -> Slots {
  claim every offset in 0..page_size {
    result[offset] == if has_offset(seen, offset) { from[offset] } else { nothing }
  }

  claim every object: Object {
    object == nothing or counts.of(object) == (old counts).of(object) + result.count_of(object)
  }

  var slots = [nothing; page_size]
  for i in 0..page_words {
    invariant every offset in 0..page_size {
      slots[offset]
        == if offset < i * 64 and has_offset(seen, offset) { from[offset] } else { nothing }
    }

    copy_word(from, edit slots, i, seen[i], edit counts)
  }

  slots
}

inline fn copy_word(
  from: Slots,
  edit slots: Slots,
  index: WordIndex,
  seen: u64,
  edit counts: Counts,
) {
  proved require every offset in index * 64..index * 64 + 64 { slots[offset] == nothing }
  claim is_counted(old slots, slots, old counts, counts)
  claim every offset in 0..page_size {
    slots[offset] == if is_in(index, seen, offset) { from[offset] } else { (old slots)[offset] }
  }

  var left = seen
  while left != 0 {
    decreases left
    invariant every bit in 0..64 {
      if has_bit(left, bit) { has_bit(seen, bit) }
    }

    invariant every offset in 0..page_size {
      is_done = is_in(index, seen, offset) and not is_in(index, left, offset)
      slots[offset] == if is_done { from[offset] } else { (old slots)[offset] }
    }

    offset = index * 64 + take_lowest_bit(edit left)
    counts.retain(from[offset])
    slots[offset] = from[offset]
  }
}

// Whether the counts have gained just the references that `slots` has.
spec fn is_counted(was: [Object], slots: [Object], before: Counts, counts: Counts) -> Bool {
  every object: Object {
    object == nothing
      or counts.of(object) - before.of(object) == slots.count_of(object) - was.count_of(object)
  }
}

fn release_copied(edit counts: Counts, dropped: [Object]) {
  claim every object: Object {
    counts.of(object) == (old counts).of(object) - dropped.count_of(object)
      and ((old counts).of(object) == 0 or counts.of(object) > 0)
  }

  for released in dropped {
    if counts.release(released) { panic("the copy has all that the table saw") }
  }
}
