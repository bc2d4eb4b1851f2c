// Pages of 512 descriptors, which tables share after a fork until one of them makes a change.
//
// A page counts as one reference to each of its objects, however many tables have it. A table that
// has since run exec keeps sharing the page, and just doesn't see its close-on-exec descriptors.
// Those are released when the last table that does see them leaves.
import ./bits { all_ones, each_bit, set_bit }
import ./growth { push_large }
import ./objects { Counts, Object, nothing }

pub const page_size = 512
const page_words = page_size / 64

pub type PageId = u32
pub type Offset = Int where 0 <= it < page_size

// Which of a page's descriptors a table sees.
pub type View = whole | after_exec

type Mask = [u64; page_words]

// How many tables have each view of a page.
data Holders { whole: Size = 0, after_exec: Size = 0 }

// A page's parts are in separate lists, so that each mask is one cache line. A vacant page is
// blank. A bit of `marked` only means something while its number is open.
pub type Pages {
  slots: List<[Object; page_size]> = [],
  open: List<Mask> = [],
  marked: List<Mask> = [],
  full_words: List<u8> = [],  // Which words of `open` have no free number.
  holders: List<Holders> = [],
  vacant: List<PageId> = [],
}

pub fn Pages.new() -> Pages { Pages {} }

pub fn Pages.count(self) -> Int { @slots.size - @vacant.size }

// Returns a blank page, which one table holds whole.
pub fn Pages.add(edit self) -> PageId {
  page = @vacant.pop() else {
    push_large(edit @slots, [nothing; page_size], large: 512)
    @open.push([0; page_words])
    @marked.push([0; page_words])
    @full_words.push(0)
    @holders.push(Holders {})
    PageId(@slots.size - 1)
  }

  @holders[page].whole = 1
  page
}

pub spec fn Pages.id_count(self) -> Size { @slots.size }

pub spec fn Pages.holder_count(self, page: PageId, view: View) -> Size {
  if view is :whole { @holders[page].whole } else { @holders[page].after_exec }
}

pub spec fn Pages.is_valid(self) -> Bool {
  @slots.size == @open.size == @marked.size == @full_words.size == @holders.size
    and every page in @vacant { page < @slots.size }
    and every page in 0..@slots.size {
      @has_right_bits(PageId(page)) and @keeps_only_what_is_seen(PageId(page))
    }
}

spec fn Pages.has_right_bits(self, page: PageId) -> Bool {
  every i, word in @open[page] { (word == all_ones) == ((@full_words[page] >> i) & 1 == 1) }
    and every offset, object in @slots[page] {
      (object != nothing) == ((@open[page][offset / 64] >> (offset % 64)) & 1 == 1)
    }
}

spec fn Pages.keeps_only_what_is_seen(self, page: PageId) -> Bool {
  if @holders[page] == (Holders {}) {
    @open[page].all(word => word == 0) and @vacant.count(other => other == page) == 1
  } else {
    not @vacant.has(page) and (@holders[page].whole > 0 or not @has_marks(page))
  }
}

pub spec fn Pages.is_full(self, page: PageId, view: View) -> Bool {
  every i in 0..page_words { @seen(page, view, i) == all_ones }
}

pub fn Pages.get(self, page: PageId, offset: Offset) -> Object { @slots[page][offset] }

pub fn Pages.is_marked(self, page: PageId, offset: Offset) -> Bool {
  (@marked[page][offset / 64] >> (offset % 64)) & 1 == 1
}

pub fn Pages.mark(edit self, page: PageId, offset: Offset, is_set: Bool) {
  set_bit(edit @marked[page][offset / 64], offset % 64, is_set)
}

// Opens a free number, and returns whether that filled the page.
pub inline fn Pages.put(
  edit self,
  page: PageId,
  offset: Offset,
  object: Object,
  is_marked: Bool,
) -> Bool {
  @slots[page][offset] = object
  @mark(page, offset, is_marked)
  edit word = @open[page][offset / 64]
  set_bit(edit word, offset % 64, true)
  if word != all_ones { return false }
  @full_words[page] |= u8(1) << (offset / 64)
  @full_words[page] == 0xff
}

// Frees a number, and returns whether that emptied the page.
pub inline fn Pages.remove(edit self, page: PageId, offset: Offset) -> Bool {
  @slots[page][offset] = nothing
  @full_words[page] &= ~(u8(1) << (offset / 64))
  edit open = @open[page]
  set_bit(edit open[offset / 64], offset % 64, false)
  open[offset / 64] == 0 and open.all(word => word == 0)
}

// Returns the lowest free offset that's at least `from`.
pub inline fn Pages.lowest_free(self, page: PageId, view: View, from: Offset) -> Int? {
  free = ~@seen(page, view, from / 64) & (all_ones <<% (from % 64))
  if free != 0 { return from / 64 * 64 + free.trailing_zeros() }
  @lowest_free_from_word(page, view, from / 64 + 1)
}

pub inline fn Pages.lowest_free_from_word(
  self,
  page: PageId,
  view: View,
  first_word: Size,
) -> Int? {
  var with_room = u64(~@full_words[page])
  if view is :after_exec {
    for i in 0..page_words { with_room |= u64(Int(@marked[page][i] != 0)) << i }
  }

  with_room &= all_ones <<% first_word
  if with_room == 0 { return none }
  index = with_room.trailing_zeros()
  index * 64 + (~@seen(page, view, index)).trailing_zeros()
}

pub fn Pages.has_marks(self, page: PageId) -> Bool {
  var marks: u64 = 0
  for i in 0..page_words { marks |= @open[page][i] & @marked[page][i] }
  marks != 0
}

// Calls `visit` with each offset that's open in a view, lowest first.
pub fn Pages.each(self, page: PageId, view: View, visit: fn(Size)) {
  for i in 0..page_words { each_bit(@seen(page, view, i), bit => visit(i * 64 + bit)) }
}

fn Pages.seen(self, page: PageId, view: View, index: Size) -> u64 {
  @open[page][index] & if view is :whole { all_ones } else { ~@marked[page][index] }
}

pub fn Pages.has_one_holder(self, page: PageId) -> Bool {
  @holders[page].whole + @holders[page].after_exec == 1
}

pub fn Pages.join(edit self, page: PageId, view: View) {
  match view {
    :whole => @holders[page].whole += 1
    :after_exec => @holders[page].after_exec += 1
  }
}

// Takes a table off a page, and releases the descriptors that no table sees any more, lowest first.
pub fn Pages.leave(edit self, page: PageId, view: View, release: fn(Object)) {
  match view {
    :whole => @holders[page].whole -= 1
    :after_exec => @holders[page].after_exec -= 1
  }

  if @holders[page].whole > 0 { return }
  is_last = @holders[page].after_exec == 0
  for i in 0..page_words {
    kept = if is_last { 0 } else { @seen(page, :after_exec, i) }
    unseen = replace(edit @open[page][i], kept) & ~kept
    if unseen != 0 { @full_words[page] &= ~(u8(1) << i) }
    each_bit(unseen, bit => release(replace(edit @slots[page][i * 64 + bit], nothing)))
  }

  if is_last { @vacant.push(page) }
}

// Trades a table's view of a page for a page of its own, which has the same descriptors.
pub fn Pages.unshare(edit self, page: PageId, view: View, edit counts: Counts) -> PageId {
  if @has_one_holder(page) {
    @holders[page] = Holders { whole: 1 }
    return page
  }

  own = @add()
  @marked[own] = @marked[page]
  for i in 0..page_words {
    seen = @seen(page, view, i)
    @open[own][i] = seen
    if seen == all_ones { @full_words[own] |= u8(1) << i }
    each_bit(seen, bit => {
      object = @slots[page][i * 64 + bit]
      counts.retain(object)
      @slots[own][i * 64 + bit] = object
    })
  }

  @leave(page, view, object => {
    if counts.release(object) { panic("the copy has all that the table saw") }
  })

  own
}
