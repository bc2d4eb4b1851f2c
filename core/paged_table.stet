// A descriptor table in shared pages, so that a fork, an exec or an exit takes a step for each
// page, and not for each descriptor.
//
// A two-level bitmap finds its lowest free number. Each page has a bit for each of its numbers, and
// the table has a bit for each page that's full. Among a million numbers, that's 32 words.
// Within a page, a byte says which of its eight words are full.
part proofs/paged_table

import ./bits { Bits }
import ./objects { Counts, Descriptor, Object, after_exec, nothing, object_in }
import ./pages { Offset, PageId, Pages, View, blank_page, is_full, page_size }

// A table only links to a page while it has a number open there. No other table has an `own` page.
// A `shared` one may have been left to this table since.
type Link = absent | own(PageId) | shared(View, PageId)

pub type PagedTable {
  links: List<Link> = [],
  full_pages: Bits = Bits.new(),
  search_from: Size = 0,  // Every page below this one is full.
}

spec fn Link.is_to(self, page: PageId, view: View) -> Bool {
  match self {
    :absent => false
    :own(own) => own == page and view is :whole
    :shared(seen, shared) => shared == page and seen == view
  }
}

spec fn Link.entries(self, pages: Pages) -> List<Descriptor?> {
  claim result.size == page_size

  match self {
    :absent => blank_page()
    :own(page) => pages.entries(page, :whole)
    :shared(view, page) => pages.entries(page, view)
  }
}

spec fn PagedTable.link(self, index: Int) -> Link { @links.get(index) else :absent }

// What a number has open, if anything.
pub spec fn PagedTable.entry(self, pages: Pages, number: Int) -> Descriptor? {
  if number < 0 { return none }
  @link(number / page_size).entries(pages)[number % page_size]
}

pub spec fn PagedTable.links_to(self, page: PageId, view: View) -> Int {
  @links.count(link => link.is_to(page, view))
}

// How many holders a view of a page has, apart from this table.
pub spec fn PagedTable.other_holders(self, pages: Pages, page: PageId, view: View) -> Int {
  pages.holder_count(page, view) - @links_to(page, view)
}

// Whether the pages count this table among their holders, and its bitmap says which are full.
pub spec fn PagedTable.agrees_with(self, pages: Pages) -> Bool {
  (every page: PageId {
    every view: View { @other_holders(pages, page, view) >= 0 }
  })
    and (every link in @links {
      if link is :own(page) { pages.is_private(page) }
    })
    and (every index: Size {
      @full_pages.has(index) == is_full(@link(index).entries(pages))
    })
    and (every index in 0..@search_from { @full_pages.has(index) })
}

// Whether a change to this table has left the others as they were. They hold the same pages, see
// the same descriptors there, and don't have to share one that was private.
pub spec fn PagedTable.spares_others(self, pages: Pages, before: PagedTable, was: Pages) -> Bool {
  every page: PageId {
    every view: View {
      others = before.other_holders(was, page, view)
      @other_holders(pages, page, view) == others
        and (others <= 0 or pages.looks_as(was, page, view))
    }
  }
}

// Whether one link has been traded for another, and the pages' other holders see what they saw.
spec fn is_relinked(pages: Pages, was: Pages, from: Link, to: Link) -> Bool {
  every page: PageId {
    every view: View {
      staying = was.holder_count(page, view) - Int(from.is_to(page, view))
      pages.holder_count(page, view) == staying + Int(to.is_to(page, view))
        and (staying <= 0 or pages.looks_as(was, page, view))
    }
  }
}

pub fn PagedTable.new() -> PagedTable {
  claim result.is_blank()

  PagedTable {}
}

pub spec fn PagedTable.is_blank(self) -> Bool {
  @links.is_empty() and @search_from == 0 and every index: Size { not @full_pages.has(index) }
}

// Whether the table has no room for pages past the last one that it holds.
spec fn PagedTable.is_trim(self) -> Bool {
  @links.last() is not some(:absent) and @full_pages.is_trim()
}

// Whether the table has had no descriptor since it was last trimmed.
pub fn PagedTable.is_unused(self) -> Bool { @links.is_empty() }

pub inline fn PagedTable.get(self, pages: Pages, number: Int) -> Object {
  require number >= 0
  claim result == object_in(@entry(pages, number))

  offset = number % page_size
  match @links.get(number / page_size) else return nothing {
    :own(page) => pages.get(page, offset)
    :shared(view, page) if view is :whole or not pages.is_marked(page, offset) =>
      pages.get(page, offset)
    else => nothing
  }
}

// Returns the lowest free number that's at least `from`. It leaves the number free, and only edits
// the table to remember where the next search can start.
pub inline fn PagedTable.lowest_free(edit self, pages: Pages, from: Size) -> Size {
  proved require @agrees_with(pages)
  claim @agrees_with(pages) and @is_like(old self)
  claim from <= result and @entry(pages, result) is none
  claim every lower in from..result { @entry(pages, lower) is not none }

  var index = from / page_size
  if from <= @search_from * page_size {
    index = @full_pages.first_absent(@search_from)
    @search_from = index
  } else {
    (view, page) = @page_at(index) else return from
    if pages.lowest_free(page, view, from % page_size) is some(offset) {
      return index * page_size + offset
    }

    index = @full_pages.first_absent(index + 1)
  }

  // The search has only skipped open numbers and full pages.
  prove every lower in from..index * page_size { @entry(pages, lower) is not none }
  (view, page) = @page_at(index) else return index * page_size
  index * page_size + (pages.lowest_free_from_word(page, view, 0) else panic("the page isn't full"))
}

// Whether two tables only differ in where their next search starts.
pub spec fn PagedTable.is_like(self, other: PagedTable) -> Bool {
  @links == other.links and identical(@full_pages, other.full_pages)
}

// Whether one number now has this entry, and every other has what it had, here and in other tables.
pub spec fn PagedTable.only_set(
  self,
  pages: Pages,
  before: PagedTable,
  was: Pages,
  number: Size,
  entry: Descriptor?,
) -> Bool {
  @agrees_with(pages) and @spares_others(pages, before, was) and every other: Int {
    @entry(pages, other) == if other == number { entry } else { before.entry(was, other) }
  }
}

// Opens a free number.
pub inline fn PagedTable.put(
  edit self,
  edit pages: Pages,
  edit counts: Counts,
  number: Size,
  object: Object,
  is_marked: Bool,
) {
  proved require @agrees_with(pages) and @entry(pages, number) is none and object != nothing
  claim @only_set(pages, old self, old pages, number, Descriptor {
    object,
    close_on_exec: is_marked,
  })

  claim pages.is_recounted(counts, old pages, old counts, added: object, removed: nothing)

  page = @own_page(edit pages, edit counts, number / page_size)
  spec before = self
  spec was = pages
  if pages.put(page, number % page_size, object, is_marked) { @full_pages.add(number / page_size) }
  proof @one_link_changed(pages, before, was, number / page_size)
}

// Frees an open number.
pub inline fn PagedTable.remove(edit self, edit pages: Pages, edit counts: Counts, number: Size) {
  proved require @agrees_with(pages) and @entry(pages, number) is not none
  claim @only_set(pages, old self, old pages, number, none)
  claim pages.is_recounted(
    counts,
    old pages,
    old counts,
    added: nothing,
    removed: object_in((old self).entry(old pages, number)),
  )

  index = number / page_size
  page = @own_page(edit pages, edit counts, index)
  spec before = self
  spec was = pages
  @full_pages.remove(index)
  @search_from = min(@search_from, index)
  if pages.remove(page, number % page_size) {
    pages.free(page)
    @links[index] = :absent
  }

  prove @link(index).entries(pages)
    == before.link(index).entries(was).with_item_at(number % page_size, none)
  proof @one_link_changed(pages, before, was, index)
}

pub fn PagedTable.is_marked(self, pages: Pages, number: Size) -> Bool {
  claim if @entry(pages, number) is some(entry) { result == entry.close_on_exec }

  (_, page) = @page_at(number / page_size) else panic("the number is open")
  pages.is_marked(page, number % page_size)
}

pub fn PagedTable.mark(
  edit self,
  edit pages: Pages,
  edit counts: Counts,
  number: Size,
  is_set: Bool,
) {
  spec object = object_in((old self).entry(old pages, number))
  proved require @agrees_with(pages) and @entry(pages, number) is not none
  claim @only_set(pages, old self, old pages, number, Descriptor { object, close_on_exec: is_set })
  claim pages.is_recounted(counts, old pages, old counts, added: nothing, removed: nothing)

  page = @own_page(edit pages, edit counts, number / page_size)
  spec before = self
  spec was = pages
  pages.mark(page, number % page_size, is_set)

  proof @one_link_changed(pages, before, was, number / page_size)
}

// Returns a table that shares all of this one's pages.
pub fn PagedTable.fork(edit self, edit pages: Pages) -> PagedTable {
  proved require @agrees_with(pages)
  claim identical(result, self) and @agrees_with(pages) and @is_trim()
  claim every number: Int { @entry(pages, number) == (old self).entry(old pages, number) }
  claim every page: PageId {
    every view: View {
      links = (old self).links_to(page, view)
      @links_to(page, view) == links
        and pages.holder_count(page, view) == (old pages).holder_count(page, view) + links
        and pages.entries(page, view) == (old pages).entries(page, view)
    }
  }

  claim every object: Object { pages.references(object) == (old pages).references(object) }

  for index in 0..@links.size {
    invariant every i in 0..@links.size {
      if i < index {
        @links[i] is not :own(_) and @links[i].page() == (old @links)[i].page()
      } else {
        @links[i] == (old @links)[i]
      }
    }

    invariant every page: PageId {
      every view: View {
        @links_to(page, view) == (old self).links_to(page, view)
          and pages.holder_count(page, view)
            == (old pages).holder_count(page, view)
              + (old @links)[..index].count(link => link.is_to(page, view))
          and pages.entries(page, view) == (old pages).entries(page, view)
      }
    }

    (view, page) = @links[index].page() else continue
    proof { (old self).holds(old pages, index) }
    @links[index] = :shared(view, page)
    pages.join(page, view)
  }

  @trim()
  copy self
}

// Frees the numbers that are marked close-on-exec.
pub fn PagedTable.exec(edit self, edit pages: Pages, edit dropped: List<Object>) {
  proved require @agrees_with(pages)
  claim @agrees_with(pages) and @spares_others(pages, old self, old pages) and @is_trim()
  claim every number: Int {
    @entry(pages, number) == after_exec((old self).entry(old pages, number))
  }

  claim pages.has_dropped(dropped, old pages, old dropped)

  for index in 0..@links.size {
    invariant every number: Int {
      @entry(pages, number)
        == if number / page_size < index {
          after_exec((old self).entry(old pages, number))
        } else {
          (old self).entry(old pages, number)
        }
    }

    @exec_page(edit pages, index, edit dropped)
  }

  @trim()
}

// Gives back the room for pages past the last one that the table holds. A close doesn't do this,
// since one high number that came and went would then cost a step for each page below it.
fn PagedTable.trim(edit self) {
  claim @is_trim() and @search_from == old @search_from
  claim every index: Int { @link(index) == (old self).link(index) }
  claim every index: Size { @full_pages.has(index) == (old @full_pages).has(index) }
  claim @links.is_prefix_of(old @links)
  claim every page: PageId {
    every view: View { @links_to(page, view) == (old self).links_to(page, view) }
  }

  @full_pages.trim()
  if @links.last() is not some(:absent) { return }
  while @links.last() is some(:absent) {
    decreases @links.size

    _ = @links.pop()
  }

  @links.shrink_to_fit()
}

inline fn PagedTable.exec_page(
  edit self,
  edit pages: Pages,
  index: Size,
  edit dropped: List<Object>,
) {
  proved require @agrees_with(pages)
  claim @agrees_with(pages) and @spares_others(pages, old self, old pages)
  claim @links.size == old @links.size and pages.has_dropped(dropped, old pages, old dropped)
  claim every number: Int {
    @entry(pages, number)
      == if number / page_size == index {
        after_exec((old self).entry(old pages, number))
      } else {
        (old self).entry(old pages, number)
      }
  }

  (view, page) = @links[index].page() else return
  proof pages.hides_marks(page)
  if view is :after_exec or not pages.has_marks(page) { return }
  proof @holds(pages, index)
  if pages.survives_exec(page) {
    pages.join(page, :after_exec)
    @links[index] = :shared(:after_exec, page)
  } else {
    @links[index] = :absent
  }

  pages.leave(page, :whole, edit dropped)
  @full_pages.remove(index)
  @search_from = min(@search_from, index)
  proof @one_link_changed(pages, old self, old pages, index)
}

pub fn PagedTable.clear(edit self, edit pages: Pages, edit dropped: List<Object>) {
  proved require @agrees_with(pages)
  claim @is_blank() and @spares_others(pages, old self, old pages)
  claim pages.has_dropped(dropped, old pages, old dropped)

  for index, link in @links {
    invariant every page: PageId {
      every view: View {
        pages.holder_count(page, view)
            == (old pages).holder_count(page, view)
              - @links[..index].count(done => done.is_to(page, view))
          and (pages.holder_count(page, view) == 0
            or pages.entries(page, view) == (old pages).entries(page, view))
      }
    }

    if link.page() is some((view, page)) { pages.leave(page, view, edit dropped) }
  }

  self = PagedTable.new()
}

// Calls `visit` with each open number, lowest first.
pub fn PagedTable.each(self, pages: Pages, visit: fn(Size)) {
  for index, link in @links {
    (view, page) = link.page() else continue
    pages.each(page, view, offset => visit(index * page_size + offset))
  }
}

fn Link.page(self) -> (View, PageId)? {
  match self {
    :absent => none
    :own(page) => (:whole, page)
    :shared(view, page) => (view, page)
  }
}

fn PagedTable.page_at(self, index: Size) -> (View, PageId)? { (try @links.get(index)).page() }

// Whether the table has one page to itself, and no table sees any difference.
spec fn PagedTable.has_acquired(
  self,
  pages: Pages,
  before: PagedTable,
  was: Pages,
  index: Size,
  page: PageId,
) -> Bool {
  @link(index) == :own(page)
    and pages.is_private(page)
    and @agrees_with(pages)
    and @spares_others(pages, before, was)
    and every other: Size {
      @link(other).entries(pages) == before.link(other).entries(was)
    }
}

// Returns a page that the table may change.
inline fn PagedTable.own_page(
  edit self,
  edit pages: Pages,
  edit counts: Counts,
  index: Size,
) -> PageId {
  proved require @agrees_with(pages)
  claim @has_acquired(pages, old self, old pages, index, result)
  claim pages.is_recounted(counts, old pages, old counts, added: nothing, removed: nothing)

  if @links.get(index) is some(:own(page)) { return page }
  @acquire_page(edit pages, edit counts, index)
}

fn PagedTable.acquire_page(
  edit self,
  edit pages: Pages,
  edit counts: Counts,
  index: Size,
) -> PageId {
  proved require @agrees_with(pages)
  claim @has_acquired(pages, old self, old pages, index, result)
  claim pages.is_recounted(counts, old pages, old counts, added: nothing, removed: nothing)

  proof @holds(pages, index)
  own = if @page_at(index) is some((view, page)) {
    pages.unshare(page, view, edit counts)
  } else {
    pages.add()
  }

  prove pages.entries(own, :whole) == @link(index).entries(old pages)
  @links.grow_to(index + 1, :absent)

  @links[index] = :own(own)
  proof @one_link_changed(pages, old self, old pages, index)
  own
}
