// A descriptor table in shared pages, so that a fork, an exec or an exit takes a step for each
// page, and not for each descriptor.
//
// A two-level bitmap finds its lowest free number. Each page has a bit for each of its numbers, and
// the table has a bit for each page that's full. Among a million numbers, that's 32 words.
// Within a page, a byte says which of its eight words are full.
import ./bits { Bits }
import ./objects { Counts, Object, nothing }
import ./pages { PageId, Pages, View, is_full, page_size }

// No other table has an `own` page. A `shared` one may have been left to this table since.
type Link = absent | own(PageId) | shared(View, PageId)

pub type PagedTable {
  links: List<Link> = [],
  full_pages: Bits = Bits.new(),
  search_from: Size = 0,  // Every page below this one is full.
}

pub fn PagedTable.new() -> PagedTable { PagedTable {} }

// Whether both levels of the bitmap say just what the table has open.
pub spec fn PagedTable.agrees_with(self, pages: Pages) -> Bool {
  @full_pages.is_below(@links.size)
    and every index in 0..@search_from { @full_pages.has(index) }
    and every index, link in @links {
      if link.page() is some((view, page)) {
        page < pages.id_count()
          and (link is not :own(_) or pages.is_private(page))
          and @full_pages.has(index) == is_full(pages.entries(page, view))
      } else {
        not @full_pages.has(index)
      }
    }
}

pub spec fn PagedTable.links_to(self, page: PageId, view: View) -> Int {
  @links.count(link => link.page() == (view, page))
}

// Whether the table has never had a descriptor.
pub fn PagedTable.is_unused(self) -> Bool { @links.is_empty() }

pub inline fn PagedTable.get(self, pages: Pages, number: Int) -> Object {
  require number >= 0

  offset = number % page_size
  match @links.get(number / page_size) else return nothing {
    :own(page) => pages.get(page, offset)
    :shared(view, page) if view is :whole or not pages.is_marked(page, offset) =>
      pages.get(page, offset)
    else => nothing
  }
}

// Returns the lowest free number that's at least `from`. It leaves the number free, and only edits
// the table to remember where the next search can start.
pub inline fn PagedTable.lowest_free(edit self, pages: Pages, from: Size) -> Size {
  var index = from / page_size
  if from <= @search_from * page_size {
    index = @full_pages.first_absent(@search_from)
    @search_from = index
  } else {
    (view, page) = @page_at(index) else return from
    if pages.lowest_free(page, view, from % page_size) is some(offset) {
      return index * page_size + offset
    }

    index = @full_pages.first_absent(index + 1)
  }

  (view, page) = @page_at(index) else return index * page_size
  index * page_size + (pages.lowest_free_from_word(page, view, 0) else panic("the page isn't full"))
}

// Opens a free number.
pub inline fn PagedTable.put(
  edit self,
  edit pages: Pages,
  edit counts: Counts,
  number: Size,
  object: Object,
  is_marked: Bool,
) {
  page = @own_page(edit pages, edit counts, number / page_size)
  if pages.put(page, number % page_size, object, is_marked) { @full_pages.add(number / page_size) }
}

// Frees an open number.
pub inline fn PagedTable.remove(edit self, edit pages: Pages, edit counts: Counts, number: Size) {
  index = number / page_size
  page = @own_page(edit pages, edit counts, index)
  @full_pages.remove(index)
  @search_from = min(@search_from, index)
  if pages.remove(page, number % page_size) {
    pages.free(page)
    @links[index] = :absent
  }
}

pub fn PagedTable.is_marked(self, pages: Pages, number: Size) -> Bool {
  (_, page) = @page_at(number / page_size) else panic("the number is open")
  pages.is_marked(page, number % page_size)
}

pub fn PagedTable.mark(
  edit self,
  edit pages: Pages,
  edit counts: Counts,
  number: Size,
  is_set: Bool,
) {
  page = @own_page(edit pages, edit counts, number / page_size)
  pages.mark(page, number % page_size, is_set)
}

// Returns a table that shares all of this one's pages.
pub fn PagedTable.fork(edit self, edit pages: Pages) -> PagedTable {
  for edit link in @links {
    (view, page) = link.page() else continue
    link = :shared(view, page)
    pages.join(page, view)
  }

  copy self
}

// Frees the numbers that are marked close-on-exec.
pub fn PagedTable.exec(edit self, edit pages: Pages, edit dropped: List<Object>) {
  for index in 0..@links.size {
    (view, page) = @links[index].page() else continue
    if view is :after_exec or not pages.has_marks(page) { continue }
    pages.join(page, :after_exec)
    pages.leave(page, :whole, edit dropped)
    @links[index] = :shared(:after_exec, page)
    @full_pages.remove(index)
    @search_from = min(@search_from, index)
  }
}

pub fn PagedTable.clear(edit self, edit pages: Pages, edit dropped: List<Object>) {
  for link in @links {
    if link.page() is some((view, page)) { pages.leave(page, view, edit dropped) }
  }

  self = PagedTable {}
}

// Calls `visit` with each open number, lowest first.
pub fn PagedTable.each(self, pages: Pages, visit: fn(Size)) {
  for index, link in @links {
    (view, page) = link.page() else continue
    pages.each(page, view, offset => visit(index * page_size + offset))
  }
}

fn Link.page(self) -> (View, PageId)? {
  match self {
    :absent => none
    :own(page) => (:whole, page)
    :shared(view, page) => (view, page)
  }
}

fn PagedTable.page_at(self, index: Size) -> (View, PageId)? { (try @links.get(index)).page() }

// Returns a page that the table may change.
inline fn PagedTable.own_page(
  edit self,
  edit pages: Pages,
  edit counts: Counts,
  index: Size,
) -> PageId {
  if @links.get(index) is some(:own(page)) { return page }
  @acquire_page(edit pages, edit counts, index)
}

fn PagedTable.acquire_page(
  edit self,
  edit pages: Pages,
  edit counts: Counts,
  index: Size,
) -> PageId {
  own = if @page_at(index) is some((view, page)) {
    pages.unshare(page, view, edit counts)
  } else {
    pages.add()
  }

  @links.grow_to(index + 1, :absent)
  @links[index] = :own(own)
  own
}
