// Lemmas about a paged table.
part of paged_table

// What's true after a change to one link, or to the page that it leads to.
proof fn PagedTable.one_link_changed(
  self,
  pages: Pages,
  before: PagedTable,
  was: Pages,
  index: Size,
) {
  require before.agrees_with(was) and index < @links.size
  require is_relinked(pages, was, before.link(index), @link(index))
  require every other: Size { other == index or @link(other) == before.link(other) }
  require every page: PageId {
    every view: View {
      @links_to(page, view) - Int(@link(index).is_to(page, view))
        == before.links_to(page, view) - Int(before.link(index).is_to(page, view))
    }
  }

  require if @link(index) is :own(page) { pages.is_private(page) }
  require @full_pages.has(index) == is_full(@link(index).entries(pages))
  require every other: Size {
    other == index or @full_pages.has(other) == before.full_pages.has(other)
  }

  require every other in 0..@search_from { @full_pages.has(other) }
  claim @agrees_with(pages) and @spares_others(pages, before, was)
  claim every other: Size {
    other == index or @link(other).entries(pages) == before.link(other).entries(was)
  }

  prove every other: Size {
    other == index
      or (@link(other).entries(pages) == before.link(other).entries(was)
        and if @link(other) is :own(page) { pages.is_private(page) })
  } by {
    if @link(other).page() is some((view, page)) { before.counts_both(index, other, page, view) }
  }
}

// Two links to one view are counted twice.
proof fn PagedTable.counts_both(self, a: Size, b: Size, page: PageId, view: View) {
  claim if a != b {
    @links_to(page, view) >= Int(@link(a).is_to(page, view)) + Int(@link(b).is_to(page, view))
  }
}

// A table holds each page that it links to.
proof fn PagedTable.holds(self, pages: Pages, index: Size) {
  require @agrees_with(pages)
  claim if @link(index).page() is some((view, page)) {
    pages.holder_count(page, view) >= @links_to(page, view) > 0
  }
}

// A table that agreed with the pages still does after a change to another, and sees the same.
pub proof fn PagedTable.is_spared(self, pages: Pages, was: Pages) {
  require @agrees_with(was)
  require every page: PageId {
    every view: View {
      @other_holders(pages, page, view) >= 0
        and (@links_to(page, view) == 0 or pages.looks_as(was, page, view))
    }
  }

  claim @agrees_with(pages)
  claim every number: Int { @entry(pages, number) == @entry(was, number) }

  prove every index: Size {
    @link(index).entries(pages) == @link(index).entries(was)
      and if @link(index) is :own(page) { pages.is_private(page) }
  }
}

// An open number's object has a reference in the pages.
pub proof fn PagedTable.entry_is_referenced(self, pages: Pages, number: Int) {
  claim if @entry(pages, number) is some(entry) {
    entry.object != nothing and pages.references(entry.object) > 0
  }

  if number >= 0 and @link(number / page_size).page() is some((view, page)) {
    pages.entry_is_referenced(page, view, number % page_size)
  }
}

// A table that has no number for an object doesn't link to a view that has it.
pub proof fn PagedTable.lacks(
  self,
  pages: Pages,
  object: Object,
  page: PageId,
  view: View,
  offset: Offset,
) {
  require every number in 0..1 << 60 { object_in(@entry(pages, number)) != object }
  claim @links_to(page, view) == 0 or object_in(pages.entries(page, view)[offset]) != object

  if @links.find_where(link => link.is_to(page, view)) is some(index) {
    prove @entry(pages, index * page_size + offset) == pages.entries(page, view)[offset]
  }
}
