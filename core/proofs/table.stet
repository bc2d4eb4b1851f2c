// Lemmas about a table.
part of table

// How a change to one low number changes the references.
proof fn one_number_changed(low: LowSlots, open: u64, was: LowSlots, was_open: u64, number: Int) {
  require 0 <= number < low_count
  require every other in 0..low_count {
    other == number
      or (has_bit(open, other) == has_bit(was_open, other) and low[other] == was[other])
  }

  claim every object: Object {
    references_in(low, open, object) - Int(has_bit(open, number) and low[number] == object)
      == references_in(was, was_open, object)
        - Int(has_bit(was_open, number) and was[number] == object)
  } by {
    count_differs_at(
      range_list(0, low_count),
      number,
      other => has_bit(open, other) and low[other] == object,
      other => has_bit(was_open, other) and was[other] == object,
    )
  }
}

// A table that agreed with the pages still does after a change to another, and sees the same.
pub proof fn Table.is_spared(self, pages: Pages, was: Pages) {
  require @high.agrees_with(was)
  require every page: PageId {
    every view: View {
      @high.other_holders(pages, page, view) >= 0
        and (@high.links_to(page, view) == 0 or pages.looks_as(was, page, view))
    }
  }

  claim @high.agrees_with(pages)
  claim every number: Int { @entry(pages, number) == @entry(was, number) }

  @high.is_spared(pages, was)
}

pub proof fn Table.entry_is_referenced(self, pages: Pages, number: Int) {
  claim if @entry(pages, number) is some(entry) {
    entry.object != nothing and @references(entry.object) + pages.references(entry.object) > 0
  }

  if number >= low_count { @high.entry_is_referenced(pages, number - low_count) }
}

// A table that has no number for an object has no reference to it, and sees none in the pages.
pub proof fn Table.lacks(self, pages: Pages, object: Object) {
  require every number: Int { object_in(@entry(pages, number)) != object }
  claim @references(object) == 0
  claim every page: PageId {
    every view: View {
      every offset: Offset {
        @high.links_to(page, view) == 0 or object_in(pages.entries(page, view)[offset]) != object
      }
    }
  } by {
    @high.lacks(pages, object, page, view, offset)
  }
}

// A blank table has nothing open, whatever the pages hold.
pub proof fn Table.blank_is_empty(self, pages: Pages) {
  require @is_blank()
  claim @high.agrees_with(pages)
  claim every number: Int { @entry(pages, number) is none }
  claim every object: Object { @references(object) == 0 }
  claim every page: PageId {
    every view: View { @high.links_to(page, view) == 0 }
  }
}
