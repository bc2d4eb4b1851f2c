// Lemmas about pages.
part of pages

// A page is full just when all of its bitmap's words are.
proof fn full_page(slots: Slots, open: Mask, marked: Mask) {
  require is_bitmap_of(open, slots)
  claim is_full(entries_in(slots, marked, :whole)) == every word in open { word == all_ones }
}

// A table that has run exec sees just the descriptors that aren't marked.
pub proof fn Pages.hides_marks(self, page: PageId) {
  claim every offset in 0..page_size {
    @entries(page, :after_exec)[offset] == after_exec(@entries(page, :whole)[offset])
  }
}

pub proof fn Pages.entry_is_referenced(self, page: PageId, view: View, offset: Offset) {
  claim if @entries(page, view)[offset] is some(entry) {
    entry.object != nothing and @references(entry.object) > 0
  }
}

// The pages have no reference to an object that none of their holders sees.
pub proof fn Pages.unseen_is_unreferenced(self, object: Object) {
  require object != nothing
  require every page: PageId {
    every view: View {
      every offset in 0..page_size {
        @holder_count(page, view) == 0 or object_in(@entries(page, view)[offset]) != object
      }
    }
  }

  claim @references(object) == 0

  prove every page in 0..@slots.size {
    every offset in 0..page_size { @slots[page][offset] != object }
  }
}
