// Lemmas about all of the processes' tables.
part of processes

// An object that a descriptor leads to is counted.
pub proof fn Processes.entry_is_counted(self, pid: Pid, fd: Int) {
  claim if @entry(pid, fd) is some(entry) { @is_counted(entry.object) }

  if @entry(pid, fd) is some(entry) {
    @slots[slot_of(pid)].table.entry_is_referenced(@pages, fd)
    prove low_references(@slots, entry.object)
      >= @slots[slot_of(pid)].table.references(entry.object)
  }
}

// An object that no descriptor leads to isn't counted.
pub proof fn Processes.unused_is_uncounted(self, object: Object) {
  require every pid: Pid {
    every fd: Int { object_in(@entry(pid, fd)) != object }
  }

  claim not @is_counted(object)

  if object == nothing { return }
  prove every slot in @slots {
    every fd: Int { object_in(slot.table.entry(@pages, fd)) != object }
  } by {
    prove object_in(@entry(slot.pid, fd)) != object
  }

  prove every slot in @slots { slot.table.references(object) == 0 }

  prove every page: PageId {
    every view: View {
      every offset: Offset {
        @pages.holder_count(page, view) == 0
          or object_in(@pages.entries(page, view)[offset]) != object
      }
    }
  } by {
    prove every slot in @slots { slot.table.high.links_to(page, view) == 0 } by {
      slot.table.lacks(@pages, object)
    }
  }

  @pages.unseen_is_unreferenced(object)
}

// What's true after a change to one slot's table.
proof fn one_table_changed(slots: [Slot], pages: Pages, before: [Slot], was: Pages, index: Int) {
  require tables_agree(before, was) and 0 <= index < before.size and slots.size == before.size
  require every i in 0..slots.size { i == index or identical(slots[i], before[i]) }
  require slots[index].table.follows(pages, before[index].table, was)
  claim tables_agree(slots, pages)
  claim every i in 0..slots.size {
    i == index or every fd: Int {
      slots[i].table.entry(pages, fd) == before[i].table.entry(was, fd)
    }
  }

  claim every object: Object {
    low_references(slots, object) - slots[index].table.references(object)
      == low_references(before, object) - before[index].table.references(object)
  }

  prove identical(slots, before.with_item_at(index, slots[index]))
  prove every i in 0..slots.size {
    i == index
      or (slots[i].table.high.agrees_with(pages) and every fd: Int {
        slots[i].table.entry(pages, fd) == before[i].table.entry(was, fd)
      })
  } by {
    prove every page: PageId {
      every view: View {
        before[i].table.high.links_to(page, view)
          <= before[index].table.high.other_holders(was, page, view)
      }
    } by {
      counts_both(before, i, index, page, view)
    }

    before[i].table.is_spared(pages, was)
  }
}

// The links of two tables are both among a view's holders.
proof fn counts_both(slots: [Slot], a: Int, b: Int, page: PageId, view: View) {
  require 0 <= a < slots.size and 0 <= b < slots.size and a != b
  claim slots[a].table.high.links_to(page, view) + slots[b].table.high.links_to(page, view)
    <= links_to(slots, page, view)
}
