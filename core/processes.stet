// The living processes' tables, by pid.
//
// A process that exits leaves its empty table in its slot, for the next one to fill.
import ./calls { Pid, slot_of }
import ./errors { Error }
import ./pages { PageId, Pages, View }
import ./table { Table }

// What a slot's pid rises by each time the slot is used again.
const generation: u64 = 1 << 32

type Slot { pid: Pid, is_alive: Bool = true, table: Table = Table.new() }

pub type Processes { pub readonly count: Size = 0, slots: List<Slot> = [], vacant: List<u32> = [] }

pub fn Processes.new() -> Processes { Processes {} }

// Whether each table's bitmap is right, and each page counts just the tables that have it.
pub spec fn Processes.agree_with(self, pages: Pages) -> Bool {
  every slot in @slots {
    slot.table.agrees_with(pages) and (slot.is_alive or slot.table.is_blank())
  }
    and every index in @vacant {
      index < @slots.size
        and not @slots[index].is_alive
        and @vacant.count(other => other == index) == 1
    }
    and every page in 0..pages.id_count() {
      every view in View.all {
        pages.holder_count(PageId(page), view)
          == @slots.sum(slot => slot.table.links_to(PageId(page), view))
      }
    }
}

pub fn Processes.has(self, pid: Pid) -> Bool {
  @slots.get(slot_of(pid)) is some(slot) and slot.pid == pid and slot.is_alive
}

pub inline fn Processes.get(self, pid: Pid) -> edit Table? {
  if @has(pid) { @slots[slot_of(pid)].table } else { none }
}

pub inline fn Processes.table(self, pid: Pid) -> edit Table fails Error {
  @get(pid) else fail Error.no_such_process
}

// Adds a process with an empty table.
pub fn Processes.add(edit self) -> Pid {
  @count += 1
  if @vacant.pop() is some(index) {
    edit slot = @slots[index]
    (slot.pid, slot.is_alive) = (Pid(u64(slot.pid) + generation), true)
    return slot.pid
  }

  pid = Pid(u64(u32.of(@slots.size) else panic("more than 2^32 processes")))
  @slots.push(Slot { pid })
  pid
}

// Adds a process, and calls `inherit` with its parent's table and then its own.
pub fn Processes.add_child(edit self, parent: Pid, inherit: fn(edit Table, edit Table)) -> Pid
    fails Error {
  if not @has(parent) { fail Error.no_such_process }
  child = @add()
  @slots.edit_two(
    slot_of(parent),
    slot_of(child),
    (from, to) => inherit(edit from.table, edit to.table),
  )
  child
}

// Removes a process whose table has been emptied. A slot that has run out of pids isn't used again.
pub fn Processes.remove(edit self, pid: Pid) {
  require @has(pid)

  @count -= 1
  @slots[slot_of(pid)].is_alive = false
  if u64(pid).checked_add(generation) is not none { @vacant.push(slot_of(pid)) }
}
