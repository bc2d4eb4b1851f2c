// Storage for the kernel's objects, which gives each one a four-byte id.
//
// An id is reused once its value is removed, so this is only for objects whose references are
// counted. Ids never leave the package.
import ./growth { push_large }

pub type Id<T> = distinct u32
pub type Pool<T: Owned> { slots: List<T?>, vacant: List<Id<T>> }

pub fn Pool.new() -> Pool<T> { Pool { slots: [], vacant: [] } }

pub fn Pool.count(self) -> Int { @slots.size - @vacant.size }

pub fn Pool.add(edit self, take value: T) -> Id<T> {
  if @vacant.pop() is some(id) {
    @slots[u32(id)] = value
    return id
  }

  push_large(edit @slots, value, large: 1 << 17)
  Id<T>(u32.of(@slots.size - 1) else panic("more than 2^32 objects of one kind"))
}

pub fn Pool.prefetch(self, id: Id<T>) { @slots.prefetch(u32(id)) }

pub fn Pool.get(self, id: Id<T>) -> edit T? { @slots[u32(id)] }

pub fn Pool.at(self, id: Id<T>) -> edit T {
  @slots[u32(id)] else panic("an object was used after it was freed")
}

pub fn Pool.remove(edit self, id: Id<T>) {
  if @slots[u32(id)].take() is none { panic("an object was freed twice") }
  @vacant.push(id)
}
