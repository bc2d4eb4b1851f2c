// What a descriptor leads to, in four bytes, and how many references each such object has.
import ./pool { Id }

// An open file, or one end of a pipe. It's four times the id, plus the kind.
pub type Object = distinct u32
pub type Kind = nothing | file | read_end | write_end

// What a free number leads to.
pub const nothing = Object(0)

// What an open number stands for, in claims.
pub spec data Descriptor { object: Object, close_on_exec: Bool }

// What a number has open once a new program has started.
pub spec fn after_exec(entry: Descriptor?) -> Descriptor? {
  if entry is some(descriptor) and not descriptor.close_on_exec { entry } else { none }
}

pub spec fn object_in(entry: Descriptor?) -> Object { entry?.object else nothing }

pub fn object_of<T>(kind: Kind, id: Id<T>) -> Object { Object(u32(id) * 4 + u32(Int(kind))) }
pub fn id_of<T>(object: Object) -> Id<T> { Id<T>(u32(object) / 4) }

pub fn kind_of(object: Object) -> Kind {
  match u32(object) % 4 {
    0 => :nothing
    1 => :file
    2 => :read_end
    else => :write_end
  }
}

pub fn is_pipe_end(object: Object) -> Bool { kind_of(object) is :read_end | :write_end }

// A byte at or above this says that the rest of its count is in `spilled`.
const has_spilled: u8 = 128

// A count spills and refills by half of a byte's range, so one that hovers seldom uses the map.
const spill_step: u8 = 64

// Each count is one byte, apart from the objects, so that a million of them stay in the cache.
pub type Counts { bytes: List<u8> = [], spilled: Map<u32, Int> = Map() }
  claim every key: u32 {
    match @spilled.get(key) {
      some(rest) =>
        key < @bytes.size and @bytes[key] > has_spilled and rest > 0 and rest % spill_step == 0
      none => key >= @bytes.size or @bytes[key] < has_spilled
    }
  }

// How many references an object has.
pub spec fn Counts.of(self, object: Object) -> Int {
  opaque

  claim result >= 0

  Int(@bytes.get(u32(object)) else 0) % has_spilled + (@spilled.get(u32(object)) else 0)
}

pub fn Counts.new() -> Counts {
  claim every object: Object { result.of(object) == 0 }

  Counts {}
}

pub inline fn Counts.retain(edit self, object: Object) {
  claim every other: Object { @of(other) == (old self).of(other) + Int(other == object) }

  if u32(object) >= @bytes.size { @bytes.grow_to(Int(u32(object)) + 64, 0) }
  byte = @bytes[u32(object)]
  if byte % has_spilled == has_spilled - 1 { return @spill(object) }
  @bytes[u32(object)] = byte + 1
}

// Counts one reference fewer, and returns whether that was the last.
pub inline fn Counts.release(edit self, object: Object) -> Bool {
  claim every other: Object { @of(other) == (old self).of(other) - Int(other == object) }
  claim result == (@of(object) == 0)

  byte = @bytes[u32(object)] - 1
  if byte == has_spilled { @refill(object) } else { @bytes[u32(object)] = byte }
  byte == 0
}

// Adds 1 to a count whose byte is full.
fn Counts.spill(edit self, object: Object) {
  @spilled.get_or_insert(u32(object), 0) += spill_step
  @bytes[u32(object)] = has_spilled + spill_step
}

// Takes 1 from a count that has spilled, and has only 1 left in its byte.
fn Counts.refill(edit self, object: Object) {
  @spilled[u32(object)] -= spill_step
  is_back = @spilled[u32(object)] == 0
  if is_back { _ = @spilled.swap_remove(u32(object)) }
  @bytes[u32(object)] = if is_back { spill_step } else { has_spilled + spill_step }
}
