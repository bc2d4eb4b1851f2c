// The one read that's asleep on an empty pipe, in 16 bytes.
import ./calls { Call, slot_of }

// The most that a lone read can want.
pub const max_lone_read = 1 << 32

// A read that sleeps wants at least one byte, so keeping its size less one lets 2^32 fit.
pub type LoneRead {
  wanted_less_one: u32,
  pub readonly slot: u32,    // Its process's slot, from which Sleepers can find the pid.
  pub readonly number: Int,  // Its call's number.
}

pub inline fn LoneRead.new(call: Call, wanted: Size) -> LoneRead {
  require 1 <= wanted <= max_lone_read

  LoneRead { wanted_less_one: u32(wanted - 1), slot: slot_of(call.pid), number: call.number }
}

// The size of the read's buffer.
pub inline fn LoneRead.wanted(self) -> Size { Int(@wanted_less_one) + 1 }
