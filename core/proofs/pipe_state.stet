// Lemmas about a pipe's state.
part of pipe_state

// A write that has put in its first bytes, with nobody ahead of it, goes on as if it had slept
// first.
pub proof fn partly_written(before: PipeState, number: Int, bytes: [u8], sent: Int) {
  require 0 <= sent <= bytes.size
    and (sent == 0 or before.writes.size == 0)
    and not before.is_broken()
  claim before.with_bytes(bytes[..sent])
    .with_write(number, bytes[sent..])
    .follows(before.with_write(number, bytes), [])
}

pub proof fn lacking_carries_on(state: PipeState, before: PipeState, number: Int) {
  require state.lacks_only(before, number)
  claim state.carries_on(before)
  claim every other: Int {
    state.sleeping(other) + Int(other == number) == before.sleeping(other)
  }
}

// Reads only sleep when nothing is unread, so a new capacity gives them no bytes.
pub proof fn resizing_keeps_bytes(
  before: PipeState,
  capacity: Int,
  woken: [Wakeup],
  after: PipeState,
) {
  require before.reads.size == 0 or (before.held.size == 0 and before.writes.size == 0)
  require after.follows(PipeState { ..before, capacity }, woken)
  claim before.is_broken() or after.unread() == before.unread()
}

pub proof fn follows_itself(state: PipeState) { claim state.follows(state, []) }

pub proof fn follows_in_turn(
  a: PipeState,
  first: [Wakeup],
  b: PipeState,
  second: [Wakeup],
  c: PipeState,
) {
  require b.follows(a, first) and c.follows(b, second)
  claim c.follows(a, first + second)
}
