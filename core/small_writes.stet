// Which writes to a pipe are small, and so go in whole or not at all.

// The size of the largest small write. One that's larger than its pipe could never go in whole.
pub fn largest_small_write(capacity: Size, atomic_write: Size) -> Size {
  min(atomic_write, capacity)
}

// Returns how many of a write's unsent bytes go into a pipe that has this much room.
pub fn admitted(unsent: Size, room: Size, is_small: Bool) -> Size {
  if unsent <= room { unsent } else if is_small { 0 } else { room }
}
