// The polls that are asleep, found by their process, by a number that they list, or by what they
// wait for on a pipe. So a call only visits the polls that it wakes.
import ./bits { Bits }
import ./calls { Pid, PollEntry }
import ./pipe_state { End }
import ./pipes { Pipe }
import ./pool { Id }
import ./watchers { Watchers }

// What an entry waits for at one end of a pipe. Entries with the same one are ready together.
// Without `wants_transfer`, it only waits for the other end to go.
pub data Interest { pipe: Id<Pipe>, end: End, wants_transfer: Bool }

pub data Poll { pid: Pid, entries: List<PollEntry>, interests: List<Interest> }

pub type Polls {
  asleep: Map<Int, Poll> = Map(),  // By the number of the call.
  by_process: Watchers<Pid> = Watchers.new(),
  pub readonly by_descriptor: Watchers<(Pid, Int)> = Watchers.new(),
  pub readonly by_interest: Watchers<Interest> = Watchers.new(),

  // Has a bit for each key of `by_interest`, so that a call on another pipe needn't search that.
  watched: Bits = Bits.new(),
}

fn Interest.bit(self) -> Size { first_bit(@pipe) + 2 * Int(@end) + Int(@wants_transfer) }
fn first_bit(id: Id<Pipe>) -> Size { 4 * Int(u32(id)) }

pub fn Polls.new() -> Polls { Polls {} }

pub fn Polls.is_empty(self) -> Bool { @asleep.is_empty() }

pub fn Polls.get(self, number: Int) -> read Poll? { @asleep.get(number) }

// Returns the numbers of a process's polls, newest first.
pub fn Polls.of_process(self, pid: Pid) -> List<Int> {
  var numbers = List<Int>()
  @by_process.collect(pid, edit numbers)
  numbers.sort_by_int(number => -number)
  numbers
}

// Whether any poll watches either end of a pipe.
pub inline fn Polls.watch(self, id: Id<Pipe>) -> Bool { not @is_empty() and @has_bit_for(id) }

fn Polls.has_bit_for(self, id: Id<Pipe>) -> Bool {
  first = first_bit(id)
  @watched.has(first)
    or @watched.has(first + 1)
    or @watched.has(first + 2)
    or @watched.has(first + 3)
}

pub fn Polls.add(edit self, number: Int, take poll: Poll) {
  @by_process.add(poll.pid, number)
  for entry in poll.entries {
    if entry.fd >= 0 { @by_descriptor.add((poll.pid, entry.fd), number) }
  }

  for interest in poll.interests {
    @by_interest.add(interest, number)
    @watched.add(interest.bit())
  }

  @asleep[number] = poll
}

// Removes a poll that's asleep, and returns its process.
pub fn Polls.remove(edit self, number: Int) -> Pid {
  poll = @asleep.swap_remove(number) else panic("a poll ended twice")
  @by_process.remove(poll.pid, number)
  for entry in poll.entries { @by_descriptor.remove((poll.pid, entry.fd), number) }
  for interest in poll.interests {
    if not @by_interest.remove(interest, number) { @watched.remove(interest.bit()) }
  }

  poll.pid
}
