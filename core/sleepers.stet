// Numbers the calls that sleep, remembers which pipe each is on, and holds their wakeups.
//
// Nearly every call is woken by its pipe, and only an interrupt has to find the pipe from the call.
// So a call that sleeps just adds to its process's log, and one that wakes leaves its entry there.
// The pipe knows whether an entry's call is still asleep.
import ./calls { Call, Pid, Wakeup, slot_of }
import ./queue { find_number }

// A log is swept when it has this many more entries that have ended than are asleep.
const sweep_margin = 16

pub data Entry<P: Plain> { number: Int, pipe: P }

type Log<P: Plain> { pid: Pid, asleep: Size = 0, entries: List<Entry<P>> }

// `logs` is indexed by the process's slot. A scheduler seldom has more than one wakeup to take, so
// the first is kept apart from the queue.
pub type Sleepers<P: Plain> {
  next_number: Int = 0,
  logs: List<Log<P>>,
  first: Wakeup? = none,
  later: Deque<Wakeup>,
  pub readonly slept_on: ProofOnly<List<P>>,  // The pipe of each call so far, by its number.
}
  claim @slept_on.size == @next_number

// The wakeups that haven't been taken, oldest first.
pub spec fn Sleepers.wakeups(self) -> List<Wakeup> {
  if @first is some(first) { [first] + @later.items() } else { @later.items() }
}

pub fn Sleepers.new() -> Sleepers<P> {
  Sleepers { logs: [], later: Deque(), slept_on: proof_only([]) }
}

// Numbers a call that's about to sleep on a pipe. `sweep` removes the entries that have ended.
pub inline fn Sleepers.add(edit self, pid: Pid, pipe: P, sweep: fn(edit List<Entry<P>>)) -> Call {
  if slot_of(pid) >= @logs.size { @add_logs(pid) }
  edit log = @logs[slot_of(pid)]
  if log.asleep == 0 {
    log.pid = pid
    log.entries.clear()
  } else if log.entries.size >= 2 * log.asleep + sweep_margin {
    sweep(edit log.entries)
  }

  number = @next_number
  @next_number += 1
  @slept_on = proof_only(@slept_on + [pipe])
  log.entries.push(Entry { number, pipe })
  log.asleep += 1
  Call { pid, number }
}

fn Sleepers.add_logs(edit self, pid: Pid) {
  @logs.grow_to(Int(slot_of(pid)) + 1, Log { pid, entries: [] })
}

// Names a call that's asleep, from its process's slot.
pub fn Sleepers.call(self, slot: u32, number: Int) -> Call { Call { pid: @logs[slot].pid, number } }

// Ends a call that has been taken off its pipe.
pub inline fn Sleepers.wake(edit self, take wakeup: Wakeup) {
  claim @wakeups() == (old self).wakeups() + [wakeup]

  edit log = @logs[slot_of(wakeup.call.pid)]
  log.asleep -= 1
  if log.asleep == 0 and log.entries.size > sweep_margin { log.entries = [] }
  if @first is none and @later.is_empty() { @first = wakeup } else { @later.push_back(wakeup) }
}

pub inline fn Sleepers.next_wakeup(edit self) -> Wakeup? {
  claim result == (old self).wakeups().first()
  claim @wakeups() == (old self).wakeups()[min(1, (old self).wakeups().size)..]

  if @first is not none { @first.take() } else { @later.pop_front() }
}

// Returns the pipe that a call slept on. It may return none if the call has ended.
pub fn Sleepers.pipe_of(self, call: Call) -> P? {
  log = try @logs.get(slot_of(call.pid))
  if log.pid != call.pid { return none }
  log.entries[try find_number(call.number, log.entries.size, i => log.entries[i].number)].pipe
}

// Whether a living process has a call asleep.
pub fn Sleepers.has_any(self, pid: Pid) -> Bool {
  @logs.get(slot_of(pid)) is some(log) and log.asleep > 0
}

// Removes a process's entries, and returns them oldest first.
pub fn Sleepers.take_entries(edit self, pid: Pid) -> List<Entry<P>> {
  @logs[slot_of(pid)].entries.take()
}
