// Which of a poll's entries are ready, and which sleeping polls a call has to wake.
import ./calls { Pid, PollEntry, Ready }
import ./files { Files }
import ./objects { Object, id_of, is_pipe_end, kind_of, nothing }
import ./pipe_state { End }
import ./pipes { Pipe, Pipes }
import ./polls { Interest, Poll }
import ./pool { Id }
import ./processes { Processes }

// The process and the number that a call has closed or replaced, if any.
pub type Closed = (Pid, Int)?

// Returns the ready entries of a living process's poll, in order.
pub fn ready_entries(
  processes: Processes,
  files: Files,
  pipes: Pipes,
  pid: Pid,
  entries: [PollEntry],
  closed: Closed = none,
) -> List<Ready> {
  var answer = List<Ready>()
  for index, entry in entries {
    if entry.fd < 0 { continue }
    object = if closed == (pid, entry.fd) { nothing } else { polled_object(processes, pid, entry) }
    ready = conditions(files, pipes, object, entry, index)
    if ready != (Ready { index }) { answer.push(ready) }
  }

  answer
}

inline fn polled_object(processes: Processes, pid: Pid, entry: PollEntry) -> Object {
  processes.get(pid, entry.fd) catch _ { panic("a poll's process is alive") }
}

fn conditions(files: Files, pipes: Pipes, object: Object, entry: PollEntry, index: Size) -> Ready {
  match kind_of(object) {
    :nothing => Ready { index, invalid: true }
    :file => {
      access = files.access(id_of(object))
      Ready {
        index,
        readable: entry.reading and access.can_read,
        writable: entry.writing and access.can_write,
      }
    }
    :read_end => {
      status = pipes.status(id_of(object))
      Ready { index, readable: entry.reading and status.has_bytes, hung_up: not status.has_writer }
    }
    :write_end => {
      status = pipes.status(id_of(object))
      writable = entry.writing and pipes.takes_small_writes(status)
      Ready { index, writable, broken: not status.has_reader }
    }
  }
}

// Describes a poll that's about to sleep. A file that isn't ready never will be, so only pipes give
// it interests.
pub fn sleeping_poll(processes: Processes, pid: Pid, entries: [PollEntry]) -> Poll {
  interests = entries.filter_map(entry => interest_in(polled_object(processes, pid, entry), entry))
  Poll { pid, entries, interests }
}

fn interest_in(object: Object, entry: PollEntry) -> Interest? {
  match kind_of(object) {
    :nothing | :file => none
    :read_end => Interest { pipe: id_of(object), end: :reading, wants_transfer: entry.reading }
    :write_end => Interest { pipe: id_of(object), end: :writing, wants_transfer: entry.writing }
  }
}

// Whether the entries that have this interest are ready.
fn is_met(pipes: Pipes, interest: Interest) -> Bool {
  status = pipes.status(interest.pipe)
  match interest.end {
    :reading => not status.has_writer or (interest.wants_transfer and status.has_bytes)
    :writing =>
      not status.has_reader or (interest.wants_transfer and pipes.takes_small_writes(status))
  }
}

// Ends a call that has changed one pipe.
pub inline fn wake_after_change(
  processes: Processes,
  files: Files,
  edit pipes: Pipes,
  id: Id<Pipe>,
) {
  if pipes.polls.watch(id) { wake_ready(processes, files, edit pipes, [id], closed: none) }
}

// Ends a call that has closed or replaced a number, which had `object` open.
pub fn wake_after_close(
  processes: Processes,
  files: Files,
  edit pipes: Pipes,
  pid: Pid,
  fd: Int,
  object: Object,
) {
  if kind_of(object) is :file {
    wake_ready(processes, files, edit pipes, [], closed: (pid, fd))
  } else if is_pipe_end(object) and pipes.polls.watch(id_of(object)) {
    wake_ready(processes, files, edit pipes, [id_of(object)], closed: (pid, fd))
  }
}

// Ends an exec or an exit, which has interrupted calls on some pipes, and closed the `unused`
// objects.
pub fn wake_after_program(
  processes: Processes,
  files: Files,
  edit pipes: Pipes,
  interrupted: [Id<Pipe>],
) {
  var changed = Set<Id<Pipe>>()
  for id in interrupted {
    if pipes.polls.watch(id) { changed.add(id) }
  }

  for object in processes.unused {
    if is_pipe_end(object) and pipes.polls.watch(id_of(object)) { changed.add(id_of(object)) }
  }

  wake_ready(processes, files, edit pipes, changed.keys(), closed: none)
}

// Wakes the polls that list the closed number, or are ready on a changed pipe, oldest first.
fn wake_ready(
  processes: Processes,
  files: Files,
  edit pipes: Pipes,
  changed: [Id<Pipe>],
  closed: Closed,
) {
  for number in due_polls(pipes, changed, closed) {
    // One that's due for several reasons is listed for each.
    poll = pipes.polls.get(number) else continue
    answer = ready_entries(processes, files, pipes, poll.pid, poll.entries, closed)
    pipes.wake_poll(number, :ready(answer))
  }
}

fn due_polls(pipes: Pipes, changed: [Id<Pipe>], closed: Closed) -> List<Int> {
  var due = List<Int>()
  if closed is some(descriptor) { pipes.polls.by_descriptor.collect(descriptor, edit due) }
  for pipe in changed {
    for end in End.all {
      for wants_transfer in [false, true] {
        interest = Interest { pipe, end, wants_transfer }
        if is_met(pipes, interest) { pipes.polls.by_interest.collect(interest, edit due) }
      }
    }
  }

  due.sort_by_int(number => number)
  due
}
