// Laws that hold of every kernel between calls, which follow from Kernel's claims.
part of fdtable

// A pipe is kept just while a descriptor or a sleeping call uses it. A read only sleeps on an empty
// pipe, and the oldest write on a nearly full one that it doesn't fit in, while some process has a
// descriptor for the other end.
pub proof fn Kernel.keeps_used_pipes(self, id: u32) {
  spec state = @pipes.state(Id<Pipe>(id))
  spec has_reader = @has_descriptor(:read_end, id)
  spec has_writer = @has_descriptor(:write_end, id)
  spec room = state.capacity - state.held.size
  claim @pipes.has(Id<Pipe>(id)) == (has_reader or has_writer or state.has_sleepers())
  claim if state.reads.size > 0 { has_writer and state.held.size == 0 }
  claim if state.writes.size > 0 {
    has_reader and state.held.size > 0 and room < max(1, @limits.atomic_write)
  }

  claim if state.writes.first() is some(oldest) { oldest.bytes.size > room }
  claim room >= 0

  // Each end of the pipe is open just while it has a descriptor.
  @keeps_what_is_held(:read_end, id)
  @keeps_what_is_held(:write_end, id)
}

// No poll is asleep while one of its entries is ready.
pub proof fn Kernel.keeps_no_ready_poll(self, number: Int) {
  claim if @pipes.polls.get(number) is some(poll) { @answers(poll.pid, poll.entries, []) }

  if @pipes.polls.get(number) is some(poll) {
    waits_while_unready(poll, @processes, @files, @pipes)
  }
}

// Poll tells the truth, in an immediate answer or in a wakeup. By their own claims, `read` and
// `write` then neither sleep nor would block.
pub proof fn Kernel.ready_never_waits(
  self,
  pid: Pid,
  entries: [PollEntry],
  answer: [Ready],
  closed: Closed,
  size: Size,
) {
  require is_answer(answer, @processes, @files, @pipes, pid, entries, closed)
  claim every ready in answer {
    fd = entries[ready.index].fd
    (if ready.readable or ready.hung_up { not @read_waits(pid, fd) })
      and if ready.writable and @is_small(pid, fd, size) {
        @write_fits(pid, fd, size) and not @write_waits(pid, fd, size)
      }
  }
}
