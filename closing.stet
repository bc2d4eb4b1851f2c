// Closes descriptors and their objects, for `close`, `duplicate_to`, `exec` and `exit`.
//
// These take a kernel's fields and not the kernel, since its claims don't hold partway through.
part of fdtable

// Finishes an exec or an exit, once the process's table has dropped its numbers. It interrupts the
// process's calls, closes the objects that are now unused, and wakes the polls that are then ready.
inline fn end_program(
  tables: Processes,
  edit all_files: Files,
  edit all_pipes: Pipes,
  pid: Pid,
  tables_before: ProofOnly<Processes>,
) {
  proved require all_pipes.are_at_rest() and polls_are_at_rest(tables_before, all_files, all_pipes)
  proved require are_counted(tables_before, all_files, all_pipes) and tables_before.has(pid)
  proved require tables.only_changed(tables_before, pid) and tables.has_let_go(tables_before)
  claim all_pipes.are_at_rest() and polls_are_at_rest(tables, all_files, all_pipes)
  claim are_counted(tables, all_files, all_pipes) and all_files.is_part_of(old all_files)
  claim all_pipes.keeps_sleepers(old all_pipes)
  claim every id: Id<Pipe> { (old all_pipes).has(id) or not all_pipes.has(id) }
  claim every number: Int { all_pipes.polls.get(number)?.pid != pid }
  claim ends_others_reads(all_pipes, old all_pipes, tables_before, pid)
  claim any served: Pipes {
    served.interrupted_and_closed(old all_pipes, pid)
      and woke_ready_polls(tables, all_files, all_pipes, served, none)
  }

  changed = all_pipes.interrupt_all(pid)
  spec interrupted = all_pipes
  close_objects(edit all_files, edit all_pipes, tables.unused)
  proof all_pipes.then_closed(interrupted, old all_pipes, pid)
  proof still_waiting(all_pipes, old all_pipes, changed + pipes_of(tables.unused))
  spec served = all_pipes
  wake_after_program(tables, all_files, edit all_pipes, changed, proof_only(old all_pipes))
  proof ended_others_reads(all_pipes, served, interrupted, old all_pipes, tables_before, pid)
}

// Closes a descriptor, and returns what it had open, or `nothing`. It wakes no poll.
inline fn uninstall(
  edit tables: Processes,
  edit all_files: Files,
  edit all_pipes: Pipes,
  pid: Pid,
  fd: Int,
) -> Object fails Error {
  spec held = object_in((old tables).entry(pid, fd))
  proved require all_pipes.are_at_rest() and polls_are_at_rest(tables, all_files, all_pipes)
  proved require are_counted(tables, all_files, all_pipes)
  claim if (old tables).has(pid) { succeeds and result == held } else { fails }
  claim (held == nothing) == ((old tables).entry(pid, fd) is none)
  claim held != nothing
    or (identical(tables, old tables)
      and identical(all_files, old all_files)
      and identical(all_pipes, old all_pipes))
  claim tables.only_set(old tables, pid, fd, none) and are_counted(tables, all_files, all_pipes)
  claim have_only_shrunk(all_files, all_pipes, old all_files, old all_pipes)
  claim all_pipes.closed_end(old all_pipes, pipe_of(held))
  claim are_described(all_pipes.polls, tables, all_files, (pid, fd))
  claim are_waiting(all_pipes, if is_pipe_end(held) { [pipe_of(held)] } else { [] })
  claim is_watched_as(all_pipes.polls, (pid, fd), held)

  proof listed_is_watched(all_pipes.polls, tables, all_files, pid, fd)
  match tables.remove(pid, fd) {
    :was_free => nothing
    :still_used(object) => object
    :unused(object) => {
      close_object(edit all_files, edit all_pipes, object)
      object
    }
  }
}

// Closes an object that has lost its last descriptor.
inline fn close_object(edit all_files: Files, edit all_pipes: Pipes, object: Object) {
  proved require all_pipes.are_at_rest()
  claim have_closed(all_files, all_pipes, old all_files, old all_pipes, [object])
  claim all_pipes.closed_end(old all_pipes, pipe_of(object))

  match kind_of(object) {
    :file => all_files.close(id_of(object))
    :read_end => all_pipes.close(id_of(object), :reading)
    :write_end => all_pipes.close(id_of(object), :writing)
    :nothing => panic("a free number has nothing to close")
  }
}

inline fn close_objects(edit all_files: Files, edit all_pipes: Pipes, unused: [Object]) {
  proved require all_pipes.are_at_rest()
  claim have_closed(all_files, all_pipes, old all_files, old all_pipes, unused)

  for done, object in unused {
    invariant have_closed(all_files, all_pipes, old all_files, old all_pipes, unused[..done])

    spec between = all_pipes
    close_object(edit all_files, edit all_pipes, object)
    proof all_pipes.closed_in_turn(between, old all_pipes)
  }
}
