// The terms that Kernel's claims use, and the rules that hold of every kernel between calls.
part of fdtable

// An open file is kept, and an end of a pipe is open, just while some descriptor leads to it.
proof fn Kernel.keeps_what_is_held(self, kind: Kind, id: u32) {
  claim is_kept(@files, @pipes, kind, id) == @has_descriptor(kind, id)

  prove every pid: Pid {
    every fd: Int {
      if @processes.entry(pid, fd) is some(entry) { is_live(@files, @pipes, entry.object) }
    }
  } by {
    @processes.entry_is_counted(pid, fd)
  }

  if id < 1 << 30 and kind is not :nothing and not @has_descriptor(kind, id) {
    object = Object(u32(id * 4 + Int(kind)))
    @processes.unused_is_uncounted(object)
  }
}

// A pipe is kept just while a descriptor or a sleeping call uses it. A read only sleeps on an empty
// pipe, and the oldest write on a nearly full one that it doesn't fit in, while some process has a
// descriptor for the other end.
pub proof fn Kernel.keeps_used_pipes(self, id: u32) {
  spec state = @pipes.state(Id<Pipe>(id))
  spec has_reader = @has_descriptor(:read_end, id)
  spec has_writer = @has_descriptor(:write_end, id)
  spec room = @limits.pipe_capacity - state.held.size
  claim @pipes.has(Id<Pipe>(id)) == (has_reader or has_writer or state.has_sleepers())
  claim if state.reads.size > 0 { has_writer and state.held.size == 0 }
  claim if state.writes.size > 0 {
    has_reader and state.held.size > 0 and room < max(1, @limits.atomic_write)
  }

  claim if state.writes.first() is some(oldest) { oldest.bytes.size > room }
  claim room >= 0

  // Each end of the pipe is open just while it has a descriptor.
  @keeps_what_is_held(:read_end, id)
  @keeps_what_is_held(:write_end, id)
}

pub spec fn Kernel.has_process(self, pid: Pid) -> Bool { @processes.has(pid) }

// What a process has open at a number, if anything.
spec fn Kernel.entry(self, pid: Pid, fd: Int) -> Descriptor? { @processes.entry(pid, fd) }
spec fn Kernel.object_at(self, pid: Pid, fd: Int) -> Object { object_in(@entry(pid, fd)) }
spec fn pipe_of(object: Object) -> Id<Pipe> { id_of(object) }
spec fn file_of(object: Object) -> Id<OpenFile> { id_of(object) }

pub spec fn Kernel.is_open(self, pid: Pid, fd: Int) -> Bool { @entry(pid, fd) is not none }

// Whether a process has `fd` free, and every number from `from` up to it open.
pub spec fn Kernel.is_lowest_free(self, pid: Pid, fd: Int, from: Int) -> Bool {
  @has_process(pid)
    and from <= fd
    and not @is_open(pid, fd)
    and every lower in from..fd { @is_open(pid, lower) }
}

// Whether a process has every number open, from `from` up to the limit.
pub spec fn Kernel.is_full(self, pid: Pid, from: Int) -> Bool {
  @has_process(pid) and every fd in from..@limits.descriptors { @is_open(pid, fd) }
}

pub spec fn Kernel.has_at_most_one_free(self, pid: Pid) -> Bool {
  every fd in 0..@limits.descriptors { @is_open(pid, fd) or @is_full(pid, from: fd + 1) }
}

// Whether any number of any process leads to this open file, or to this end of a pipe.
spec fn Kernel.has_descriptor(self, kind: Kind, id: u32) -> Bool {
  any pid: Pid {
    any fd: Int {
      @entry(pid, fd) is some(entry)
        and kind_of(entry.object) == kind
        and u32(entry.object) / 4 == id
    }
  }
}

// Whether the kernel is keeping an open file, or takes an end of a pipe to have a descriptor.
spec fn is_kept(all_files: Files, all_pipes: Pipes, kind: Kind, id: u32) -> Bool {
  match kind {
    :nothing => false
    :file => all_files.has(Id<OpenFile>(id))
    :read_end => all_pipes.state(Id<Pipe>(id)).descriptors.has_reader
    :write_end => all_pipes.state(Id<Pipe>(id)).descriptors.has_writer
  }
}

spec fn is_live(all_files: Files, all_pipes: Pipes, object: Object) -> Bool {
  is_kept(all_files, all_pipes, kind_of(object), u32(object) / 4)
}

// Whether each id fits in an Object.
spec fn has_short_ids(all_files: Files, all_pipes: Pipes) -> Bool {
  (every id: Id<OpenFile> { u32(id) < 1 << 30 or not all_files.has(id) })
    and every id: Id<Pipe> { u32(id) < 1 << 30 or not all_pipes.has(id) }
}

// Whether one process's number now has this entry, and all other numbers have what they had.
spec fn Kernel.only_set(self, before: Kernel, pid: Pid, fd: Int, entry: Descriptor?) -> Bool {
  @processes.only_set(before.processes, pid, fd, entry)
}

// Whether the other processes, and their tables, are as they were.
spec fn Kernel.only_changed(self, before: Kernel, pid: Pid) -> Bool {
  @processes.only_changed(before.processes, pid)
}

spec fn Kernel.only_added(self, before: Kernel, pid: Pid) -> Bool {
  @has_process(pid) and not before.has_process(pid) and @only_changed(before, pid)
}

// Whether nothing differs, except where a table's next search for a free number starts.
spec fn Kernel.is_unchanged(self, before: Kernel) -> Bool {
  @processes.is_like(before.processes) and @has_objects_of(before)
}

spec fn Kernel.has_objects_of(self, before: Kernel) -> Bool {
  identical(@files, before.files) and identical(@pipes, before.pipes)
}

// Whether the tables, the pipes and the other open files are as they were.
spec fn Kernel.only_used_file(self, before: Kernel, file: Id<OpenFile>) -> Bool {
  @files.only_changed(before.files, file)
    and identical(@pipes, before.pipes)
    and identical(@processes, before.processes)
}

// Whether a call that closes descriptors has woken sleepers rightly, and has moved no position.
spec fn Kernel.only_closed(self, before: Kernel) -> Bool {
  @pipes.woke_rightly(before.pipes) and @files.is_part_of(before.files)
}

// Whether just these objects have been closed.
spec fn have_closed(
  all_files: Files,
  all_pipes: Pipes,
  files_before: Files,
  pipes_before: Pipes,
  closed: [Object],
) -> Bool {
  all_pipes.are_at_rest()
    and all_pipes.woke_rightly(pipes_before)
    and all_pipes.capacity == pipes_before.capacity
    and all_pipes.atomic_size == pipes_before.atomic_size
    and (every id: Id<Pipe> { pipes_before.has(id) or not all_pipes.has(id) })
    and all_files.is_part_of(files_before)
    and every object: Object {
      is_live(all_files, all_pipes, object)
        == (is_live(files_before, pipes_before, object) and closed.count_of(object) == 0)
    }
}
