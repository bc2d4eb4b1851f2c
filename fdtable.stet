// The descriptor layer of a simulated kernel: a table of descriptors for each process, which lead
// to in-memory files and pipes.
//
// Each method of Kernel is a system call, made for the process that it's given. Descriptors are
// plain Ints, so a simulated program's arguments can be passed on unchecked.
//
// No method waits. A read or a write that has to sleep returns `:asleep(call)`, and the kernel
// finishes it as part of some later call. After each call, a scheduler should take the finished
// ones from `next_wakeup`. A process may make more calls while one sleeps, as its threads would.

pub module

import ./core/calls
import ./core/errors
import ./core/files { Files }
import ./core/objects { Counts, Object, id_of, kind_of, nothing, object_of }
import ./core/pages { Pages }
import ./core/pipes { Pipes }
import ./core/processes { Processes }

pub type Error = errors.Error
pub type Access = files.Access
pub type Create = files.Create
pub type OpenOptions = files.OpenOptions
pub type Origin = files.Origin
pub type Pid = calls.Pid
pub type Call = calls.Call
pub type ReadResult = calls.ReadResult
pub type WriteResult = calls.WriteResult
pub type Outcome = calls.Outcome
pub type Wakeup = calls.Wakeup

// A descriptor has to fit in C's int.
pub type DescriptorLimit = Int where 0 <= it <= 1 << 31
pub type PipeCapacity = Size where it > 0

pub data Limits {
  descriptors: DescriptorLimit = 1 << 20,  // Each process's numbers are below this.
  pipe_capacity: PipeCapacity = 65_536,    // The most bytes that a pipe holds.

  // A write of up to this many bytes, if a pipe can hold them, is never split. This is PIPE_BUF.
  atomic_write: Size = 4096,
}

pub data PipeEnds { reader: Int, writer: Int }

// How many of each thing a kernel is keeping.
pub data Usage { processes: Int = 0, files: Int = 0, open_files: Int = 0, pipes: Int = 0 }

pub type Kernel {
  pub readonly limits: Limits,
  processes: Processes = Processes.new(),
  pages: Pages = Pages.new(),
  counts: Counts = Counts.new(),
  files: Files = Files.new(),
  pipes: Pipes,
}

pub fn Kernel.new(limits: Limits = Limits {}) -> Kernel {
  claim result.is_valid()

  Kernel { limits, pipes: Pipes.new(limits.pipe_capacity, limits.atomic_write) }
}

pub fn Kernel.usage(self) -> Usage {
  Usage {
    processes: @processes.count,
    files: @files.file_count(),
    open_files: @files.open_file_count(),
    pipes: @pipes.count(),
  }
}

// Starts a process that has no descriptors.
pub fn Kernel.spawn(edit self) -> Pid {
  tested claim if (old self).is_valid() { @is_valid() }

  @processes.add()
}

// Starts a child with a copy of the parent's table. Each of its descriptors has the same number
// and close-on-exec mark as the parent's, and shares its object and file position. The parent's
// sleeping calls aren't copied.
pub fn Kernel.fork(edit self, parent: Pid) -> Pid fails Error {
  tested claim if (old self).is_valid() { @is_valid() }

  @processes.add_child(
    parent,
    (edit table, edit child) => table.fork(edit @pages, edit @counts, edit child),
  )
}

// Starts a new program in a process, which interrupts its sleeping calls and then closes its
// close-on-exec descriptors.
pub fn Kernel.exec(edit self, pid: Pid) fails Error {
  tested claim if (old self).is_valid() { @is_valid() }

  edit table = @processes.table(pid)
  @pipes.interrupt_all(pid)
  var dropped = List<Object>()
  table.exec(edit @pages, edit dropped)
  for object in dropped { release(edit @counts, edit @files, edit @pipes, object) }
}

// Ends a process, which interrupts its sleeping calls and then closes all of its descriptors.
pub fn Kernel.exit(edit self, pid: Pid) fails Error {
  tested claim if (old self).is_valid() { @is_valid() }

  edit table = @processes.table(pid)
  @pipes.interrupt_all(pid)
  var dropped = List<Object>()
  table.clear(edit @pages, edit dropped)
  for object in dropped { release(edit @counts, edit @files, edit @pipes, object) }
  @processes.remove(pid)
}

// Returns a process's open descriptors, lowest first.
pub fn Kernel.descriptors(self, pid: Pid) -> List<Int> fails Error {
  var numbers = List<Int>()
  @processes.table(pid).each(@pages, number => numbers.push(number))
  numbers
}

// Opens a file at the lowest free number, with a position of its own that starts at 0.
pub fn Kernel.open(edit self, pid: Pid, name: Str, options: OpenOptions = OpenOptions {}) -> Int
    fails Error {
  tested claim if (old self).is_valid() { @is_valid() }
  tested claim if (old self).is_valid() and succeeds {
    (old self).is_lowest_free(pid, result, from: 0)
  }

  claim if succeeds { result < @limits.descriptors }
  tested claim if (old self).is_valid() and fails Error.too_many_open {
    (old self).is_full(pid, from: 0)
  }

  // The number is found first, so that a full table can't leave a file made or emptied.
  fd = @free_number(pid, 0)
  id = @files.open(name, options)
  @install_new(pid, fd, object_of(:file, id), options.close_on_exec)
  fd
}

// Removes a file's name. The file itself stays until nothing has it open.
pub fn Kernel.unlink(edit self, name: Str) fails Error { @files.unlink(name) }

// Makes a pipe. Its reader gets the lowest free number, and its writer the next.
pub fn Kernel.pipe(edit self, pid: Pid, close_on_exec: Bool = false) -> PipeEnds fails Error {
  tested claim if (old self).is_valid() { @is_valid() }
  tested claim if (old self).is_valid() and succeeds {
    (old self).is_lowest_free(pid, result.reader, from: 0)
  }

  tested claim if (old self).is_valid() and succeeds {
    (old self).is_lowest_free(pid, result.writer, from: result.reader + 1)
  }

  reader = @free_number(pid, 0)
  writer = @free_number(pid, reader + 1)
  id = @pipes.add()
  @install_new(pid, reader, object_of(:read_end, id), close_on_exec)
  @install_new(pid, writer, object_of(:write_end, id), close_on_exec)
  PipeEnds { reader, writer }
}

// Frees a descriptor's number. A call that's asleep on the descriptor carries on, and holds its end
// of the pipe open until it wakes.
pub fn Kernel.close(edit self, pid: Pid, fd: Int) fails Error {
  tested claim if (old self).is_valid() { @is_valid() }

  if not @uninstall(pid, fd) { fail Error.bad_descriptor }
}

// Makes another descriptor for what `fd` has open, at the lowest free number that's at least
// `at_least`. The two share a file position. This is dup, or fcntl's F_DUPFD.
pub fn Kernel.duplicate(
  edit self,
  pid: Pid,
  fd: Int,
  at_least: Int = 0,
  close_on_exec: Bool = false,
) -> Int fails Error {
  tested claim if (old self).is_valid() { @is_valid() }
  tested claim if (old self).is_valid() and succeeds {
    (old self).is_lowest_free(pid, result, from: at_least)
  }

  claim if succeeds { result < @limits.descriptors }
  tested claim if (old self).is_valid() and fails Error.too_many_open {
    (old self).is_full(pid, from: at_least)
  }

  object = @object(pid, fd)
  if not 0 <= at_least < @limits.descriptors { fail Error.invalid_argument }
  duplicate = @free_number(pid, at_least)
  @counts.retain(object)
  @install(pid, duplicate, object, close_on_exec)
  duplicate
}

// Makes `target` a duplicate of `fd` that isn't close-on-exec, and closes what it had open. If the
// two are the same number, it changes nothing. This is dup2.
pub fn Kernel.duplicate_to(edit self, pid: Pid, fd: Int, target: Int) fails Error {
  tested claim if (old self).is_valid() { @is_valid() }

  object = @object(pid, fd)
  if not 0 <= target < @limits.descriptors { fail Error.bad_descriptor }
  if target == fd { return }
  @counts.retain(object)
  _ = @uninstall(pid, target)
  @install(pid, target, object, close_on_exec: false)
}

// The mark belongs to one descriptor, and isn't shared with its duplicates.
pub fn Kernel.set_close_on_exec(edit self, pid: Pid, fd: Int, is_set: Bool) fails Error {
  tested claim if (old self).is_valid() { @is_valid() }

  _ = @object(pid, fd)
  @processes.table(pid).set_close_on_exec(edit @pages, edit @counts, fd, is_set)
}

pub fn Kernel.is_close_on_exec(self, pid: Pid, fd: Int) -> Bool fails Error {
  _ = @object(pid, fd)
  @processes.table(pid).is_close_on_exec(@pages, fd)
}

// Reads into the start of `buffer`. It sleeps if a pipe is empty and still has a writer, and its
// bytes then come in the wakeup.
pub fn Kernel.read(edit self, pid: Pid, fd: Int, edit buffer: [u8]) -> ReadResult fails Error {
  object = @object(pid, fd)
  match kind_of(object) {
    :nothing => fail Error.bad_descriptor
    :file => {
      count = @files.read(id_of(object), edit buffer)
      if count == 0 and not buffer.is_empty() { :end } else { :got(count) }
    }
    :read_end => @pipes.read(pid, id_of(object), edit buffer)
    :write_end => fail Error.not_readable
  }
}

// Writes all of `bytes`. It sleeps if some don't fit in a pipe, until they've all gone in.
pub fn Kernel.write(edit self, pid: Pid, fd: Int, bytes: [u8]) -> WriteResult fails Error {
  object = @object(pid, fd)
  match kind_of(object) {
    :nothing => fail Error.bad_descriptor
    :file => {
      @files.write(id_of(object), bytes)
      :wrote(bytes.size)
    }
    :write_end => @pipes.write(pid, id_of(object), bytes)
    :read_end => fail Error.not_writable
  }
}

// Returns the next sleeping call that has ended, in the order they ended. Each is returned once.
pub inline fn Kernel.next_wakeup(edit self) -> Wakeup? { @pipes.next_wakeup() }

// Cuts a sleeping call short, as a signal does, so that it wakes with `:interrupted`. Returns false
// if the call has already ended, and its own wakeup then stands.
pub fn Kernel.interrupt(edit self, call: Call) -> Bool { @pipes.interrupt(call) }

// Moves a file's position, and returns the new one. It may be past the end, and a write there
// leaves a gap that reads as zeros.
pub fn Kernel.seek(
  edit self,
  pid: Pid,
  fd: Int,
  offset: Int,
  from: Origin = :start,
) -> ignorable Int fails Error {
  object = @object(pid, fd)
  if kind_of(object) is not :file { fail Error.not_seekable }
  @files.seek(id_of(object), offset, from)
}

// Whether the tables agree with their bitmaps and pages. Every kernel that a caller can have is
// valid.
pub spec fn Kernel.is_valid(self) -> Bool { @processes.agree_with(@pages) }

// Whether a process has `fd` free, and every number from `from` up to it open.
pub spec fn Kernel.is_lowest_free(self, pid: Pid, fd: Int, from: Int) -> Bool {
  @processes.get(pid) is some(table)
    and from <= fd
    and table.get(@pages, fd) == nothing
    and every lower in from..fd { table.get(@pages, lower) != nothing }
}

// Whether a process has every number open, from `from` up to the limit.
pub spec fn Kernel.is_full(self, pid: Pid, from: Int) -> Bool {
  @processes.get(pid) is some(table)
    and every fd in from..@limits.descriptors { table.get(@pages, fd) != nothing }
}

inline fn Kernel.object(self, pid: Pid, fd: Int) -> Object fails Error {
  object = @processes.table(pid).get(@pages, fd)
  if object == nothing { fail Error.bad_descriptor }
  object
}

// Returns a process's lowest free number that's at least `from`, and leaves it free.
inline fn Kernel.free_number(edit self, pid: Pid, from: Size) -> Size fails Error {
  number = @processes.table(pid).lowest_free(@pages, from)
  if number >= @limits.descriptors { fail Error.too_many_open }
  number
}

// Points a free number at an object that already counts it.
inline fn Kernel.install(edit self, pid: Pid, fd: Size, object: Object, close_on_exec: Bool)
    fails Error {
  @processes.table(pid).put(edit @pages, edit @counts, fd, object, close_on_exec)
}

inline fn Kernel.install_new(edit self, pid: Pid, fd: Size, object: Object, close_on_exec: Bool)
    fails Error {
  @counts.start(object)
  @install(pid, fd, object, close_on_exec)
}

// Closes a descriptor, and returns false if it wasn't open.
inline fn Kernel.uninstall(edit self, pid: Pid, fd: Int) -> Bool fails Error {
  object = @processes.table(pid).remove(edit @pages, edit @counts, fd)
  if object == nothing { return false }
  release(edit @counts, edit @files, edit @pipes, object)
  true
}

// Drops one reference to an object, and closes it if that was the last.
inline fn release(
  edit counts: Counts,
  edit all_files: Files,
  edit all_pipes: Pipes,
  object: Object,
) {
  if not counts.release(object) { return }
  match kind_of(object) {
    :file => all_files.close(id_of(object))
    :read_end => all_pipes.close(id_of(object), :reading)
    :write_end => all_pipes.close(id_of(object), :writing)
    :nothing => panic("a free number has nothing to release")
  }
}
