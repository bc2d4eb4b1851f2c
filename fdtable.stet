// The descriptor layer of a simulated kernel: a table of descriptors for each process, which lead
// to in-memory files and pipes.
//
// Each method of Kernel is a system call, made for the process that it's given. Descriptors are
// plain Ints, so a simulated program's arguments can be passed on unchecked.
//
// No method waits. A read, write or poll that has to sleep returns `:asleep(call)`, and the kernel
// finishes it as part of some later call. After each call, a scheduler should take the finished
// ones from `next_wakeup`. A process may make more calls while one sleeps, as its threads would.
//
// A method's claims are its promise, and its body follows them. rules.stet defines their terms.

pub module

part closing, rules, laws, core/proofs/fdtable

import ./core/bits { Bits }
import ./core/calls
import ./core/errors
import ./core/files { Files, OpenFile }
import ./core/objects {
  Descriptor, Kind, Object, after_exec, id_of, is_pipe_end, kind_of, nothing, object_in, object_of,
}
import ./core/pipe_state { Descriptors, PipeState, empty_pipe, is_told_end }
import ./core/pipes { Pipe, Pipes }
import ./core/poll_rules {
  are_described, are_waiting, is_answer, is_watched_as, pipes_of, polls_are_at_rest,
  woke_ready_polls,
}
import ./core/pool { Id }
import ./core/processes { Processes }
import ./core/readiness {
  Closed, listed_is_watched, ready_entries, sleeping_poll, still_described, still_waiting,
  waits_while_unready, wake_after_change, wake_after_close, wake_after_program,
}

pub type Error = errors.Error
pub type Access = files.Access
pub type Create = files.Create
pub type OpenOptions = files.OpenOptions
pub type Origin = files.Origin
pub type Pid = calls.Pid
pub type Call = calls.Call
pub type ReadResult = calls.ReadResult
pub type WriteResult = calls.WriteResult
pub type PollEntry = calls.PollEntry
pub type Ready = calls.Ready
pub type PollResult = calls.PollResult
pub type Outcome = calls.Outcome
pub type Wakeup = calls.Wakeup
pub type PipeCapacity = pipe_state.PipeCapacity

// A descriptor has to fit in C's int.
pub type DescriptorLimit = Int where 0 <= it <= 1 << 31

// The most that `set_pipe_capacity` accepts, unless a new pipe holds more.
const max_set_capacity = 1 << 31

pub data Limits {
  descriptors: DescriptorLimit = 1 << 20,  // Each process's numbers are below this.
  pipe_capacity: PipeCapacity = 65_536,    // The most bytes that a new pipe holds.

  // A write of up to this many bytes, if a pipe can hold them, is never split. This is PIPE_BUF.
  atomic_write: Size = 4096,
}

pub data PipeEnds { reader: Int, writer: Int }

// How many of each thing a kernel is keeping.
pub data Usage { processes: Int = 0, files: Int = 0, open_files: Int = 0, pipes: Int = 0 }

pub type Kernel {
  pub readonly limits: Limits,
  processes: Processes = Processes.new(),
  files: Files = Files.new(),
  pipes: Pipes,

  // The objects that are in non-blocking mode. A freed one's bit stays until its id is used again.
  non_blocking: Bits = Bits.new(),
}
  // An open file, or an end of a pipe, is open just while its count says that it has a descriptor.
  claim are_counted(@processes, @files, @pipes)
  claim has_short_ids(@files, @pipes)

  // No call sleeps that could go on, and a pipe is kept just while it has a descriptor.
  claim @pipes.are_at_rest()
  claim @pipes.initial_capacity == @limits.pipe_capacity
  claim @pipes.atomic_write == @limits.atomic_write

  // The limits never change, so a capacity that a pipe has had is never out of range.
  claim every id: Id<Pipe> {
    if @pipes.has(id) { is_in_range(@pipes.state(id).capacity, @limits) }
  }

  // No sleeping poll is ready. See `keeps_no_ready_poll` in laws.stet.
  claim polls_are_at_rest(@processes, @files, @pipes)

  // A call that slept wakes just once.
  claim every pub method except [next_wakeup] { @pipes.wakes_each_once(old @pipes) }

  // A read or a write that slept always belongs to the process that made it.
  claim every pub method { @pipes.keeps_callers(old @pipes) }

  // A small write that's asleep stays small, and goes in whole or not at all.
  claim every pub method { @pipes.keeps_writes(old @pipes) }

  // A refused call changes nothing.
  claim every pub method {
    if fails { @is_unchanged(old self) }
  }
  claim every pub method { @limits == old @limits }

  // No other call changes a mode, or what a sleeping poll lists.
  claim every pub method except [open, pipe, set_non_blocking] {
    identical(@non_blocking, old @non_blocking)
  }
  claim every pub method except [poll] { @pipes.polls.is_part_of(old @pipes.polls) }

  // A pipe keeps its capacity for as long as it lasts, unless it's given another.
  claim every pub method except [pipe, set_pipe_capacity] { @pipes.keeps_capacities(old @pipes) }

pub fn Kernel.new(limits: Limits = Limits {}) -> Kernel {
  claim result.limits == limits and every pid: Pid { not result.has_process(pid) }

  Kernel { limits, pipes: Pipes.new(limits.pipe_capacity, limits.atomic_write) }
}

pub fn Kernel.usage(self) -> Usage {
  Usage {
    processes: @processes.count,
    files: @files.file_count(),
    open_files: @files.open_file_count(),
    pipes: @pipes.count(),
  }
}

// Starts a process that has no descriptors.
pub fn Kernel.spawn(edit self) -> Pid {
  claim @only_added(old self, result)
  claim every fd: Int { @entry(result, fd) is none }
  claim @has_objects_of(old self)

  @processes.spawn()
}

// Starts a child with a copy of the parent's table. Each of its descriptors has the same number
// and close-on-exec mark as the parent's, and shares its object and file position. The parent's
// sleeping calls aren't copied.
pub fn Kernel.fork(edit self, parent: Pid) -> Pid fails Error {
  claim succeeds == (old self).has_process(parent)
  claim if succeeds { @only_added(old self, result) }
  claim if succeeds {
    every fd: Int { @entry(result, fd) == (old self).entry(parent, fd) }
  }

  claim @has_objects_of(old self)

  @processes.fork(parent)
}

// Starts a new program in a process, which interrupts its sleeping calls and then closes its
// close-on-exec descriptors.
pub fn Kernel.exec(edit self, pid: Pid) fails Error {
  claim succeeds == (old self).has_process(pid)
  claim if succeeds { @has_process(pid) and @only_changed(old self, pid) }
  claim every fd: Int { @entry(pid, fd) == after_exec((old self).entry(pid, fd)) }
  claim if succeeds { @only_ended_program(old self, pid) and @has_no_polls(pid) }
  claim if succeeds { ends_others_reads(@pipes, old @pipes, old @processes, pid) }

  @processes.exec(pid)
  end_program(@processes, edit @files, edit @pipes, pid, proof_only(old @processes))
}

// Ends a process, which interrupts its sleeping calls and then closes all of its descriptors.
pub fn Kernel.exit(edit self, pid: Pid) fails Error {
  claim succeeds == (old self).has_process(pid)
  claim if succeeds { not @has_process(pid) and @only_changed(old self, pid) }
  claim if succeeds { @only_ended_program(old self, pid) and @has_no_polls(pid) }
  claim if succeeds { ends_others_reads(@pipes, old @pipes, old @processes, pid) }

  @processes.exit(pid)
  end_program(@processes, edit @files, edit @pipes, pid, proof_only(old @processes))
}

// Returns a process's open descriptors, lowest first.
pub fn Kernel.descriptors(self, pid: Pid) -> List<Int> fails Error {
  var numbers = List<Int>()
  @processes.each(pid, number => numbers.push(number))
  numbers
}

// Opens a file at the lowest free number, with a position of its own that starts at 0.
pub fn Kernel.open(edit self, pid: Pid, name: Str, options: OpenOptions = OpenOptions {}) -> Int
    fails Error {
  claim if succeeds { (old self).is_lowest_free(pid, result, from: 0) }
  claim if succeeds { result < @limits.descriptors }
  claim (fails Error.too_many_open) == (old self).is_full(pid, from: 0)
  claim if succeeds {
    @entry(pid, result) is some(entry)
      and kind_of(entry.object) is :file
      and entry.close_on_exec == options.close_on_exec
      and @only_set(old self, pid, result, entry)
  }

  // No other descriptor shares its position.
  claim if succeeds {
    file = file_of(@object_at(pid, result))
    not (old self).has_descriptor(:file, u32(file))
      and @files.position(file) == 0
      and @files.only_changed(old @files, file)
  }

  claim if succeeds {
    @only_set_mode(old self, [@object_at(pid, result)], options.non_blocking)
  }

  claim identical(@pipes, old @pipes)

  // A process that has a number free can always create a file.
  claim if options.create is :if_missing and options.access.can_write and fails {
    not @has_process(pid) or fails Error.too_many_open
  }

  // The number is found first, so that a full table can't leave a file made or emptied.
  fd = @free_number(pid, 0)
  id = @files.open(name, options)
  proof { (old self).keeps_what_is_held(:file, u32(id)) }
  @processes.put(pid, fd, object_of(:file, id), options.close_on_exec)
  @non_blocking.set(u32(object_of(:file, id)), options.non_blocking)
  proof still_described(@pipes.polls, @processes, @files, old @processes, old @files)
  fd
}

// Removes a file's name. The file itself stays until nothing has it open.
pub fn Kernel.unlink(edit self, name: Str) fails Error {
  claim identical(@processes, old @processes) and identical(@pipes, old @pipes)
  claim @files.is_part_of(old @files)

  @files.unlink(name)
}

// Makes a pipe. Its reader gets the lowest free number, and its writer the next.
pub fn Kernel.pipe(
  edit self,
  pid: Pid,
  close_on_exec: Bool = false,
  non_blocking: Bool = false,
) -> PipeEnds fails Error {
  claim if succeeds { (old self).is_lowest_free(pid, result.reader, from: 0) }
  claim if succeeds {
    (old self).is_lowest_free(pid, result.writer, from: result.reader + 1)
  }

  claim if succeeds { result.writer < @limits.descriptors }

  // It's only refused to a living process if that hasn't two numbers free.
  claim if fails and (old self).has_process(pid) {
    fails Error.too_many_open and (old self).has_at_most_one_free(pid)
  }

  claim if succeeds {
    @entry(pid, result.reader) is some(reader)
      and @entry(pid, result.writer) is some(writer)
      and kind_of(reader.object) is :read_end
      and kind_of(writer.object) is :write_end
      and pipe_of(reader.object) == pipe_of(writer.object)
      and reader.close_on_exec == close_on_exec
      and writer.close_on_exec == close_on_exec
  }

  claim if succeeds {
    @only_changed(old self, pid) and every fd: Int {
      fd == result.reader or fd == result.writer or @entry(pid, fd) == (old self).entry(pid, fd)
    }
  }

  // The pipe is a new one, and is empty, with the kernel's capacity.
  claim if succeeds {
    id = pipe_of(@object_at(pid, result.reader))
    not (old @pipes).has(id)
      and @pipes.only_set(old @pipes, id, empty_pipe(Descriptors {}, @limits.pipe_capacity))
  }

  claim if succeeds {
    @only_set_mode(
      old self,
      [@object_at(pid, result.reader), @object_at(pid, result.writer)],
      non_blocking,
    )
  }

  claim identical(@files, old @files)

  reader = @free_number(pid, 0)
  writer = @free_number(pid, reader + 1)
  id = @pipes.add()
  @processes.put(pid, reader, object_of(:read_end, id), close_on_exec)
  @processes.put(pid, writer, object_of(:write_end, id), close_on_exec)
  @non_blocking.set(u32(object_of(:read_end, id)), non_blocking)
  @non_blocking.set(u32(object_of(:write_end, id)), non_blocking)
  proof still_described(@pipes.polls, @processes, @files, old @processes, old @files)
  PipeEnds { reader, writer }
}

// Frees a descriptor's number. A read or a write that's asleep on the descriptor carries on, and
// holds its end of the pipe open until it wakes. A poll that lists it wakes with that entry
// invalid.
pub fn Kernel.close(edit self, pid: Pid, fd: Int) fails Error {
  claim succeeds == (old self).is_open(pid, fd)
  claim @only_set(old self, pid, fd, none)

  // If that was an end's last descriptor, the other end's sleepers are told so. No other pipe is
  // touched.
  claim if succeeds { @only_closed_number(old self, pid, fd) }

  closed = uninstall(edit @processes, edit @files, edit @pipes, pid, fd)
  if closed == nothing { fail Error.bad_descriptor }
  wake_after_close(@processes, @files, edit @pipes, pid, fd, closed, proof_only(old @pipes))
}

// Makes another descriptor for what `fd` has open, at the lowest free number that's at least
// `at_least`. The two share a file position. This is dup, or fcntl's F_DUPFD.
pub fn Kernel.duplicate(
  edit self,
  pid: Pid,
  fd: Int,
  at_least: Int = 0,
  close_on_exec: Bool = false,
) -> Int fails Error {
  spec is_allowed = (old self).is_open(pid, fd) and 0 <= at_least < old @limits.descriptors
  spec duplicated = Descriptor { object: (old self).object_at(pid, fd), close_on_exec }
  claim if succeeds { (old self).is_lowest_free(pid, result, from: at_least) }
  claim if succeeds {
    result < @limits.descriptors and @only_set(old self, pid, result, duplicated)
  }

  claim succeeds == (is_allowed and not (old self).is_full(pid, from: at_least))
  claim (fails Error.too_many_open) == (is_allowed and (old self).is_full(pid, from: at_least))
  claim @has_objects_of(old self)

  object = @object(pid, fd)
  if not 0 <= at_least < @limits.descriptors { fail Error.invalid_argument }
  duplicate = @free_number(pid, at_least)
  @processes.put(pid, duplicate, object, close_on_exec)
  duplicate
}

// Makes `target` a duplicate of `fd` that isn't close-on-exec, and closes what it had open. If the
// two are the same number, it changes nothing. This is dup2.
pub fn Kernel.duplicate_to(edit self, pid: Pid, fd: Int, target: Int) fails Error {
  spec duplicated = Descriptor { object: (old self).object_at(pid, fd), close_on_exec: false }
  claim succeeds == ((old self).is_open(pid, fd) and 0 <= target < @limits.descriptors)
  claim if succeeds and target != fd { @only_set(old self, pid, target, duplicated) }
  claim if target == fd { identical(self, old self) }
  claim if succeeds and target != fd { @only_closed_number(old self, pid, target) }

  object = @object(pid, fd)
  if not 0 <= target < @limits.descriptors { fail Error.bad_descriptor }
  if target == fd { return }
  closed = uninstall(edit @processes, edit @files, edit @pipes, pid, target)
  proof @processes.entry_is_counted(pid, fd)
  @processes.put(pid, target, object, close_on_exec: false)
  wake_after_close(@processes, @files, edit @pipes, pid, target, closed, proof_only(old @pipes))
}

// The mark belongs to one descriptor, and isn't shared with its duplicates.
pub fn Kernel.set_close_on_exec(edit self, pid: Pid, fd: Int, is_set: Bool) fails Error {
  spec marked = Descriptor { object: (old self).object_at(pid, fd), close_on_exec: is_set }
  claim succeeds == (old self).is_open(pid, fd)
  claim if succeeds { @only_set(old self, pid, fd, marked) }
  claim @has_objects_of(old self)

  _ = @object(pid, fd)
  @processes.set_close_on_exec(pid, fd, is_set)
}

pub fn Kernel.is_close_on_exec(self, pid: Pid, fd: Int) -> Bool fails Error {
  claim if @entry(pid, fd) is some(entry) {
    succeeds and result == entry.close_on_exec
  } else {
    fails
  }

  _ = @object(pid, fd)
  @processes.is_close_on_exec(pid, fd)
}

// The mode belongs to an open file or to one end of a pipe, so duplicated and inherited descriptors
// share it. Calls that are already asleep stay so. This is O_NONBLOCK.
pub fn Kernel.set_non_blocking(edit self, pid: Pid, fd: Int, is_set: Bool) fails Error {
  claim succeeds == (old self).is_open(pid, fd)
  claim if succeeds { @only_set_mode(old self, [@object_at(pid, fd)], is_set) }
  claim identical(@processes, old @processes) and @has_objects_of(old self)

  @non_blocking.set(u32(@object(pid, fd)), is_set)
}

pub fn Kernel.is_non_blocking(self, pid: Pid, fd: Int) -> Bool fails Error {
  claim if @is_open(pid, fd) { succeeds and result == @has_mode_on(pid, fd) } else { fails }

  @non_blocking.has(u32(@object(pid, fd)))
}

// Returns the most bytes that a pipe holds, given either of its ends. This is F_GETPIPE_SZ.
pub fn Kernel.pipe_capacity(self, pid: Pid, fd: Int) -> Size fails Error {
  claim if @has_pipe_at(pid, fd) { succeeds and result == @capacity_at(pid, fd) } else { fails }

  @pipes.status(@pipe_at(pid, fd)).capacity
}

// Changes one pipe's capacity at once, and wakes the writes and polls that then have room. The size
// can be from 1 to 2^31, or to the kernel's capacity if that's larger. It fails with
// `:pipe_too_full` if the pipe holds more bytes than that, and with `:would_split` if a small write
// that's asleep would stop being small. This is F_SETPIPE_SZ, with no rounding.
pub fn Kernel.set_pipe_capacity(edit self, pid: Pid, fd: Int, capacity: Int) fails Error {
  spec id = pipe_of((old self).object_at(pid, fd))
  spec was = (old @pipes).state(id)
  claim if not (old self).has_process(pid) {
    fails Error.no_such_process
  } else if not (old self).has_pipe_at(pid, fd) {
    fails Error.bad_descriptor or fails Error.not_a_pipe
  } else if not is_in_range(capacity, @limits) {
    fails Error.invalid_argument
  } else if capacity < was.held.size {
    fails Error.pipe_too_full
  } else if was.has_write_to_split(capacity, @limits.atomic_write) {
    fails Error.would_split
  } else {
    succeeds and @capacity_at(pid, fd) == capacity
  }

  claim if succeeds {
    any after: Pipes {
      after.set_and_woke(old @pipes, id, PipeState { ..was, capacity })
        and @then_judged(after, old self, none)
    }
  }

  // It loses no byte that can still be read, and touches no other pipe.
  claim was.is_broken() or @pipes.state(id).unread() == was.unread()
  claim @pipes.only_changed_among(old @pipes, [id]) and @pipes.has_calls_of(old @pipes)
  claim identical(@processes, old @processes) and identical(@files, old @files)

  pipe = @pipe_at(pid, fd)
  largest = max(max_set_capacity, @limits.pipe_capacity)
  if not 1 <= capacity <= largest { fail Error.invalid_argument }
  @pipes.set_capacity(pipe, capacity)
  wake_after_change(@processes, @files, edit @pipes, pipe, proof_only(old @pipes))
}

// Reads into the start of `buffer`. It sleeps if a pipe is empty and still has a writer, and its
// bytes then come in the wakeup. In non-blocking mode, it fails with `:would_block` instead.
pub fn Kernel.read(edit self, pid: Pid, fd: Int, edit buffer: [u8]) -> ReadResult fails Error {
  spec source = (old self).object_at(pid, fd)
  spec id = pipe_of(source)
  spec was = (old @pipes).state(id)
  spec waits = buffer.size > 0 and (old self).read_waits(pid, fd)
  claim identical(@processes, old @processes)
  claim if fails { buffer == old buffer }
  claim if succeeds { kind_of(source) is :file | :read_end }
  claim if succeeds and result is :asleep(_) { waits and not @has_mode_on(pid, fd) }
  claim (fails Error.would_block) == (waits and @has_mode_on(pid, fd))
  claim if kind_of(source) is :read_end and not (fails Error.would_block) {
    succeeds
      and identical(@files, old @files)
      and if buffer.is_empty() {
        result == :got(0) and identical(@pipes, old @pipes)
      } else {
        any after: Pipes {
          after.has_read(old @pipes, id, result, buffer) and @then_judged(after, old self, none)
        }
      }
  }

  // It sees the end just when the pipe is drained, and no process or sleeping call can write.
  claim if kind_of(source) is :read_end and not buffer.is_empty() and succeeds {
    (result is :end)
      == (was.held.size == 0
        and was.writes.size == 0
        and not (old self).has_descriptor(:write_end, u32(id)))
  } by {
    (old self).keeps_what_is_held(:write_end, u32(id))
  }

  claim if succeeds and result is :asleep(call) {
    @pipes.added_call(old @pipes, pid, id, call)
  } else {
    @pipes.has_calls_of(old @pipes)
  }

  claim if kind_of(source) is :file { @only_used_file(old self, file_of(source)) }
  claim if kind_of(source) is :file and succeeds and result is :got(count) {
    @files.position(file_of(source)) == (old @files).position(file_of(source)) + count
  }

  object = @object(pid, fd)
  match kind_of(object) {
    :nothing => fail Error.bad_descriptor
    :file => {
      count = @files.read(id_of(object), edit buffer)
      if count == 0 and not buffer.is_empty() { :end } else { :got(count) }
    }
    :read_end => {
      if @non_blocking.has(u32(object)) and buffer.size > 0 and @pipes.blocks_reads(id_of(object)) {
        fail Error.would_block
      }

      answer = @pipes.read(pid, id_of(object), edit buffer)
      if answer is :got(count) and count > 0 {
        wake_after_change(@processes, @files, edit @pipes, id_of(object), proof_only(old @pipes))
      }

      answer
    }
    :write_end => fail Error.not_readable
  }
}

// Writes all of `bytes`. It sleeps if some don't fit in a pipe, until they've all gone in.
//
// In non-blocking mode, it returns how many there was room for, or fails with `:would_block` if
// none can go in. It still doesn't split a small write, which is one within both of the pipe's
// limits.
pub fn Kernel.write(edit self, pid: Pid, fd: Int, bytes: [u8]) -> WriteResult fails Error {
  spec target = (old self).object_at(pid, fd)
  spec id = pipe_of(target)
  spec was = (old @pipes).state(id)
  spec room = was.capacity - was.held.size
  spec is_on = (old self).has_mode_on(pid, fd)
  spec offered = if is_on and 0 < room < bytes.size { bytes[..room] } else { bytes }
  claim if succeeds and result is :asleep(_) {
    not is_on and not (old self).write_fits(pid, fd, bytes.size)
  }

  claim (fails Error.would_block) == (is_on and (old self).write_waits(pid, fd, bytes.size))
  claim identical(@processes, old @processes)
  claim if succeeds { kind_of(target) is :file | :write_end }
  claim if kind_of(target) is :write_end and succeeds {
    identical(@files, old @files)
      and if bytes.is_empty() {
        result == :wrote(0) and identical(@pipes, old @pipes)
      } else {
        any after: Pipes {
          after.has_written(old @pipes, id, result, offered)
            and after.wrote_truly(old @pipes, id, offered)
            and @then_judged(after, old self, none)
        }
      }
  }

  // It's broken just when no process or sleeping call can read.
  claim if kind_of(target) is :write_end {
    can_read = (old self).has_descriptor(:read_end, u32(id)) or was.reads.size > 0
    if bytes.is_empty() or can_read {
      succeeds or fails Error.would_block
    } else {
      fails Error.broken_pipe
    }
  } by {
    (old self).keeps_what_is_held(:read_end, u32(id))
  }

  claim if succeeds and result is :asleep(call) {
    @pipes.added_call(old @pipes, pid, id, call)
  } else {
    @pipes.has_calls_of(old @pipes)
  }

  claim if kind_of(target) is :file { @only_used_file(old self, file_of(target)) }

  object = @object(pid, fd)
  match kind_of(object) {
    :nothing => fail Error.bad_descriptor
    :file => {
      @files.write(id_of(object), bytes)
      :wrote(bytes.size)
    }
    :write_end => {
      var count = bytes.size
      if @non_blocking.has(u32(object)) { count = @pipes.admit(id_of(object), bytes.size) }
      answer = @pipes.write(pid, id_of(object), bytes[..count])
      if count > 0 {
        wake_after_change(@processes, @files, edit @pipes, id_of(object), proof_only(old @pipes))
      }

      answer
    }
    :read_end => fail Error.not_writable
  }
}

// Returns the entries that are ready, in order, and moves no bytes. If none is, it sleeps until a
// later call ends with some ready, unless it's asked for an `immediate` answer.
pub fn Kernel.poll(edit self, pid: Pid, entries: [PollEntry], immediate: Bool = false) -> PollResult
    fails Error {
  claim succeeds == (old self).has_process(pid)
  claim identical(@processes, old @processes) and identical(@files, old @files)
  claim if succeeds {
    match result {
      :ready(found) => @answers(pid, entries, found)
        and (immediate or found.size > 0)
        and identical(self, old self)
      :asleep(call) => @answers(pid, entries, [])
        and not immediate
        and @only_added_poll(old self, call, pid, entries)
    }
  }

  if not @processes.has(pid) { fail Error.no_such_process }
  answer = ready_entries(@processes, @files, @pipes, pid, entries)
  if immediate or not answer.is_empty() { return :ready(answer) }
  poll = sleeping_poll(@processes, pid, entries)
  proof waits_while_unready(poll, @processes, @files, @pipes)
  :asleep(@pipes.sleep_polling(poll))
}

// Returns the next sleeping call that has ended, in the order they ended. Each is returned once.
pub inline fn Kernel.next_wakeup(edit self) -> Wakeup? {
  spec waiting = (old @pipes).wakeups()
  claim result == waiting.first() and @pipes.wakeups() == waiting[min(1, waiting.size)..]
  claim identical(@processes, old @processes) and identical(@files, old @files)
  claim every id: Id<Pipe> { @pipes.state(id) == (old @pipes).state(id) }
  claim @pipes.has_calls_of(old @pipes)

  @pipes.next_wakeup()
}

// Cuts a sleeping call short, as a signal does, so that it wakes with `:interrupted`. Returns false
// if the call has already ended, and its own wakeup then stands.
pub fn Kernel.interrupt(edit self, call: Call) -> Bool {
  claim any after: Pipes {
    after.only_interrupted(old @pipes)
      and after.interrupted_no_other(old @pipes, call)
      and @then_judged(after, old self, none)
  }

  claim result or identical(self, old self)
  claim identical(@processes, old @processes) and identical(@files, old @files)

  id = @pipes.interrupt(call) else return @pipes.interrupt_poll(call)
  wake_after_change(@processes, @files, edit @pipes, id, proof_only(old @pipes))
  true
}

// Moves a file's position, and returns the new one. It may be past the end, and a write there
// leaves a gap that reads as zeros.
pub fn Kernel.seek(
  edit self,
  pid: Pid,
  fd: Int,
  offset: Int,
  from: Origin = :start,
) -> ignorable Int fails Error {
  spec file = file_of((old self).object_at(pid, fd))
  claim if succeeds {
    @only_used_file(old self, file) and @files.position(file) == result
  }

  object = @object(pid, fd)
  if kind_of(object) is not :file { fail Error.not_seekable }
  @files.seek(id_of(object), offset, from)
}

inline fn Kernel.object(self, pid: Pid, fd: Int) -> Object fails Error {
  object = @processes.get(pid, fd)
  if object == nothing { fail Error.bad_descriptor }
  object
}

fn Kernel.pipe_at(self, pid: Pid, fd: Int) -> Id<Pipe> fails Error {
  object = @object(pid, fd)
  if not is_pipe_end(object) { fail Error.not_a_pipe }
  id_of(object)
}

// Returns a process's lowest free number that's at least `from`, and leaves it free.
inline fn Kernel.free_number(edit self, pid: Pid, from: Size) -> Size fails Error {
  number = @processes.lowest_free(pid, from)
  if number >= @limits.descriptors { fail Error.too_many_open }
  number
}
