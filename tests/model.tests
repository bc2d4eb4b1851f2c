// A slow, plain model of the kernel, which calls none of the package's code.
//
// It has no bitmap and no counts, and never frees anything. To learn whether something is still
// open, it looks through every table and every sleeping call.
import codec

pub data Bounds { descriptors: Int, pipe_capacity: Int, atomic_write: Int }

pub type Mode = read | write | create | create_new | truncate | append
pub type Whence = start | current | end
pub data Flags { close_on_exec: Bool, non_blocking: Bool }
pub data Wish { fd: Int, reading: Bool, writing: Bool }

pub type Request =
  | open(Text, Mode, Flags)
  | unlink(Text)
  | pipe(Flags)
  | close(Int)
  | duplicate(Int, Int, Bool)
  | duplicate_to(Int, Int)
  | mark(Int, Bool)
  | set_non_blocking(Int, Bool)
  | capacity(Int)
  | set_capacity(Int, Int)
  | read(Int, Size)
  | write(Int, List<u8>)
  | poll(List<Wish>, Bool)
  | seek(Int, Int, Whence)
  | fork
  | exec
  | exit
  | interrupt(Int)

type Target = file(Int) | read_end(Int) | write_end(Int)
data Entry { target: Target, close_on_exec: Bool }
data Opening { file: Int, mode: Mode, position: Int = 0 }

// A sleeping read has no bytes.
data Sleeper { number: Int, process: Int, target: Target, size: Int, unsent: List<u8> = [] }

// `closed` is a number that its process has closed or replaced in the current call.
data Poller { number: Int, process: Int, wishes: List<Wish>, closed: Int? = none }

// A table is none once its process has exited.
pub type Model {
  bounds: Bounds,
  tables: List<Map<Int, Entry>?> = [],
  names: Map<Text, Int> = Map(),
  files: List<List<u8>> = [],
  openings: List<Opening> = [],
  pipes: List<List<u8>> = [],
  capacities: List<Int> = [],
  non_blocking: Map<Target, Bool> = Map(),
  sleepers: List<Sleeper> = [],
  pollers: List<Poller> = [],
  pub readonly pipe_of_call: List<Int> = [],  // A poll's is -1.
  pub wakeups: List<(Int, Text)> = [],
}

data Refused { reason: Text }

fn refuse(reason: Str) -> never { fail Refused { reason } }

pub fn Model.new(bounds: Bounds) -> Model { Model { bounds } }

// How many calls have gone to sleep.
pub fn Model.calls(self) -> Int { @pipe_of_call.size }

pub fn Model.spawn(edit self) { @tables.push(Map<Int, Entry>()) }

pub fn Model.is_alive(self, process: Int) -> Bool { @tables[process] is not none }

// Makes a call, and describes its result.
pub fn Model.answer(edit self, process: Int, request: Request) -> Text {
  answer = @perform(process, request) catch refused { refused.reason }
  @settle()
  @judge_pollers()
  answer
}

fn Model.judge_pollers(edit self) {
  for poller in @pollers.take() {
    ready = @ready(poller)
    if ready.is_empty() {
      @pollers.push(Poller { ..poller, closed: none })
    } else {
      @wakeups.push((poller.number, "ready {ready}"))
    }
  }
}

// Closes a number, and returns false if it wasn't open.
fn Model.close(edit self, process: Int, fd: Int) -> Bool {
  if @table(process).swap_remove(fd) is none { return false }
  for edit poller in @pollers {
    if poller.process == process { poller.closed = fd }
  }

  true
}

fn Model.settle(edit self) {
  for pipe in 0..@pipes.size {
    while @advance(pipe) {}
  }
}

// Returns a process's descriptors, each with its close-on-exec mark and its mode.
pub fn Model.descriptors(self, process: Int) -> List<(Int, Bool, Bool)> {
  table = @tables[process] else return []
  table.map((fd, entry) => (fd, entry.close_on_exec, @non_blocking[entry.target])).sorted()
}

// Counts the processes, files, open files and pipes that anything can still reach.
pub fn Model.reachable(self) -> (Int, Int, Int, Int) {
  var files = Set.of(@names.values()), openings = 0, pipes = 0
  for i, opening in @openings {
    if @is_held(:file(i)) {
      files.add(opening.file)
      openings += 1
    }
  }

  for i in 0..@pipes.size {
    pipes += Int(@is_held(:read_end(i)) or @is_held(:write_end(i)))
  }

  (@tables.count(table => table is not none), files.size, openings, pipes)
}

fn Model.is_held(self, target: Target) -> Bool {
  @sleepers.any(sleeper => sleeper.target == target)
    or @tables.any(slot => slot is some(table) and table.any((_, entry) => entry.target == target))
}

fn Model.table(self, process: Int) -> edit Map<Int, Entry> fails Refused {
  @tables[process] else refuse("no_such_process")
}

fn Model.target(self, process: Int, fd: Int) -> Target {
  (@table(process).get(fd) else refuse("bad_descriptor")).target
}

fn Model.pipe(self, process: Int, fd: Int) -> Int {
  (:read_end(pipe) | :write_end(pipe)) = @target(process, fd) else refuse("not_a_pipe")
  pipe
}

fn Model.lowest_free(self, process: Int, from: Int) -> Int {
  table = @table(process)
  for fd in from..@bounds.descriptors {
    if not table.has(fd) { return fd }
  }

  refuse("too_many_open")
}

fn Model.perform(edit self, process: Int, request: Request) -> Text {
  match request {
    :open(name, mode, Flags { close_on_exec, non_blocking }) => {
      fd = @lowest_free(process, 0)
      if @names.has(name) and mode is :create_new { refuse("already_exists") }
      if not @names.has(name) {
        if mode is not (:create | :create_new) { refuse("not_found") }
        @names[name] = @files.size
        @files.push([])
      }

      if mode is :truncate { @files[@names[name]].clear() }
      @openings.push(Opening { file: @names[name], mode })
      @table(process)[fd] = Entry { target: :file(@openings.size - 1), close_on_exec }
      @non_blocking[:file(@openings.size - 1)] = non_blocking
      return "{fd}"
    }
    :unlink(name) => if @names.swap_remove(name) is none { refuse("not_found") }
    :pipe(Flags { close_on_exec, non_blocking }) => {
      reader = @lowest_free(process, 0)
      writer = @lowest_free(process, reader + 1)
      @table(process)[reader] = Entry { target: :read_end(@pipes.size), close_on_exec }
      @table(process)[writer] = Entry { target: :write_end(@pipes.size), close_on_exec }
      @non_blocking[:read_end(@pipes.size)] = non_blocking
      @non_blocking[:write_end(@pipes.size)] = non_blocking
      @pipes.push([])
      @capacities.push(@bounds.pipe_capacity)
      return "{reader} {writer}"
    }
    :close(fd) => if not @close(process, fd) { refuse("bad_descriptor") }
    :duplicate(fd, at_least, close_on_exec) => {
      target = @target(process, fd)
      if not 0 <= at_least < @bounds.descriptors { refuse("invalid_argument") }
      duplicate = @lowest_free(process, at_least)
      @table(process)[duplicate] = Entry { target, close_on_exec }
      return "{duplicate}"
    }
    :duplicate_to(fd, to) => {
      target = @target(process, fd)
      if not 0 <= to < @bounds.descriptors { refuse("bad_descriptor") }
      if to != fd {
        _ = @close(process, to)
        @table(process)[to] = Entry { target, close_on_exec: false }
      }
    }
    :mark(fd, close_on_exec) => {
      target = @target(process, fd)
      @table(process)[fd] = Entry { target, close_on_exec }
    }
    :set_non_blocking(fd, is_set) => @non_blocking[@target(process, fd)] = is_set
    :capacity(fd) => return "{@capacities[@pipe(process, fd)]}"
    :set_capacity(fd, capacity) => {
      pipe = @pipe(process, fd)
      is_too_large = capacity > 2_147_483_648 and capacity > @bounds.pipe_capacity
      if capacity < 1 or is_too_large { refuse("invalid_argument") }
      if capacity < @pipes[pipe].size { refuse("pipe_too_full") }
      for write in @sleepers.filter(sleeper => sleeper.target == :write_end(pipe)) {
        is_small = write.size <= @bounds.atomic_write and write.size <= @capacities[pipe]
        if is_small and write.size > capacity { refuse("would_split") }
      }

      @capacities[pipe] = capacity
    }
    :read(fd, size) => return @read(process, @target(process, fd), size)
    :write(fd, bytes) => return @write(process, @target(process, fd), bytes)
    :poll(wishes, immediate) => {
      _ = @table(process)
      poller = Poller { number: @calls(), process, wishes }
      if immediate or not @ready(poller).is_empty() { return "ready {@ready(poller)}" }
      @pipe_of_call.push(-1)
      @pollers.push(poller)
      return "asleep {poller.number}"
    }
    :seek(fd, offset, whence) => {
      :file(i) = @target(process, fd) else refuse("not_seekable")
      edit opening = @openings[i]
      position = offset + match whence {
        :start => 0
        :current => opening.position
        :end => @files[opening.file].size
      }

      if position < 0 { refuse("invalid_argument") }
      opening.position = position
      return "{position}"
    }
    :fork => @tables.push(copy @table(process))
    :exec => {
      @interrupt((_, owner) => owner == process)
      @table(process).retain((_, entry) => not entry.close_on_exec)
    }
    :exit => {
      @interrupt((_, owner) => owner == process)
      _ = @table(process)
      @tables[process] = none
    }
    :interrupt(number) => {
      was_asleep = @sleepers.any(sleeper => sleeper.number == number)
        or @pollers.any(poller => poller.number == number)
      @interrupt((call, _) => call == number)
      return "{was_asleep}"
    }
  }

  "done"
}

fn Model.read(edit self, process: Int, target: Target, size: Size) -> Text {
  match target {
    :write_end(_) => refuse("not_readable")
    :file(i) => {
      edit opening = @openings[i]
      if opening.mode is :write | :append { refuse("not_readable") }
      file = @files[opening.file]
      if size > 0 and opening.position >= file.size { return "end" }
      bytes = file[min(opening.position, file.size)..].first_items(size)
      opening.position += bytes.size
      "got {codec.hex(bytes)}"
    }
    :read_end(pipe) => {
      if size == 0 or not @pipes[pipe].is_empty() { return @drain(pipe, size) }
      if not @is_held(:write_end(pipe)) { return "end" }
      if @non_blocking[target] { refuse("would_block") }
      @sleep(Sleeper { number: @calls(), process, target, size })
    }
  }
}

fn Model.write(edit self, process: Int, target: Target, bytes: [u8]) -> Text {
  match target {
    :read_end(_) => refuse("not_writable")
    :file(i) => {
      edit opening = @openings[i]
      if opening.mode is :read { refuse("not_writable") }
      edit file = @files[opening.file]
      for byte in bytes {
        if opening.mode is :append { opening.position = file.size }
        file.grow_to(opening.position + 1, 0)
        file[opening.position] = byte
        opening.position += 1
      }
    }
    :write_end(pipe) => if not bytes.is_empty() {
      if not @is_held(:read_end(pipe)) { refuse("broken_pipe") }
      var write = Sleeper { number: @calls(), process, target, size: bytes.size, unsent: bytes }
      if not @sleepers.any(other => other.target == target) {
        fill(@capacities[pipe], @bounds.atomic_write, edit @pipes[pipe], edit write)
      }

      if @non_blocking[target] {
        if write.sent() == 0 { refuse("would_block") }
        return "wrote {write.sent()}"
      }

      if not write.unsent.is_empty() { return @sleep(write) }
    }
  }

  "wrote {bytes.size}"
}

// Describes each ready entry of a poll, by its index and its conditions.
fn Model.ready(self, poller: Poller) -> List<Text> {
  var ready = List<Text>()
  for index, wish in poller.wishes {
    conditions = @conditions(poller, wish)
    if not conditions.is_empty() { ready.push("{index} {conditions.join(" ")}") }
  }

  ready
}

fn Model.conditions(self, poller: Poller, wish: Wish) -> List<Text> {
  if wish.fd < 0 { return [] }
  if poller.closed == wish.fd { return ["invalid"] }
  target = @target(poller.process, wish.fd) catch _ { return ["invalid"] }
  var found = List<Text>()
  match target {
    :file(i) => {
      if wish.reading and @openings[i].mode is not (:write | :append) { found.push("readable") }
      if wish.writing and @openings[i].mode is not :read { found.push("writable") }
    }
    :read_end(pipe) => {
      if wish.reading and not @pipes[pipe].is_empty() { found.push("readable") }
      if not @is_held(:write_end(pipe)) { found.push("hung_up") }
    }
    :write_end(pipe) => {
      room = @capacities[pipe] - @pipes[pipe].size
      has_room = room > 0 and (room >= @bounds.atomic_write or room == @capacities[pipe])
      is_first = not @sleepers.any(sleeper => sleeper.target == target)
      if wish.writing and has_room and is_first { found.push("writable") }
      if not @is_held(:read_end(pipe)) { found.push("broken") }
    }
  }

  found
}

fn fill(capacity: Int, atomic_write: Int, edit pipe: List<u8>, edit write: Sleeper) {
  is_atomic = write.size <= atomic_write and write.size <= capacity
  if is_atomic and pipe.size + write.unsent.size > capacity { return }
  while pipe.size < capacity and not write.unsent.is_empty() { pipe.push(write.unsent.remove(0)) }
}

fn Model.drain(edit self, pipe: Int, size: Int) -> Text {
  bytes = copy @pipes[pipe].first_items(size)
  @pipes[pipe].remove_range(0, bytes.size)
  "got {codec.hex(bytes)}"
}

fn Model.sleep(edit self, take sleeper: Sleeper) -> Text {
  (:read_end(pipe) | :write_end(pipe)) = sleeper.target else panic("only a pipe has sleepers")
  @pipe_of_call.push(pipe)
  @sleepers.push(sleeper)
  "asleep {@calls() - 1}"
}

// Wakes a pipe's oldest writer or else its oldest reader, and returns false if neither can wake.
fn Model.advance(edit self, pipe: Int) -> Bool {
  if @sleepers.find_where(sleeper => sleeper.target == :write_end(pipe)) is some(i) {
    if not @is_held(:read_end(pipe)) { return @wake(i, "broken_pipe {@sleepers[i].sent()}") }
    fill(@capacities[pipe], @bounds.atomic_write, edit @pipes[pipe], edit @sleepers[i])
    if @sleepers[i].unsent.is_empty() { return @wake(i, "wrote {@sleepers[i].size}") }
  }

  if @sleepers.find_where(sleeper => sleeper.target == :read_end(pipe)) is some(i) {
    if not @pipes[pipe].is_empty() { return @wake(i, @drain(pipe, @sleepers[i].size)) }
    if not @is_held(:write_end(pipe)) { return @wake(i, "end") }
  }

  false
}

// `matches` is given a call's number and its process.
fn Model.interrupt(edit self, matches: fn(Int, Int) -> Bool) {
  for number in 0..@calls() {
    if @sleepers.find_where(call => call.number == number and matches(number, call.process))
        is some(i) {
      _ = @wake(i, "interrupted {@sleepers[i].sent()}")
    }

    if @pollers.find_where(call => call.number == number and matches(number, call.process))
        is some(i) {
      @wakeups.push((@pollers.remove(i).number, "interrupted 0"))
    }
  }

  // Other calls go on at once, and so before an exec or an exit closes anything.
  @settle()
}

fn Model.wake(edit self, index: Int, outcome: Str) -> Bool {
  @wakeups.push((@sleepers.remove(index).number, outcome))
  true
}

fn Sleeper.sent(self) -> Int {
  if @target is :write_end(_) { @size - @unsent.size } else { 0 }
}
