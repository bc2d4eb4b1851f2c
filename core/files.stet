// In-memory files, their names, and the open files that descriptors lead to.
//
// Each call of `open` makes an open file, which holds a position. It lives until its last
// descriptor is closed, and a file lives until it has neither a name nor an open file.
import ./contents { Contents }
import ./errors { Error }
import ./names { Names }
import ./pool { Id, Pool }

pub table Access | can_read: Bool | can_write: Bool {
  read_only      | true           | false
  write_only     | false          | true
  read_write     | true           | true
}

// Whether `open` makes the file. With `exclusively`, it refuses one that's already there.
pub type Create = no | if_missing | exclusively

pub data OpenOptions {
  access: Access = :read_only,
  create: Create = :no,
  truncate: Bool = false,  // Empties the file. It needs write access.
  append: Bool = false,    // Makes each write go to the end of the file.
  close_on_exec: Bool = false,
  non_blocking: Bool = false,  // It can be read back, but a file never blocks anyway.
}

// What a seek's offset counts from.
pub type Origin = start | current | end

type Position = Int where it >= 0

pub type OpenFile { file: Id<Contents>, access: Access, append: Bool, position: Position = 0 }

pub type Files {
  names: Names<Id<Contents>> = Names.new(),
  files: Pool<Contents> = Pool.new(),
  open_files: Pool<OpenFile> = Pool.new(),

  // Counts each file's name, if it still has one, and its open files. It's apart from the contents,
  // which an open or a close then needn't fetch.
  references: List<u32> = [],
}

pub spec fn Files.has(self, id: Id<OpenFile>) -> Bool { @open_files.value(id) is not none }

pub spec fn Files.position(self, id: Id<OpenFile>) -> Int { @open_files.value(id)?.position else 0 }

pub spec fn Files.access_of(self, id: Id<OpenFile>) -> Access? { @open_files.value(id)?.access }

// Whether the other open files are as they were, positions and all.
pub spec fn Files.only_changed(self, before: Files, id: Id<OpenFile>) -> Bool {
  @open_files.only_changed(before.open_files, id)
}

// Whether each open file was there before, just as it is now.
pub spec fn Files.is_part_of(self, before: Files) -> Bool {
  every id: Id<OpenFile> {
    not @has(id) or @open_files.value(id) == before.open_files.value(id)
  }
}

pub fn Files.new() -> Files {
  claim every id: Id<OpenFile> { not result.has(id) }

  Files {}
}

pub fn Files.file_count(self) -> Int { @files.count() }
pub fn Files.open_file_count(self) -> Int { @open_files.count() }

pub fn Files.access(self, id: Id<OpenFile>) -> Access { @open_files.at(id).access }

pub fn Files.open(edit self, name: Str, options: OpenOptions) -> Id<OpenFile> {
  claim if fails { identical(self, old self) }
  claim if fails {
    fails Error.invalid_argument or fails Error.not_found or fails Error.already_exists
  }

  claim if options.create is :if_missing and (options.access.can_write or not options.truncate) {
    succeeds
  }

  claim if succeeds {
    not (old self).has(result)
      and @has(result)
      and @position(result) == 0
      and @only_changed(old self, result)
  }

  if options.truncate and not options.access.can_write { fail Error.invalid_argument }
  id = @find_or_create(name, options.create)
  @references[u32(id)] += 1
  if options.truncate { @files.at(id) = Contents.new() }
  @open_files.add(OpenFile { file: id, access: options.access, append: options.append })
}

fn Files.find_or_create(edit self, name: Str, create: Create) -> Id<Contents> {
  if @names.get(name) is some(id) {
    if create is :exclusively { fail Error.already_exists }
    return id
  }

  if create is :no { fail Error.not_found }
  id = @files.add(Contents.new())
  @references.grow_to(Int(u32(id)) + 1, 0)
  @references[u32(id)] = 1
  @names.put(name, id)
  id
}

pub fn Files.unlink(edit self, name: Str) {
  claim if fails { identical(self, old self) }
  claim identical(@open_files, old @open_files)

  @release_file(@names.remove(name) else fail Error.not_found)
}

// Frees an open file that has lost its last descriptor.
pub fn Files.close(edit self, id: Id<OpenFile>) {
  claim not @has(id) and @only_changed(old self, id)

  file = @open_files.at(id).file
  @open_files.remove(id)
  @release_file(file)
}

fn Files.release_file(edit self, id: Id<Contents>) {
  @references[u32(id)] -= 1
  if @references[u32(id)] == 0 { @files.remove(id) }
}

pub fn Files.read(edit self, id: Id<OpenFile>, edit buffer: [u8]) -> Size {
  claim if fails { identical(self, old self) and buffer == old buffer }
  claim @has(id) and @only_changed(old self, id) and @access_of(id) == (old self).access_of(id)
  claim if succeeds { @position(id) == (old self).position(id) + result }

  edit open = @open_files.at(id)
  if not open.access.can_read { fail Error.not_readable }
  count = @files.at(open.file).read(open.position, edit buffer)
  open.position += count
  count
}

pub fn Files.write(edit self, id: Id<OpenFile>, bytes: [u8]) {
  claim if fails { identical(self, old self) }
  claim @has(id) and @only_changed(old self, id) and @access_of(id) == (old self).access_of(id)

  edit open = @open_files.at(id)
  if not open.access.can_write { fail Error.not_writable }
  if bytes.is_empty() { return }
  edit contents = @files.at(open.file)
  start = if open.append { contents.size() } else { open.position }
  end = start.checked_add(bytes.size) else fail Error.file_too_large
  contents.write(start, bytes)
  open.position = end
}

pub fn Files.seek(edit self, id: Id<OpenFile>, offset: Int, from: Origin) -> Int {
  claim if fails { identical(self, old self) }
  claim @has(id) and @only_changed(old self, id) and @access_of(id) == (old self).access_of(id)
  claim if succeeds { @position(id) == result }

  edit open = @open_files.at(id)
  base = match from {
    :start => 0
    :current => open.position
    :end => @files.at(open.file).size()
  }

  position = base.checked_add(offset) else fail Error.invalid_argument
  open.position = Position.of(position) else fail Error.invalid_argument
  position
}
