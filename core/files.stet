// In-memory files, their names, and the open files that descriptors lead to.
//
// Each call of `open` makes an open file, which holds a position. It lives until its last
// descriptor is closed, and a file lives until it has neither a name nor an open file.
import ./contents { Contents }
import ./errors { Error }
import ./names { Names }
import ./pool { Id, Pool }

pub table Access | can_read: Bool | can_write: Bool {
  read_only      | true           | false
  write_only     | false          | true
  read_write     | true           | true
}

// Whether `open` makes the file. With `exclusively`, it refuses one that's already there.
pub type Create = no | if_missing | exclusively

pub data OpenOptions {
  access: Access = :read_only,
  create: Create = :no,
  truncate: Bool = false,  // Empties the file. It needs write access.
  append: Bool = false,    // Makes each write go to the end of the file.
  close_on_exec: Bool = false,
}

// What a seek's offset counts from.
pub type Origin = start | current | end

type Position = Int where it >= 0

pub type OpenFile { file: Id<Contents>, access: Access, append: Bool, position: Position = 0 }

pub type Files {
  names: Names<Id<Contents>> = Names.new(),
  files: Pool<Contents> = Pool.new(),
  open_files: Pool<OpenFile> = Pool.new(),

  // Counts each file's name, if it still has one, and its open files. It's apart from the contents,
  // which an open or a close then needn't fetch.
  references: List<u32> = [],
}

pub fn Files.new() -> Files { Files {} }

pub fn Files.file_count(self) -> Int { @files.count() }
pub fn Files.open_file_count(self) -> Int { @open_files.count() }

pub fn Files.open(edit self, name: Str, options: OpenOptions) -> Id<OpenFile> {
  if options.truncate and not options.access.can_write { fail Error.invalid_argument }
  id = @find_or_create(name, options.create)
  @references[u32(id)] += 1
  if options.truncate { @files.at(id) = Contents.new() }
  @open_files.add(OpenFile { file: id, access: options.access, append: options.append })
}

fn Files.find_or_create(edit self, name: Str, create: Create) -> Id<Contents> {
  if @names.get(name) is some(id) {
    if create is :exclusively { fail Error.already_exists }
    return id
  }

  if create is :no { fail Error.not_found }
  id = @files.add(Contents.new())
  @references.grow_to(Int(u32(id)) + 1, 0)
  @references[u32(id)] = 1
  @names.put(name, id)
  id
}

pub fn Files.unlink(edit self, name: Str) {
  @release_file(@names.remove(name) else fail Error.not_found)
}

// Frees an open file that has lost its last descriptor.
pub fn Files.close(edit self, id: Id<OpenFile>) {
  file = @open_files.at(id).file
  @open_files.remove(id)
  @release_file(file)
}

fn Files.release_file(edit self, id: Id<Contents>) {
  @references[u32(id)] -= 1
  if @references[u32(id)] == 0 { @files.remove(id) }
}

pub fn Files.read(edit self, id: Id<OpenFile>, edit buffer: [u8]) -> Size {
  edit open = @open_files.at(id)
  if not open.access.can_read { fail Error.not_readable }
  count = @files.at(open.file).read(open.position, edit buffer)
  open.position += count
  count
}

pub fn Files.write(edit self, id: Id<OpenFile>, bytes: [u8]) {
  edit open = @open_files.at(id)
  if not open.access.can_write { fail Error.not_writable }
  if bytes.is_empty() { return }
  edit contents = @files.at(open.file)
  start = if open.append { contents.size() } else { open.position }
  end = start.checked_add(bytes.size) else fail Error.file_too_large
  contents.write(start, bytes)
  open.position = end
}

pub fn Files.seek(edit self, id: Id<OpenFile>, offset: Int, from: Origin) -> Int {
  edit open = @open_files.at(id)
  base = match from {
    :start => 0
    :current => open.position
    :end => @files.at(open.file).size()
  }

  position = base.checked_add(offset) else fail Error.invalid_argument
  open.position = Position.of(position) else fail Error.invalid_argument
  position
}
