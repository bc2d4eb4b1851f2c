import fdtable { Kernel, OpenOptions, Pid, Usage }
import ./helpers { creating, read_text, write_text }

test "a child shares its parent's positions, but has a table of its own" {
  var kernel = Kernel.new()
  parent = kernel.spawn()
  fd = kernel.open(parent, "log", creating)
  child = kernel.fork(parent)
  write_text(edit kernel, child, fd, "child, ")
  write_text(edit kernel, parent, fd, "parent")
  kernel.close(parent, fd)
  expect kernel.open(child, "log") == 1 and kernel.open(parent, "log") == 0
  kernel.seek(child, fd, 0)
  expect read_text(edit kernel, child, fd) == "child, parent"
}

test "exec closes the marked descriptors, in that process alone" {
  var kernel = Kernel.new()
  parent = kernel.spawn()
  for fd in 0..4 {
    _ = kernel.open(parent, "log", OpenOptions { ..creating, close_on_exec: fd % 2 == 1 })
  }

  child = kernel.fork(parent)
  kernel.set_close_on_exec(child, 3, false)
  kernel.exec(child)
  expect kernel.descriptors(child) == [0, 2, 3] and kernel.descriptors(parent) == [0, 1, 2, 3]
  kernel.exec(parent)
  expect kernel.descriptors(parent) == [0, 2] and kernel.usage().open_files == 3
  expect kernel.open(child, "log") == 1
}

test "exit frees what no other process has open" {
  var kernel = Kernel.new()
  parent = kernel.spawn()
  _ = kernel.open(parent, "shared", creating)
  child = kernel.fork(parent)
  _ = kernel.open(child, "own", creating)
  kernel.exit(child)
  expect kernel.usage() == Usage { processes: 1, files: 2, open_files: 1 }
}

test "a process that has exited isn't mistaken for a later one" {
  var kernel = Kernel.new()
  gone = kernel.spawn()
  kernel.exit(gone)
  later = kernel.spawn()
  expect later != gone
  pid = each(gone, Pid(0xffff_ffff_ffff_ffff))
  expect kernel.open(pid, "log", creating) fails :no_such_process
  expect kernel.fork(pid) fails :no_such_process
  expect kernel.exec(pid) fails :no_such_process
  expect kernel.exit(pid) fails :no_such_process
  expect kernel.usage() == Usage { processes: 1 }
}
