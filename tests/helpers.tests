import fdtable { Kernel, OpenOptions, Pid }

pub const creating = OpenOptions { access: :read_write, create: :if_missing }

// Makes a read that mustn't sleep, and returns what it got, or "<end>".
pub fn read_text(edit kernel: Kernel, pid: Pid, fd: Int, count: Size = 99) -> Text {
  var buffer = List.filled(count, u8(0))
  match kernel.read(pid, fd, edit buffer) {
    :got(size) => buffer[..size].utf8_lossy()
    :end => "<end>"
  }
}

// Makes a write that mustn't sleep.
pub fn write_text(edit kernel: Kernel, pid: Pid, fd: Int, text: Str) {
  if kernel.write(pid, fd, text) != :wrote(text.size) { panic("the write didn't finish") }
}
