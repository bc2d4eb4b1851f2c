# Notes

## Rules that must always hold
1. A new descriptor takes the lowest free number, unless `duplicate_to` names one or `at_least` skips
   the lower ones.
2. A pipe's reader sees the end only after its bytes are drained and every writing descriptor is
   closed, and then it does see it.
3. Closing a descriptor never frees an object that a blocked call or another descriptor is still
   using, and the last close always frees it.
4. Bytes leave a pipe in the order they went in, each once, and a pipe never holds more than its
   capacity.
5. No read or write stays asleep when it could go on, and no poll while one of its entries is ready.
   A call that slept wakes just once.
6. Duplicated and inherited descriptors share one file position, and separate opens never do.
7. A new program gets exactly the descriptors that weren't marked close-on-exec.
8. A read or a write made in non-blocking mode never sleeps.
9. Poll tells the truth: straight afterwards, a read on a readable or hung-up entry, or a small write
   on a writable one, neither sleeps nor would block.
10. Every descriptor for a pipe sees the same capacity, and setting it never affects another pipe. A
    capacity that a pipe has had is never out of range.
11. A write that's small when it's made goes in whole or not at all, whatever happens while it sleeps.

## Other rules
- Where SPEC.md, README.md and these notes are silent, the package follows POSIX and Linux.
- A blocking write that doesn't fit returns `:asleep` even if sleeping readers then drain it at once.
  Its wakeup is already waiting when it returns.
- A larger capacity can make a sleeping write small, by its whole size. If some of its bytes have gone
  in, it then waits until all the rest fit, and it prevents a shrink as any small one does.
- A sleeping read can fill its whole buffer, even if that was larger than the pipe when it slept.
- An empty read or write returns at once with a count of 0, even on a pipe whose other end is closed.
- A non-blocking write only counts the room that's there when it's called, and not the room that
  sleeping reads then make.
- A poll's wakeup says what was ready at the end of the call that woke it, however late it's taken.
- `duplicate_to` makes a polled number invalid even if it then leads to the same object, but
  duplicating a number onto itself wakes nothing.
- `exec` and `exit` interrupt a process's reads, writes and polls together, oldest first.
- There's no SIGPIPE. A kernel can raise it on `:broken_pipe`.
- File names are any text, in one flat space that all processes share, with no permissions.
- `truncate` without write access is refused, where Linux would empty the file.
- A `Pid` or a `Call` only means something to the kernel that gave it out.
