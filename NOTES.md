# Notes

## Open questions
SPEC.md is a short brief. Where it's silent, the package follows POSIX and Linux.

- **Does a sleeping write count as a writer once its descriptor is closed?** SPEC.md says that a
  reader sees the end only after every writing descriptor is closed, and that a blocked call keeps
  its object. Here the call keeps its end of the pipe open, as on Linux. So the reader gets the
  sleeping write's bytes before the end, and a sleeping read keeps a pipe from breaking.
- **Who closes a descriptor under a blocked call?** Another thread of the same process. The package
  has no threads of its own, so a process may make further calls while some of its calls sleep.
- **Is "a million" a limit?** It's taken as the default limit, 2^20 numbers for each process, which
  the kernel's author can change.
- **Are 2^30 pipes and 2^30 open files at once enough for a kernel?** A descriptor is four bytes, and
  two bits of it say what it leads to, so one more panics. Before the tuning that happened at 2^32.
  Reaching it takes over 24 GB. The alternative is to refuse the call, as Linux does with ENFILE.
- **Should there be a real non-blocking write?** A caller gets one by interrupting a write that
  sleeps, but that write has already copied all of its unsent bytes. Retrying with all the rest of a
  long buffer takes time that grows as the square of its size. The alternative is an option on `write`
  that never sleeps.
- **Should a kernel limit its memory?** Nothing limits the number of processes, the bytes in files or
  the bytes in sleeping writes, so one simulated program can use up the host's memory. The alternative
  is more `Limits`, with errors such as EAGAIN and ENOSPC.

## Rules that must always hold
1. A new descriptor always takes the lowest free number.
2. A pipe's reader sees the end only after its bytes are drained and every writing descriptor is
   closed, and then it does see it.
3. Closing a descriptor never frees an object that a blocked call or another descriptor is still
   using, and the last close always frees it.
4. Bytes leave a pipe in the order they went in, each once, and a pipe never holds more than its
   capacity.
5. Nobody sleeps when they could go on, and a call that slept wakes just once.
6. Duplicated and inherited descriptors share one file position, and separate opens never do.
7. A new program gets exactly the descriptors that weren't marked close-on-exec.

## Other rules
- `duplicate_to` takes the number that it's given, and `at_least` skips the numbers below it. Those
  are the only ways to get a number that isn't the lowest free one.
- Sleepers on a pipe are served oldest first. A new write waits behind a sleeping one, even if it
  would fit, so that small writes can't starve a larger one.
- `exec` and `exit` interrupt before they close. So a write that was behind an interrupted one may put
  bytes in, or finish, just before its pipe loses its last reader.
- A write that doesn't fit returns `:asleep` even if sleeping readers then drain it at once. Its
  wakeup is already waiting when it returns.
- A pipe's read returns the bytes that are there, and doesn't wait to fill its buffer.
- A write that's larger than the pipe's capacity is split, even if `atomic_write` is larger still.
- An empty read or write returns at once with a count of 0, even on a pipe whose other end is closed.
- There's no non-blocking mode and no SIGPIPE. Interrupting a call as soon as it sleeps gives the
  first, if each write offers at most the pipe's capacity so that retries stay cheap. A kernel can
  raise the second on `:broken_pipe`.
- File names are any text, in one flat space that all processes share, with no permissions.
- `truncate` without write access is refused, where Linux would empty the file.
- A `Pid` or a `Call` only means something to the kernel that gave it out.
