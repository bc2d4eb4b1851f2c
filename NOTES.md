# Notes

## Open questions
SPEC.md is a short brief. Where it's silent, the package follows POSIX and Linux.

- **Does a sleeping write count as a writer once its descriptor is closed?** SPEC.md says that a
  reader sees the end only after every writing descriptor is closed, and that a blocked call keeps
  its object. Here the call keeps its end of the pipe open, as on Linux. So the reader gets the
  sleeping write's bytes before the end, and a sleeping read keeps a pipe from breaking.
- **Who closes a descriptor under a blocked call?** Another thread of the same process. The package
  has no threads of its own, so a process may make further calls while some of its calls sleep.
- **Is "a million" a limit?** It's taken as the default limit, 2^20 numbers for each process, which
  the kernel's author can change.

## Rules that must always hold
1. A new descriptor always takes the lowest free number.
2. A pipe's reader sees the end only after its bytes are drained and every writing descriptor is
   closed, and then it does see it.
3. Closing a descriptor never frees an object that a blocked call or another descriptor is still
   using, and the last close always frees it.
4. Bytes leave a pipe in the order they went in, each once, and a pipe never holds more than its
   capacity.
5. Nobody sleeps when they could go on, and a call that slept wakes just once.
6. Duplicated and inherited descriptors share one file position, and separate opens never do.
7. A new program gets exactly the descriptors that weren't marked close-on-exec.
