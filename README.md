# fdtable
The descriptor layer of a simulated kernel. Each process has a table of descriptors, which lead to
shared, counted objects: in-memory files, and bounded pipes that put readers and writers to sleep.
It uses no clock, disk or thread, so the same calls always give the same results.

Add it with `stet add DIR os/fdtable`, where DIR is this folder.

```stet
import os/fdtable { Kernel }

fn main() {
  var kernel = Kernel.new(), buffer = [u8(0); 64]
  parent = kernel.spawn()
  ends = kernel.pipe(parent)
  child = kernel.fork(parent)
  kernel.close(parent, ends.writer)

  // The child still has a writer, so the parent's read goes to sleep.
  if kernel.read(parent, ends.reader, edit buffer) is :asleep(_) { Console.print("asleep") }
  if kernel.write(child, ends.writer, "hi") is :wrote(count) { Console.print("wrote {count}") }
  while kernel.next_wakeup() is some(wakeup) {
    if wakeup.outcome is :got(bytes) { Console.print("woke with {bytes.utf8_lossy()}") }
  }

  // That closes the last writer.
  kernel.exit(child)
  if kernel.read(parent, ends.reader, edit buffer) is :end { Console.print("the end") }
}
```

This prints `asleep`, `wrote 2`, `woke with hi` and `the end`. demo/main.stet is a small scheduler
that runs a shell pipeline. Build it with `stet build demo/main.stet -o tmp/demo`, and run tmp/demo.

## Calls
| Method of Kernel | What it does |
|-|-|
| `Kernel.new(limits)` | By default a process has 2^20 numbers, a pipe holds 65,536 bytes, and a write of up to 4,096 is never split. `Limits` changes those. |
| `spawn()` | Starts a process with no descriptors. |
| `fork(pid)` | Starts a child with a copy of the table. The two share objects and file positions. |
| `exec(pid)`, `exit(pid)` | Interrupt the process's sleeping calls, and close its close-on-exec descriptors, or all of them. |
| `open(pid, name, options)` | Opens a file. `OpenOptions` has `access`, `create`, `truncate`, `append` and `close_on_exec`. |
| `unlink(name)` | Removes a name. The file stays until its last close. |
| `pipe(pid, close_on_exec)` | Returns a `reader` and a `writer`. |
| `duplicate(pid, fd, at_least, close_on_exec)` | Is dup, or F_DUPFD. |
| `duplicate_to(pid, fd, target)` | Is dup2. |
| `close(pid, fd)` | Frees the number, and the object if nothing else holds it. |
| `read(pid, fd, edit buffer)` | Returns `:got(count)`, `:end` or `:asleep(call)`. |
| `write(pid, fd, bytes)` | Returns `:wrote(count)` or `:asleep(call)`. It fails with `:broken_pipe` if nobody can read. |
| `seek(pid, fd, offset, from)` | Moves a file's position from its `:start`, `:current` position or `:end`. |
| `next_wakeup()` | Returns a sleeping call that has ended, with its outcome. |
| `interrupt(call)` | Cuts a sleeping call short, as a signal does. |
| `set_close_on_exec`, `is_close_on_exec` | Change and read one descriptor's mark. |
| `descriptors(pid)`, `usage()` | List a process's numbers, and count the kernel's objects. |

A refused call fails with an `Error`, whose `errno` is Linux's number for it, and changes nothing.

## Sleeping
No method waits. A call that can't finish returns `:asleep(call)`, and the kernel finishes it during
the call that makes that possible. So after each call, take wakeups from `next_wakeup` until there
are none. Each call that slept has exactly one, even if its process has since exited, and it's never
retried.

| Outcome | When |
|-|-|
| `:got(bytes)` | Bytes arrived for a read. |
| `:end` | The pipe is drained, and its last writer has gone. |
| `:wrote(count)` | All of a write's bytes have gone in. |
| `:broken_pipe(sent)` | The last reader went, after `sent` bytes had gone in. |
| `:interrupted(sent)` | `interrupt`, `exec` or `exit` cut the call short. For a read, `sent` is 0. |

A process may make other calls while one sleeps, as its threads would. If it closes the descriptor,
the sleeping call carries on, and holds its end of the pipe open until it wakes.

## Speed
The times are from one core of a small virtual machine, where a cache miss takes over 100 ns.

test/busy_machine.stet runs a server with a million descriptors beside a shell. A round takes about
2.9 s and 110 MB, including the caller's own work and some 50 MB of file contents.

| Part of a round | Time |
|-|-:|
| Fill the table, and later close it | 0.17 s |
| Close and replace 2 million descriptors at random | 0.70 s |
| Send 3 million messages to 100,000 sleeping reads | 0.75 s |
| Fork, exec and exit 520 helpers | 0.004 s |
| Run 100,000 pipelines, which pass 1.2 GB | 1.27 s |

test/full_size.stet times single calls, with up to 2^20 descriptors.

| Work | Time |
|-|-:|
| Take the next number | 20 ns |
| Close a random number in a full table, and take it again | 60 ns |
| Close the first and the last, and take both again, which is the longest search | 40 ns |
| Fork a full table | 15 us |
| Write and read 16 bytes through a pipe, or 4,096 | 25 ns, 100 ns |
| Sleep in a read, and be woken by a write | 25 ns |

- A process takes about 450 bytes, which hold its first 64 numbers. Higher ones take 2 KB for each
  page of 512 that's in use. A parent and its child share those pages, even after an exec, and the
  first change to one copies it.
- An open file takes about 20 bytes, and so does an empty pipe. A lone sleeping read adds about 30.
  A pipe that has bytes or more sleepers takes about 200, plus its bytes.
- A gap of whole 4 KB pages in a file takes no memory.
- The slots of freed processes, pages and objects are kept for later ones.

## What's proved
- `open` and `duplicate` return a number below the limit.
- The bitmap of a table's first 64 numbers agrees with what they have open.
- The next two are about a pipe's full state, which it has while it holds bytes, a sleeping write or
  several sleeping reads. They take as given which ends have a descriptor.
  - It only wakes a read with the end when it's drained and has no writing descriptor or sleeping
    write. It only tells a sleeping write that it's broken when it has no reading descriptor or
    sleeping read, and only calls itself unused when it has none of the four.
  - When it has nobody left to wake, a sleeping read has no bytes to take, a sleeping write has too
    little room for an atomic one, and the other end still has a descriptor.

The claims in tests/plain are proved too, but they're about the untuned kernel that's kept there.

## What's only tested
- That `open`, `duplicate` and `pipe` return the lowest free number, that `open` and `duplicate` only
  say `:too_many_open` when none is free, and that the pages' bitmaps agree with their tables. These
  are `tested` claims.
- That a pipe's buffer gives back its bytes in order, which is a `tested` claim too.
- What an empty pipe with at most one sleeping read does, including when `read` returns `:end`.
- That a new number leads to its object, and that the counts match the descriptors.
- That the kernel acts on what a pipe reports: it returns the end, wakes each sleeper once and frees
  the pipe at the right time.
- That each write's bytes reach the reads, and that small writes stay whole.
- Everything about files, positions, `duplicate_to`, `fork`, `exec`, `exit` and `interrupt`.

The tests compare random calls from several processes with a plain model that keeps no counts, and
with the untuned kernel, down to the pids and the order of wakeups. They also run writers and readers
under a random scheduler, and check the busy machine's answers against the untuned kernel's digest.

It's checked at run time that a pipe holds no more than its capacity and that no count goes below
zero. Breaking either would panic.
