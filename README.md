# fdtable
The descriptor layer of a simulated kernel. Each process has a table of descriptors, which lead to
shared, counted objects: in-memory files, and bounded pipes that put readers and writers to sleep.
It uses no clock, disk or thread, so the same calls always give the same results.

Add it with `stet add DIR os/fdtable`, where DIR is this folder.

```stet
import os/fdtable { Kernel }

fn main() {
  var kernel = Kernel.new(), buffer = [u8(0); 64]
  parent = kernel.spawn()
  ends = kernel.pipe(parent)
  child = kernel.fork(parent)
  kernel.close(parent, ends.writer)

  // The child still has a writer, so the parent's read goes to sleep.
  if kernel.read(parent, ends.reader, edit buffer) is :asleep(_) { Console.print("asleep") }
  if kernel.write(child, ends.writer, "hi") is :wrote(count) { Console.print("wrote {count}") }
  while kernel.next_wakeup() is some(wakeup) {
    if wakeup.outcome is :got(bytes) { Console.print("woke with {bytes.utf8_lossy()}") }
  }

  // That closes the last writer.
  kernel.exit(child)
  if kernel.read(parent, ends.reader, edit buffer) is :end { Console.print("the end") }
}
```

This prints `asleep`, `wrote 2`, `woke with hi` and `the end`. demo/main.stet is a small scheduler
that runs a shell pipeline. Build it with `stet build demo/main.stet -o tmp/demo`, and run tmp/demo.

## Calls
| Method of Kernel | What it does |
|-|-|
| `Kernel.new(limits)` | By default a process has 2^20 numbers, a pipe holds 65,536 bytes, and a write of up to 4,096 is never split. `Limits` changes those. |
| `spawn()` | Starts a process with no descriptors. |
| `fork(pid)` | Starts a child with a copy of the table. The two share objects and file positions. |
| `exec(pid)`, `exit(pid)` | Interrupt the process's sleeping calls, and close its close-on-exec descriptors, or all of them. |
| `open(pid, name, options)` | Opens a file. `OpenOptions` has `access`, `create`, `truncate`, `append` and `close_on_exec`. |
| `unlink(name)` | Removes a name. The file stays until its last close. |
| `pipe(pid, close_on_exec)` | Returns a `reader` and a `writer`. |
| `duplicate(pid, fd, at_least, close_on_exec)` | Is dup, or F_DUPFD. |
| `duplicate_to(pid, fd, target)` | Is dup2. |
| `close(pid, fd)` | Frees the number, and the object if nothing else holds it. |
| `read(pid, fd, edit buffer)` | Returns `:got(count)`, `:end` or `:asleep(call)`. |
| `write(pid, fd, bytes)` | Returns `:wrote(count)` or `:asleep(call)`. It fails with `:broken_pipe` if nobody can read. |
| `seek(pid, fd, offset, from)` | Moves a file's position from its `:start`, `:current` position or `:end`. |
| `next_wakeup()` | Returns a sleeping call that has ended, with its outcome. |
| `interrupt(call)` | Cuts a sleeping call short, as a signal does. |
| `set_close_on_exec`, `is_close_on_exec` | Change and read one descriptor's mark. |
| `descriptors(pid)`, `usage()` | List a process's numbers, and count the kernel's objects. |

A refused call fails with an `Error`, whose `errno` is Linux's number for it, and changes nothing.

## Sleeping
No method waits. A call that can't finish returns `:asleep(call)`, and the kernel finishes it during
the call that makes that possible. So after each call, take wakeups from `next_wakeup` until there
are none. Each call that slept has exactly one, even if its process has since exited, and it's never
retried.

| Outcome | When |
|-|-|
| `:got(bytes)` | Bytes arrived for a read. |
| `:end` | The pipe is drained, and its last writer has gone. |
| `:wrote(count)` | All of a write's bytes have gone in. |
| `:broken_pipe(sent)` | The last reader went, after `sent` bytes had gone in. |
| `:interrupted(sent)` | `interrupt`, `exec` or `exit` cut the call short. For a read, `sent` is 0. |

A process may make other calls while one sleeps, as its threads would. If it closes the descriptor,
the sleeping call carries on, and holds its end of the pipe open until it wakes.

## Speed
test/full_size.stet times the calls with 2^20 descriptors. On one core of a small virtual machine:

| Work | Time |
|-|-:|
| Take the next number | 17 ns |
| Close a random number in a full table, and take it again | 90 ns |
| Close the first and the last, and take both again, which is the longest search | 190 ns |
| Fork a full table | 5 ms |
| Write and read 16 bytes through a pipe, or 4,096 | 30 ns, 110 ns |
| Sleep in a read, and be woken by a write | 95 ns |

A table's memory grows with the highest number that it has used. A pipe's buffer grows as it fills,
and a gap of whole pages in a file takes no memory.

## What's proved
- The numbers that `open`, `duplicate` and `pipe` return are the lowest that were free, and the
  bitmap always agrees with its table. `open` and `duplicate` only say `:too_many_open` when no
  number that they may use is free.
- A pipe's buffer gives back the bytes that it was given, in order.
- Given its counts of descriptors, a pipe only reports the end when it's drained and has no writing
  descriptor or sleeping write. It only tells a sleeping write that it's broken when it has no
  reading descriptor or sleeping read, and only calls itself unused when it has none of the four.
- When a pipe has nobody left to wake, a sleeping read has no bytes to take, a sleeping write has
  too little room for an atomic one, and the other end still has a descriptor.

## What's only tested
- That a new number leads to its object, and that the counts match the descriptors.
- That the kernel acts on what a pipe reports: it returns the end, wakes each sleeper once and frees
  the pipe at the right time.
- That the bytes of each read and write pass through the buffer, and that small writes stay whole.
- Everything about files, positions, `duplicate_to`, `fork`, `exec`, `exit` and `interrupt`.

The tests compare random calls from several processes with a plain model that keeps no counts, and
run writers and readers under a random scheduler.

It's checked at run time that a pipe holds no more than its capacity and that its counts never go
below zero. Breaking either would panic.
