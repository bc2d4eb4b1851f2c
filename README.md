# fdtable
This package is the descriptor layer of a simulated kernel, for an emulator, a teaching system or a
test harness. A descriptor is the small number by which a process names something that it has open.
Here each process has a table of them, and they lead to in-memory files and to bounded pipes that put
readers and writers to sleep. The package uses no clock, disk or thread, so the same calls always give
the same results.

## Try it
Make a program and add the package to it, where DIR is this folder.

```sh
stet new hello tool empty
cd hello
stet add DIR os/fdtable
```

Put this in src/main.stet, and run it with `stet run src/main.stet`.

```stet
import os/fdtable { Kernel }

fn main() {
  var kernel = Kernel.new(), buffer = [u8(0); 64]
  parent = kernel.spawn()
  ends = kernel.pipe(parent)
  child = kernel.fork(parent)
  kernel.close(parent, ends.writer)

  // The child still has a writer, so the parent's read goes to sleep.
  if kernel.read(parent, ends.reader, edit buffer) is :asleep(_) { Console.print("asleep") }
  if kernel.write(child, ends.writer, "hi") is :wrote(count) { Console.print("wrote {count}") }
  while kernel.next_wakeup() is some(wakeup) {
    if wakeup.outcome is :got(bytes) { Console.print("woke with {bytes.utf8_lossy()}") }
  }

  // That closes the last writer.
  kernel.exit(child)
  if kernel.read(parent, ends.reader, edit buffer) is :end { Console.print("the end") }
}
```

It prints `asleep`, `wrote 2`, `woke with hi` and `the end`. For a larger example, run
`stet run demo/main.stet` in this folder. That's a small scheduler which runs a shell pipeline.

## What it promises
These are proved for any limits and any calls in any order.
- A new descriptor takes the lowest free number, unless you ask for another.
- A pipe's bytes are read in the order they were written, each once. A reader sees the end just when
  the pipe is drained and nobody can write to it.
- An open file or a pipe is kept just while a descriptor, or a sleeping read or write, uses it.
- No call stays asleep when it could go on, and none wakes twice.
- A write that's small when it's made goes in whole or not at all.

Files' names and contents are only tested, and so is the absence of panics and endless loops.
[The last section](#whats-proved-and-whats-tested) has the details. The sections before it are a
reference, to look things up in as you need them, and NOTES.md has a few finer rules.

## Calls
| Method of Kernel | What it does |
|-|-|
| `Kernel.new(limits)` | By default a process has 2^20 numbers, a new pipe holds 65,536 bytes, and a write of up to 4,096 is never split. `Limits` changes those. |
| `spawn()` | Starts a process with no descriptors. |
| `fork(pid)` | Starts a child with a copy of the table. The two share objects and file positions. |
| `exec(pid)`, `exit(pid)` | Interrupt the process's sleeping calls, and close its close-on-exec descriptors, or all of them. |
| `open(pid, name, options)` | Opens a file. `OpenOptions` has `access`, `create`, `truncate`, `append`, `close_on_exec` and `non_blocking`. |
| `unlink(name)` | Removes a name. The file stays until its last close. |
| `pipe(pid, close_on_exec, non_blocking)` | Returns a `reader` and a `writer`. The options are for both. |
| `duplicate(pid, fd, at_least, close_on_exec)` | Is dup, or F_DUPFD. |
| `duplicate_to(pid, fd, target)` | Is dup2. |
| `close(pid, fd)` | Frees the number, and the object if nothing else holds it. |
| `read(pid, fd, edit buffer)` | Returns `:got(count)`, `:end` or `:asleep(call)`. |
| `write(pid, fd, bytes)` | Returns `:wrote(count)` or `:asleep(call)`. It fails with `:broken_pipe` if nobody can read. |
| `seek(pid, fd, offset, from)` | Moves a file's position from its `:start`, `:current` position or `:end`. |
| `poll(pid, entries, immediate)` | Returns `:ready(list)` or `:asleep(call)`. |
| `next_wakeup()` | Returns a sleeping call that has ended, with its outcome. |
| `interrupt(call)` | Cuts a sleeping call short, as a signal does. |
| `set_close_on_exec`, `is_close_on_exec` | Change and read one descriptor's mark. |
| `set_non_blocking`, `is_non_blocking` | Change and read the mode of what a descriptor has open. |
| `set_pipe_capacity(pid, fd, capacity)`, `pipe_capacity(pid, fd)` | Change and read how many bytes one pipe can hold. |
| `descriptors(pid)`, `usage()` | List a process's numbers, and count the kernel's objects. |

A refused call fails with an `Error`, whose `errno` is Linux's number for it, and changes nothing.

## Sleeping
No method waits. A call that can't finish returns `:asleep(call)`, and the kernel finishes it during
the call that makes that possible. So after each call, take wakeups from `next_wakeup` until there
are none. Each call that slept has exactly one, even if its process has since exited, and it's never
retried.

| Outcome | When |
|-|-|
| `:got(bytes)` | Bytes arrived for a read. |
| `:end` | The pipe is drained, and its last writer has gone. |
| `:wrote(count)` | All of a write's bytes have gone in. |
| `:broken_pipe(sent)` | The last reader went, after `sent` bytes had gone in. |
| `:interrupted(sent)` | `interrupt`, `exec` or `exit` cut the call short. For a read or a poll, `sent` is 0. |
| `:ready(list)` | Some of a poll's entries are ready. |

A read returns the bytes that are there, and only sleeps if there are none and somebody can still
write. A write sleeps until all of its bytes have gone in. Each end's sleepers are served oldest
first, and a new write waits behind a sleeping one even if it would fit.

A write is *small* if its size is at most both `atomic_write` and its pipe's capacity. A small write
waits until all of it fits, and a larger one goes in as room is made.

A process may make other calls while one sleeps, as its threads would. If it closes the descriptor,
a sleeping read or write carries on, and holds its end of the pipe open until it wakes.

`exec` and `exit` interrupt before they close. So another process's write that was behind an
interrupted one may put bytes in, or finish, just before its pipe loses its last reader.

## A pipe's capacity
A new pipe has the kernel's capacity. `set_pipe_capacity` gives it any other from 1 to 2^31, or to the
kernel's capacity if that's larger. It isn't rounded, and lasts as long as the pipe does, through
`fork` and `exec`. Both calls take either end, work after the other has gone, and never sleep.

A new capacity decides at once how much fits, which writes are small, and when `poll` calls the pipe
writable. So setting it can wake sleeping writes and polls. The atomic size stays the kernel's.

These refusals are checked in order, and the first two apply to both calls.

| Error | errno | When |
|-|-:|-|
| `:no_such_process` | 3 | The pid is bad. |
| `:bad_descriptor`, `:not_a_pipe` | 9 | The number isn't open, or leads to a file. |
| `:invalid_argument` | 22 | The size is out of range. |
| `:pipe_too_full` | 16 | The pipe holds more bytes than that, even if nobody can read them. A sleeping write's unsent bytes don't count. |
| `:would_split` | 16 | A write that's asleep on the pipe is small now, by its whole size, and wouldn't be at that capacity. |

## Non-blocking mode
The mode belongs to an open file or to one end of a pipe, so duplicated and inherited descriptors
share it, and `exec` keeps it. It's off unless it's asked for. It doesn't affect files, empty reads
and writes, calls that are already asleep, or how the end and a broken pipe are reported.

On a non-blocking end, these rules apply.
- A read that would sleep fails with `:would_block`, whose errno is 11.
- A small write goes in whole, or would block. A larger one puts in what there's room for and returns
  that count, or would block if there's none. The bytes that it leaves cost no time.
- A write behind a sleeping write would block.

## Poll
`poll` takes a list of entries, such as `PollEntry { fd: 3, reading: true }`, each of which wants
`reading`, `writing`, both or neither. Numbers may repeat, and negative ones are skipped. The answer
has a `Ready` for each entry that's ready, in order, with its `index` and all of its conditions.

| Condition | When |
|-|-|
| `readable`, if wanted | It's a reading end whose pipe holds bytes, or a file that's open for reading. |
| `writable`, if wanted | It's a writing end with no sleeping write, and with room for the largest small write and at least one byte, or a file that's open for writing. |
| `hung_up` | It's a reading end with no writing descriptor or sleeping write left, even if bytes remain. |
| `broken` | It's a writing end with no reading descriptor or sleeping read left. |
| `invalid`, alone | The number isn't open, or the process closed it or duplicated another onto it while the poll slept. |

A poll moves no bytes, ignores the mode, keeps nothing open, and is only refused for a bad pid. With
nothing ready it sleeps, even on an empty list, unless `immediate` is true, and the answer is then
empty. There's no timeout.

A sleeping poll is judged at the end of each call, once sleeping reads and writes have been served.
All that are ready then wake, oldest first, after that call's other wakeups.

## Limits and costs
Memory isn't limited. Nothing bounds the number of processes or polls, or the bytes in files or in
sleeping writes, and any pipe can be made to hold 2 GB, so one simulated program can use up the
host's memory. A kernel can have 2^30 pipes and 2^30 open files at once, and one more of either
panics. `Limits.descriptors` can be at most 2^31.

On one core of a small virtual machine, most calls take 20 to 60 ns, or a few hundred among a million
objects. Forking a table of a million descriptors takes 15 us. These are the slow cases.
- **A very high number makes each fork slow,** however few are open. A table has 6 bytes for each 512
  numbers up to its highest, and a fork copies them. Near 2^31 that's 24 MB, and a fork, an exec and
  an exit take 15 to 30 ms together. Near 2^20 it's 12 KB and about 10 us. After that number is
  closed, the next fork or exec shortens the table.
- **Retrying a long interrupted write takes quadratic time,** since a write that sleeps copies all of
  its unsent bytes. Passing 128 MB with an interrupt after each 64 KB takes 27 s. It takes 35 ms if you
  offer `bytes[sent..].first_items(256 * 1024)` each time, and add the count of each `:wrote` or
  `:interrupted` to `sent`. Other writes can then get in between the pieces, so don't cut up a small
  one. Non-blocking writes don't have this cost.
- **A poll pays for its whole list.** Each entry takes 6 ns to check, and 130 ns to put to sleep and
  again to wake. Other calls only visit the polls that they wake.
- **A shrink to less than `atomic_write`** looks through the pipe's sleeping writes, at 7 ns each.

| What | Memory |
|-|-|
| A process | It takes about 450 bytes, and 2 KB for each page of 512 numbers that it uses above the first 64. A parent and its child share a page until one changes it. |
| An open file or an empty pipe | Each takes about 20 bytes. A capacity takes none, and nor does a gap of whole 4 KB pages in a file. |
| A lone sleeping read | It takes about 30 bytes, or 400 if its pipe's capacity isn't the kernel's. |
| A pipe with bytes or more sleepers | It takes about 200 bytes, plus those that it holds, which are freed up to 32 KB at a time. |
| A sleeping poll | It takes about 100 bytes for each entry. |

The room of freed processes, pages, objects and polls is kept for later ones, and so are the buffers
of up to 256 drained pipes. These figures are measured, and no test asserts them. To time each call
yourself, run `stet build test/full_size.stet -o tmp/full_size` and then tmp/full_size, which needs
2 GB. test/busy_machine.stet times a whole server beside a shell.

## What's proved and what's tested
The proofs are the claims in fdtable.stet and laws.stet, which `stet prove --list-claims` lists. They
are about calls that return or are refused. A program that imports the package proves some of them
again, which adds one or two minutes to its first `stet prove`.

**These are proved,** as well as the promises at the top.
- Each call changes just the numbers that it should, and no other process's table. A child has
  exactly its parent's descriptors, and `exec` keeps exactly those that aren't marked.
- `:too_many_open` means that the call can't find its numbers. A refused call changes nothing that a
  caller can see.
- Duplicated and inherited descriptors share a position and a mode, and separate opens share neither.
- A write gets `:broken_pipe` just when nobody can read. Whichever call closes an end's last
  descriptor, the reads or writes still asleep at the other end are told so, and none is told falsely.
- A pipe that can be read loses no bytes, except the unsent ones of a write that's interrupted, which
  is told how many it had sent. `interrupt` cuts short no other call, and `exec` and `exit` cut short
  no other living process's read or write.
- A read or a write in non-blocking mode never sleeps, and would block in just the cases listed above.
- A poll's answer has just the ready entries and their conditions. Straight afterwards, a read on a
  readable or hung-up entry, or a small write on a writable one, neither sleeps nor would block.
- `set_pipe_capacity` is refused in just the cases listed above, and changes no other pipe. A capacity
  that a pipe has had is never out of range.

**These are only tested.**
- No call panics or runs forever.
- Files have the right names, contents and refusals, writes and seeks move a position by the right
  amount, and an unlinked file is freed at its last close.
- `interrupt`, `exec` and `exit` cut short every read and write that they should, and wake calls in the
  right order, and `exec` and `exit` spare other processes' polls.
- A wakeup has the right pid, and a sleeping read gets the right number of bytes, which fit its buffer.
  An interrupted poll, and a write that breaks its own pipe, are told the right count.
- Each error has Linux's `errno`, and a refusal gives the right `Error`. That's only proved for
  `:too_many_open`, `:broken_pipe`, `:would_block` and the rows for `set_pipe_capacity`.
- `descriptors` and `usage` are right, a pid is never given out again, and unused pages and ended
  polls are freed.

The tests compare random calls from several processes with a plain model, and longer runs with a
simpler kernel in tests/plain. They also run writers, readers and an event loop under a random
scheduler. `stet test --scripts` runs them all.

**These are checked as the package runs,** and the proofs rely on that. A pipe holds no more than its
capacity, no count goes below zero, an empty slot isn't used, and copying a page never takes an
object's last reference. Breaking one of those would panic.
