# fdtable
The descriptor layer of a simulated kernel. Each process has a table of descriptors, which lead to
shared, counted objects: in-memory files, and bounded pipes that put readers and writers to sleep.
An event loop can use non-blocking mode and `poll` instead. The package uses no clock, disk or
thread, so the same calls always give the same results.

Add it with `stet add DIR os/fdtable`, where DIR is this folder.

```stet
import os/fdtable { Kernel }

fn main() {
  var kernel = Kernel.new(), buffer = [u8(0); 64]
  parent = kernel.spawn()
  ends = kernel.pipe(parent)
  child = kernel.fork(parent)
  kernel.close(parent, ends.writer)

  // The child still has a writer, so the parent's read goes to sleep.
  if kernel.read(parent, ends.reader, edit buffer) is :asleep(_) { Console.print("asleep") }
  if kernel.write(child, ends.writer, "hi") is :wrote(count) { Console.print("wrote {count}") }
  while kernel.next_wakeup() is some(wakeup) {
    if wakeup.outcome is :got(bytes) { Console.print("woke with {bytes.utf8_lossy()}") }
  }

  // That closes the last writer.
  kernel.exit(child)
  if kernel.read(parent, ends.reader, edit buffer) is :end { Console.print("the end") }
}
```

This prints `asleep`, `wrote 2`, `woke with hi` and `the end`. demo/main.stet is a small scheduler
that runs a shell pipeline. Build it with `stet build demo/main.stet -o tmp/demo`, and run tmp/demo.

## Calls
| Method of Kernel | What it does |
|-|-|
| `Kernel.new(limits)` | By default a process has 2^20 numbers, a new pipe holds 65,536 bytes, and a write of up to 4,096 is never split. `Limits` changes those. |
| `spawn()` | Starts a process with no descriptors. |
| `fork(pid)` | Starts a child with a copy of the table. The two share objects and file positions. |
| `exec(pid)`, `exit(pid)` | Interrupt the process's sleeping calls, and close its close-on-exec descriptors, or all of them. |
| `open(pid, name, options)` | Opens a file. `OpenOptions` has `access`, `create`, `truncate`, `append`, `close_on_exec` and `non_blocking`. |
| `unlink(name)` | Removes a name. The file stays until its last close. |
| `pipe(pid, close_on_exec, non_blocking)` | Returns a `reader` and a `writer`. The options are for both. |
| `duplicate(pid, fd, at_least, close_on_exec)` | Is dup, or F_DUPFD. |
| `duplicate_to(pid, fd, target)` | Is dup2. |
| `close(pid, fd)` | Frees the number, and the object if nothing else holds it. |
| `read(pid, fd, edit buffer)` | Returns `:got(count)`, `:end` or `:asleep(call)`. |
| `write(pid, fd, bytes)` | Returns `:wrote(count)` or `:asleep(call)`. It fails with `:broken_pipe` if nobody can read. |
| `seek(pid, fd, offset, from)` | Moves a file's position from its `:start`, `:current` position or `:end`. |
| `poll(pid, entries, immediate)` | Returns `:ready(list)` or `:asleep(call)`. |
| `next_wakeup()` | Returns a sleeping call that has ended, with its outcome. |
| `interrupt(call)` | Cuts a sleeping call short, as a signal does. |
| `set_close_on_exec`, `is_close_on_exec` | Change and read one descriptor's mark. |
| `set_non_blocking`, `is_non_blocking` | Change and read the mode of what a descriptor has open. |
| `set_pipe_capacity(pid, fd, capacity)`, `pipe_capacity(pid, fd)` | Change and read how many bytes one pipe can hold. |
| `descriptors(pid)`, `usage()` | List a process's numbers, and count the kernel's objects. |

A refused call fails with an `Error`, whose `errno` is Linux's number for it, and changes nothing.

Memory isn't limited. Nothing bounds the number of processes or polls, or the bytes in files or in
sleeping writes, and any pipe can be made to hold 2 GB, so one simulated program can use up the
host's memory. A kernel can have 2^30 pipes and 2^30 open files at once, and one more of either
panics.

## Sleeping
No method waits. A call that can't finish returns `:asleep(call)`, and the kernel finishes it during
the call that makes that possible. So after each call, take wakeups from `next_wakeup` until there
are none. Each call that slept has exactly one, even if its process has since exited, and it's never
retried.

| Outcome | When |
|-|-|
| `:got(bytes)` | Bytes arrived for a read. |
| `:end` | The pipe is drained, and its last writer has gone. |
| `:wrote(count)` | All of a write's bytes have gone in. |
| `:broken_pipe(sent)` | The last reader went, after `sent` bytes had gone in. |
| `:interrupted(sent)` | `interrupt`, `exec` or `exit` cut the call short. For a read or a poll, `sent` is 0. |
| `:ready(list)` | Some of a poll's entries are ready. |

A process may make other calls while one sleeps, as its threads would. If it closes the descriptor,
a sleeping read or write carries on, and holds its end of the pipe open until it wakes.

## A pipe's capacity
A new pipe has the kernel's capacity. `set_pipe_capacity` gives it any other from 1 to 2^31, or to the
kernel's capacity if that's larger. It isn't rounded, and lasts as long as the pipe does, through
`fork` and `exec`. Both calls take either end, work after the other has gone, and never sleep.

A new capacity decides at once how much fits, which writes are small, and when `poll` calls the pipe
writable. So setting it can wake sleeping writes and polls. The atomic size stays the kernel's.

These refusals are checked in order, and the first two apply to both calls.

| Error | errno | When |
|-|-:|-|
| `:no_such_process` | 3 | The pid is bad. |
| `:bad_descriptor`, `:not_a_pipe` | 9 | The number isn't open, or leads to a file. |
| `:invalid_argument` | 22 | The size is out of range. |
| `:pipe_too_full` | 16 | The pipe holds more bytes than that, even if nobody can read them. A sleeping write's unsent bytes don't count. |
| `:would_split` | 16 | A write that's asleep on the pipe is small now, by its whole size, and wouldn't be at that capacity. |

So a write that's small when it's made goes in whole or not at all, whatever happens while it sleeps.

## Non-blocking mode
The mode belongs to an open file or to one end of a pipe, so duplicated and inherited descriptors
share it, and `exec` keeps it. It's off unless it's asked for. It doesn't affect files, empty reads
and writes, calls that are already asleep, or how the end and a broken pipe are reported.

A write is *small* if its size is at most both `atomic_write` and its pipe's capacity. On a
non-blocking end:
- A read that would sleep fails with `:would_block`, whose errno is 11.
- A small write goes in whole, or would block. A larger one puts in what there's room for and returns
  that count, or would block if there's none. The bytes that it leaves cost no time.
- A write behind a sleeping write would block.

## Poll
`poll` takes a list of entries, such as `PollEntry { fd: 3, reading: true }`, each of which wants
`reading`, `writing`, both or neither. Numbers may repeat, and negative ones are skipped. The answer
has a `Ready` for each entry that's ready, in order, with its `index` and all of its conditions.

| Condition | When |
|-|-|
| `readable`, if wanted | It's a reading end whose pipe holds bytes, or a file that's open for reading. |
| `writable`, if wanted | It's a writing end with no sleeping write, and with room for the largest small write and at least one byte, or a file that's open for writing. |
| `hung_up` | It's a reading end with no writing descriptor or sleeping write left, even if bytes remain. |
| `broken` | It's a writing end with no reading descriptor or sleeping read left. |
| `invalid`, alone | The number isn't open, or the process closed it or duplicated another onto it while the poll slept. |

A poll moves no bytes, ignores the mode, counts as neither a reader nor a writer, and is only refused
for a bad pid. With nothing ready it sleeps, even on an empty list, unless `immediate` is true, and
the answer is then empty. There's no timeout.

A sleeping poll is judged at the end of each call, once sleeping reads and writes have been served.
All that are ready then wake, oldest first, after that call's other wakeups.

## Speed
The times are from one core of a small virtual machine, where a cache miss takes over 100 ns.

test/busy_machine.stet runs a server with a million descriptors beside a shell. A round takes about
2.9 s and 110 MB, including the caller's own work and some 50 MB of file contents.

| Part of a round | Time |
|-|-:|
| Fill the table, and later close it | 0.17 s |
| Close and replace 2 million descriptors at random | 0.70 s |
| Send 3 million messages to 100,000 sleeping reads | 0.75 s |
| Fork, exec and exit 520 helpers | 0.004 s |
| Run 100,000 pipelines, which pass 1.2 GB | 1.27 s |

test/full_size.stet times single calls, with up to 2^20 descriptors. It leaves out the row that takes
27 s, which is its `interrupted_writes` with all 128 MB offered.

| Work | Time |
|-|-:|
| Take the next number | 20 ns |
| Close a random number in a full table, and take it again | 60 ns |
| Close the first and the last, and take both again, which is the longest search | 40 ns |
| Fork a full table | 15 us |
| Write and read 16 bytes through a pipe, or 4,096 | 25 ns, 100 ns |
| Sleep in a read, and be woken by a write | 25 ns |
| Pass 128 MB by non-blocking writes, each of which offers all the rest | 17 ms |
| Pass 128 MB by blocking writes that offer all the rest, with an interrupt after each 64 KB | 27 s |
| The same, offering at most 256 KB at a time | 35 ms |
| Poll a million entries without sleeping | 6 ms |
| Put that poll to sleep, or wake it | 0.13 s |
| Interrupt one of 100,000 polls on a pipe, and start another | 900 ns |
| Set a pipe's capacity, and read it back | 20 ns |
| Fill a pipe of 2^31 bytes, and drain it | 0.9 s |

- A process takes about 450 bytes, which hold its first 64 numbers. Higher ones take 2 KB for each
  page of 512 that's in use. A parent and its child share those pages, even after an exec, and the
  first change to one copies it.
- Each process also has its own list of pages, at 6 bytes for each 512 numbers up to its highest.
  That's 12 KB for a number near 2^20, and 24 MB near 2^31. After a close, the next fork or exec
  shortens it.
- An open file takes about 20 bytes, and so does an empty pipe. A lone sleeping read adds about 30.
  A pipe that has bytes or more sleepers takes about 200, plus its bytes. A long write's bytes are
  freed 32 KB at a time, and the room for sleepers is kept until the pipe has no bytes or sleepers.
- A capacity takes no memory, however large it is. But on a pipe whose capacity isn't the kernel's, a
  lone sleeping read takes about 400 bytes.
- A shrink to less than `atomic_write` looks through the pipe's sleeping writes, at about 7 ns each.
- A write that sleeps copies all of its unsent bytes, and an interrupt throws that copy away. So if
  signals keep interrupting a long write, offering all the rest each time takes quadratic time, as the
  table shows. Offer a few pipefuls at a time instead, as in `bytes[sent..].first_items(256 * 1024)`,
  and add the count of each `:wrote` or `:interrupted` to `sent`. Other writes can then get in between
  the pieces, so don't cut up a small one. To try a write without waiting, use non-blocking mode.
- A call only visits the polls that it wakes. While any poll sleeps, a read or a write takes 1 or 2 ns
  to see that its pipe isn't watched, and about 20 ns on a watched pipe where it wakes none.
- A sleeping poll takes about 100 bytes for each entry. The indexes keep their room for later polls.
- A gap of whole 4 KB pages in a file takes no memory.
- `exec` and `exit` list the references that they drop, at 4 bytes each, and keep that room for the
  next one.
- The slots of freed processes, pages and objects are kept for later ones, and so is the room of up
  to 256 drained pipes.

## What's proved
These are claims on the `Kernel` that callers run, for any limits and any calls in any order. They're
in fdtable.stet. rules.stet, core/pipes.stet, core/pipe_state.stet and core/poll_rules.stet define their
terms. They're about calls that return or are refused, so they don't rule out a panic or an endless loop.

**Numbers and tables**
- `open`, `duplicate` and `pipe` take the lowest free number, or for a pipe the lowest two, and stay
  below the limit. Each number is then open, has the mark that was asked for, and leads to the new
  open file, the duplicated object, or its end of a new, empty pipe.
- `:too_many_open` means that the call can't find its numbers: one for `open`, two for `pipe`, or one
  from `at_least` up for `duplicate`. Otherwise a living process can always make a pipe, create a
  file to write, and duplicate an open descriptor from an `at_least` that's in range.
- A spawned process has no descriptors, a child has exactly its parent's, and `exec` keeps exactly
  those that aren't marked. `close`, `duplicate_to` and `set_close_on_exec` change just the one
  number, as asked, and are only refused for a bad pid or number.
- No call changes another process's table, even if the two share pages.
- The bitmaps agree with their tables, each page counts just the tables that have it, and each
  object's count matches the tables and the pages.

**Objects**
- An open file is kept just while some descriptor leads to it. A pipe is kept just while a
  descriptor or a sleeping read or write uses it.
- A position belongs to an open file, which duplicated and inherited descriptors share, and a new
  `open` shares with none. Using or closing one open file never moves another's position, and
  `unlink` moves none.
- A refused call changes nothing, except where a table's next search for a free number starts.

**Pipes,** whether or not they have bytes or sleepers
- A read gets the oldest bytes, as many as there are or fit. It sees the end just when the pipe is
  drained, no process has a writing descriptor, and no write is asleep. Otherwise it sleeps, or in
  non-blocking mode would block.
- A write of some bytes gets `:broken_pipe` just when no process has a reading descriptor and no read
  is asleep. It only sleeps if it doesn't fit, or is behind another.
- A sleeping call is never told of the end or of a broken pipe unless that's true.
- When `close`, `duplicate_to`, `exec` or `exit` closes a pipe's last reading descriptor, each write
  that's asleep on it is told `:broken_pipe`, with what it had sent. When one closes the last writing
  descriptor, each sleeping read is told `:end`.
- `exec` and `exit` interrupt before they close, but never a read or a write of another living process.
  So such a read always gets the end. Such a write may finish before the close, but only if all of its
  bytes go into the pipe.
- A write can break its own pipe, by waking the last sleeping read. It's then only told `:wrote` if all
  of its bytes went to reads or into the pipe.
- Reads get the bytes in the order they were written, each once, and none is lost while anyone can
  read, including a sleeping write's unsent bytes. Each end's sleepers wake oldest first. This is
  proved of every call but `exec`, `exit` and `interrupt`.
- Those three take from a pipe that can still be read just the unsent bytes of the writes that they cut
  short, which are told how many they had sent. They add no byte, keep the others in order, and give
  none to a read. `interrupt` cuts short no call but the one that it's given.
- A small write that goes to sleep has put in nothing. Through every later call, a small sleeping write
  stays small and puts in no more, or else wakes. It's then told `:wrote` with its whole size, or that
  no more went in.
- A read only stays asleep while its pipe is empty. Writes only stay asleep while the rest of the
  oldest one doesn't fit, and the pipe is full or has less room than `atomic_write`. Neither stays
  asleep once no process has a descriptor for the other end.
- A call that slept is either still asleep or has had just one wakeup, and `next_wakeup` returns
  each wakeup once, in order. The proofs tell calls apart by their numbers alone.

**Non-blocking mode and poll**
- `open`, `pipe` and `set_non_blocking` give just their own objects the mode that was asked for, and
  no other call changes a mode.
- A read or a write in non-blocking mode never sleeps. It would block in just the cases that are
  listed above, and a larger write puts in just what there's room for.
- A poll's answer, at once or in a wakeup, has just the ready entries, in order, each with just its
  conditions. A poll changes no table, file or pipe, is only refused for a bad pid, and sleeps just
  when nothing is ready and it isn't `immediate`.
- Straight after the call that made an answer, a read on a readable or hung-up entry, or a small
  write on a writable one, neither sleeps nor would block.
- Between calls, no sleeping poll has an entry that's ready. Each wakes just once, and never with an
  empty answer. Ready polls wake oldest first, after the call's other wakeups.
- `close` and `duplicate_to` wake each of the process's polls that lists the number, with that entry
  invalid. `exec` and `exit` leave none of its polls asleep.

**Capacities**
- `pipe_capacity` gives the same answer through every descriptor for a pipe, and is refused for any
  other number. That's the capacity by which the rules above judge room, small writes and `writable`.
- A new pipe has the kernel's capacity, and no call but `set_pipe_capacity` changes it.
- A capacity that a pipe has had is never out of range.
- `set_pipe_capacity` is refused in just the cases that are listed above, with an error from the
  first row that applies. Otherwise the pipe then has exactly the capacity that was asked for.
- It changes no other pipe, and no table or file. It keeps the bytes that can still be read, in order,
  including a sleeping write's unsent ones.

tests/plain has proved claims too, but they're about the untuned kernel that's kept there, and
nothing above rests on them. A program that imports the package proves some of its claims again,
which adds one or two minutes to that program's first `stet prove`.

## What's only tested
- That `interrupt`, `exec` and `exit` cut short every read and write that they should, that `exec` and
  `exit` cut short no other process's poll, and the order in which those three wake calls.
- The pid in any wakeup but a ready poll's, the count that an interrupted poll or a write that breaks
  its own pipe is told, and how many bytes each sleeping read gets, even that they fit its buffer.
- That programs which never set a capacity get the answers that they did before.
- Files' names and contents, how far a write or a seek moves a position, which file calls are refused,
  and when an unlinked file is freed.
- Which `Error` a refusal gives, apart from `:too_many_open`, `:broken_pipe`, `:would_block` and the
  row for `set_pipe_capacity`, and which `errno` an error has.
- What `descriptors` and `usage` return, and that a pid is never given out again.
- That a page is freed once no process has a number open in it, and that an ended poll leaves nothing
  behind.
- That no call panics or runs forever.

The tests compare random calls from several processes with a plain model that keeps no counts, on
many limits, and down to the order of each pipe's wakeups. They compare longer runs with the untuned
kernel, which has no poll, non-blocking mode or changes of capacity, down to the pids and the order
of all wakeups. They also run writers, readers and an event loop under a random scheduler, and check
the busy machine's answers against the untuned kernel's digest. test/full_size.stet fills the
largest pipe, so it needs 2 GB. The times and sizes above are measured, and no test asserts them.

## What's checked at run time
A pipe holds no more than its capacity, no count goes below zero, an object's slot isn't used while
it's empty, and copying a page never takes an object's last reference. Breaking one of those would
panic, and the proofs rely on that. No check would notice a freed object whose slot has been given to
another. The proofs rule that out for open files and pipes, and for a file's contents it's only
tested.
