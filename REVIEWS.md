# Reviews

## 2027-01-07, at dabe072
No bug was found.

**Tried,** through callers that weren't committed:
- 12 million random calls against a separate model of README.md and NOTES.md, which agreed on every
  answer and wakeup. They had reads and writes of up to 150 KB, changes of capacity among sleepers
  and polls, files with gaps up to position 2^63 - 1, empty and look-alike names, up to 2^31
  numbers, extreme arguments, dead pids and made-up calls.
- Twenty loads meant to be slow or to leak, each at two sizes. They included a million polls under
  constant resizing, 20 MB through a pipe of one byte, files written backwards or in huge strides,
  and 5 million short-lived processes, whose memory stayed flat. None took over 3 s.
- The demo, and the README's example in a program that imports the package, which also proves.

**For the owner to decide.** Each of these is documented, so none counts as a bug.
1. Shrinking a pipe can tear a small write that's already asleep. With an atomic size of 4, set the
   capacity to 4, write 2 bytes, and write 4, which sleeps with none sent. Set 3, and interrupt it.
   It wakes with `:interrupted(1)`, and the reader gets one byte of a message that was small when it
   was written. Any process that has either end can cause this. Should such a shrink be refused?
2. A pipe can't shrink below the bytes that it holds, which is the open question in NOTES.md. Write
   5 bytes and set 3: it's refused with errno 16, even after the reader is closed. The ticket allows
   any size.
3. A small capacity doesn't bound a pipe's memory. Write 32 KB, read all but one byte, and set 1.
   The 32 KB stay until that byte is read, so 20,000 such pipes took 633 MB.
4. A kernel doesn't notice another kernel's `Pid` or `Call`. With two new kernels, `b.exit` of a's
   first pid ends b's first process, and `b.interrupt` of a's first call cuts b's short.

**What the claims permit.** With either of these slips planted in a copy, every claim was still
proved, and only the tests failed.
- A sleeping write that loses its last reader is told `:wrote`, with its full size.
- `interrupt` adds a byte that nobody wrote to the pipe. `exec` and `exit` rest on the same claim.

## 2027-01-07, at b6c9d00
No bug was found. This review looked where the one above didn't.

**Tried,** through callers that weren't committed:
- 2 million random calls, made on real Linux and replayed on a release of a program that imports the
  package. Every answer and errno agreed. They covered files, duplicating, fork, exec, exit,
  non-blocking pipes, capacities and immediate polls, with 1 to 600 numbers. Pipes' sizes were whole
  pages, since Linux counts those, and no call slept.
- The ticket's rule that other programs keep their speed, against 2bccaa6. Six small loops took at
  most 2.5% more instructions, and the busy machine's time was within 3%, with the same digest.
- Copying a kernel every seventh call, among sleepers, and wrecking one of the two. In 600,000 calls
  the other's answers never changed, and the wrecked one freed everything. The JavaScript build gave
  the native one's answers on 60,000 calls.
- Sizes around 2^32: a sleeping read's buffer, one write to a pipe, a file with and without a gap,
  the pids of one slot, and the calls made while another sleeps.
- 20,000 living children of a process with a million descriptors, a chain of 2 million forks, and
  10 million wakeups that were only taken at the end.

**For the owner to decide.** Each follows from what README.md says, so none counts as a bug. This
machine took about twice the README's times.
1. Retrying an interrupted write takes quadratic time. Write 128 MB to a default pipe, interrupt the
   write, read 64 KB, and write the rest, until it's all sent. That took over 30 s, where
   non-blocking writes took 23 ms. README.md says not to interrupt a write, but a kernel can't choose
   when its programs get signals.
2. One very high number makes every fork slow. With `descriptors: 1 << 31`, duplicate a file to
   2^31 - 1. Then 1,000 rounds of fork, exec and exit took 27 s, with just two descriptors open.
   README.md gives the 24 MB, but not the time.
3. An event loop pays for its whole list each time it sleeps. Polling 10,000 pipes again after each
   of 10,000 messages took over 12 s. No call keeps a list between polls, as epoll does.
4. `Limits` allows a capacity that `set_pipe_capacity` refuses. With `pipe_capacity: 1 << 40`, setting
   a pipe to the capacity that it already has fails with errno 22. So a program that shrinks such a
   pipe can't restore it.
