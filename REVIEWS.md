# Reviews

## 2027-01-07, at dabe072
No bug was found.

**Tried,** through callers that weren't committed:
- 12 million random calls against a separate model of README.md and NOTES.md, which agreed on every
  answer and wakeup. They had reads and writes of up to 150 KB, changes of capacity among sleepers
  and polls, files with gaps up to position 2^63 - 1, empty and look-alike names, up to 2^31
  numbers, extreme arguments, dead pids and made-up calls.
- Twenty loads meant to be slow or to leak, each at two sizes. They included a million polls under
  constant resizing, 20 MB through a pipe of one byte, files written backwards or in huge strides,
  and 5 million short-lived processes, whose memory stayed flat. None took over 3 s.
- The demo, and the README's example in a program that imports the package, which also proves.

**For the owner to decide.** Each of these is documented, so none counts as a bug.
1. Shrinking a pipe can tear a small write that's already asleep. With an atomic size of 4, set the
   capacity to 4, write 2 bytes, and write 4, which sleeps with none sent. Set 3, and interrupt it.
   It wakes with `:interrupted(1)`, and the reader gets one byte of a message that was small when it
   was written. Any process that has either end can cause this. Should such a shrink be refused?
2. A pipe can't shrink below the bytes that it holds, which is the open question in NOTES.md. Write
   5 bytes and set 3: it's refused with errno 16, even after the reader is closed. The ticket allows
   any size.
3. A small capacity doesn't bound a pipe's memory. Write 32 KB, read all but one byte, and set 1.
   The 32 KB stay until that byte is read, so 20,000 such pipes took 633 MB.
4. A kernel doesn't notice another kernel's `Pid` or `Call`. With two new kernels, `b.exit` of a's
   first pid ends b's first process, and `b.interrupt` of a's first call cuts b's short.

**What the claims permit.** With either of these slips planted in a copy, every claim was still
proved, and only the tests failed.
- A sleeping write that loses its last reader is told `:wrote`, with its full size.
- `interrupt` adds a byte that nobody wrote to the pipe. `exec` and `exit` rest on the same claim.
