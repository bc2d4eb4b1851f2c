// The names of processes and of sleeping calls, and what a call sees when it wakes.

// Names a process. A kernel never gives out the same one twice.
pub type Pid = distinct u64

// Returns where a process is kept. The rest of its pid counts the processes that were there before.
pub fn slot_of(pid: Pid) -> u32 { u32.wrap(u64(pid)) }

// Names a read, a write or a poll that went to sleep. They're numbered in the order they're made.
pub data Call { pid: Pid, number: Int }

// How a read went. It only gets 0 bytes if its buffer is empty.
pub type ReadResult = got(Size) | end | asleep(Call)
pub type WriteResult = wrote(Size) | asleep(Call)

// A number that a poll asks about, and what it wants to do. A negative number is skipped.
pub data PollEntry { fd: Int, reading: Bool = false, writing: Bool = false }

// An entry of a poll that's ready, by its index in the list. It has at least one condition.
pub data Ready {
  index: Size,
  readable: Bool = false,  // Reading is wanted, and it's a pipe with bytes or a readable file.
  writable: Bool = false,  // Writing is wanted, and any small write would go straight in.
  hung_up: Bool = false,   // It's a reading end with no writer left, though it may have bytes.
  broken: Bool = false,    // It's a writing end with no reader left.
  invalid: Bool = false,   // The number isn't open, or was closed while the poll slept.
}

pub type PollResult = ready(List<Ready>) | asleep(Call)

// How a sleeping call ended.
pub type Outcome =
  | got(List<u8>)       // A read got these bytes: at least one, and no more than its buffer's size.
  | end                 // A read found the pipe drained, with no writer left.
  | wrote(Size)         // A write put all of its bytes in the pipe.
  | broken_pipe(Size)   // A write lost its last reader, after this many bytes had gone in.
  | interrupted(Size)   // The call was cut short, after it had written this many bytes.
  | ready(List<Ready>)  // A poll found these entries ready: at least one, in order.

pub data Wakeup { call: Call, outcome: Outcome }
