// Which of a poll's entries are ready.
import ./calls { Pid, PollEntry, Ready }
import ./files { Files }
import ./objects { Object, id_of, kind_of }
import ./pipes { Pipes }
import ./processes { Processes }

// Returns the ready entries of a living process's poll, in order.
pub fn ready_entries(
  processes: Processes,
  files: Files,
  pipes: Pipes,
  pid: Pid,
  entries: [PollEntry],
) -> List<Ready> {
  var answer = List<Ready>()
  for index, entry in entries {
    if entry.fd < 0 { continue }
    object = processes.get(pid, entry.fd) catch _ { panic("a poll's process is alive") }
    ready = conditions(files, pipes, object, entry, index)
    if ready != (Ready { index }) { answer.push(ready) }
  }

  answer
}

fn conditions(files: Files, pipes: Pipes, object: Object, entry: PollEntry, index: Size) -> Ready {
  match kind_of(object) {
    :nothing => Ready { index, invalid: true }
    :file => {
      access = files.access(id_of(object))
      Ready {
        index,
        readable: entry.reading and access.can_read,
        writable: entry.writing and access.can_write,
      }
    }
    :read_end => {
      status = pipes.status(id_of(object))
      Ready { index, readable: entry.reading and status.has_bytes, hung_up: not status.has_writer }
    }
    :write_end => {
      status = pipes.status(id_of(object))
      writable = entry.writing and pipes.takes_small_writes(status)
      Ready { index, writable, broken: not status.has_reader }
    }
  }
}
