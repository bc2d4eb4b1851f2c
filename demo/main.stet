// A tiny kernel, whose shell runs `greet | shout > out.txt` through a pipe of eight bytes.
//
// The shell is slow to close its own copy of the pipe's writer, which shows that it's the last
// close, and not greet's exit, that lets shout see the end.
import fdtable { Kernel, Limits, OpenOptions, Pid }

const stdin = 0
const stdout = 1

type Program = greet | shout
data Task { pid: Pid, program: Program, has_written: Bool = false, is_asleep: Bool = false }
type Machine { kernel: Kernel, tasks: List<Task> = [] }

// Forks the shell, gives the child its input and output, and starts a program in it.
fn Machine.start(edit self, shell: Pid, program: Program, input: Int, output: Int) {
  pid = @kernel.fork(shell)
  @kernel.duplicate_to(pid, input, stdin)
  @kernel.duplicate_to(pid, output, stdout)
  @kernel.exec(pid)
  Console.print("{program} starts with descriptors {@kernel.descriptors(pid)}")
  @tasks.push(Task { pid, program })
}

// Runs tasks until they've all exited or are asleep.
fn Machine.run(edit self) {
  loop {
    while @kernel.next_wakeup() is some(wakeup) { @wake(wakeup) }
    index = @tasks.find_last_where(task => not task.is_asleep) else return
    @step(index)
  }
}

// Lets a task make its next system call.
fn Machine.step(edit self, index: Size) {
  edit task = @tasks[index]
  match task.program {
    :greet if task.has_written => @exit(index)
    :greet => {
      task.has_written = true
      if @kernel.write(task.pid, stdout, "hello through a pipe") is :asleep(_) {
        fall_asleep(edit task)
      }
    }
    :shout => {
      var buffer = [u8(0); 64]
      match @kernel.read(task.pid, stdin, edit buffer) {
        :got(count) => @shout(task.pid, buffer[..count])
        :end => @exit(index)
        :asleep(_) => fall_asleep(edit task)
      }
    }
  }
}

fn fall_asleep(edit task: Task) {
  Console.print("{task.program} sleeps")
  task.is_asleep = true
}

// A call that slept is already finished when it wakes, so the task only has to take its outcome.
fn Machine.wake(edit self, wakeup: fdtable.Wakeup) {
  pid = wakeup.call.pid
  edit task =
    @tasks.first_where(candidate => candidate.pid == pid) else panic("no task exits in its sleep")
  task.is_asleep = false
  match wakeup.outcome {
    :got(bytes) => {
      Console.print("{task.program} wakes with {bytes.size} bytes")
      @shout(pid, bytes)
    }
    :end => Console.print("{task.program} wakes and sees the end")
    :wrote(count) => Console.print("{task.program} wakes, having written {count} bytes")
    :broken_pipe(_) | :interrupted(_) => Console.print("{task.program} was cut short")
    :ready(_) => panic("no task polls")
  }
}

// Shout's output is a file, so this write never sleeps.
fn Machine.shout(edit self, pid: Pid, bytes: [u8]) {
  _ = @kernel.write(pid, stdout, bytes.upper_ascii())
}

fn Machine.exit(edit self, index: Size) {
  task = @tasks.remove(index)
  Console.print("{task.program} exits")
  @kernel.exit(task.pid)
}

fn main() {
  var machine = Machine { kernel: Kernel.new(Limits { pipe_capacity: 8 }) }
  shell = machine.kernel.spawn()
  creating = OpenOptions { access: :read_write, create: :if_missing }
  _ = machine.kernel.duplicate(shell, machine.kernel.open(shell, "terminal", creating))

  // These are close-on-exec, so each program only keeps what's moved to its stdin and stdout.
  ends = machine.kernel.pipe(shell, close_on_exec: true)
  out = machine.kernel.open(shell, "out.txt", OpenOptions { ..creating, close_on_exec: true })
  machine.start(shell, :greet, input: stdin, output: ends.writer)
  machine.start(shell, :shout, input: ends.reader, output: out)
  machine.kernel.close(shell, ends.reader)
  machine.run()

  Console.print("the shell closes the last writer")
  machine.kernel.close(shell, ends.writer)
  machine.run()

  // The shell shares its position in out.txt with shout, which has moved it to the end.
  var text = List.filled(machine.kernel.seek(shell, out, 0, from: :current), u8(0))
  machine.kernel.seek(shell, out, 0)
  _ = machine.kernel.read(shell, out, edit text)
  Console.print("out.txt has: {text.utf8_lossy()}")
}
