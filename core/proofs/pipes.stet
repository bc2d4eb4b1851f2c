// Lemmas about a kernel's pipes.
part of pipes

// Waking more of a pipe's sleepers just adds to the wakeups of the change before.
proof fn Pipes.then_woke(self, between: Pipes, before: Pipes, id: Id<Pipe>, state: PipeState) {
  require between.set_and_woke(before, id, state) and @set_and_woke(between, id, between.state(id))
  claim @set_and_woke(before, id, state)

  follows_in_turn(
    state,
    between.woken_since(before),
    between.state(id),
    @woken_since(between),
    @state(id),
  )
}

proof fn Pipes.woke_one_pipe(self, before: Pipes, id: Id<Pipe>) {
  spec was = before.state(id)

  require @closed_end(before, id) and @has_calls_of(before) and identical(@polls, before.polls)

  claim @woke_rightly(before)

  unfold @woke_rightly(before)
  prove @state(id).carries_on(was)
  prove every wakeup in @woken_since(before) { was.sleeping(wakeup.call.number) > 0 } by {
    prove times_woken(@woken_since(before), wakeup.call.number) > 0
  }
}

pub proof fn Pipes.woke_in_turn(self, between: Pipes, before: Pipes) {
  require between.woke_rightly(before) and @woke_rightly(between)
  claim @woke_rightly(before)

  unfold between.woke_rightly(before)
  unfold @woke_rightly(between)
  unfold @woke_rightly(before)
  prove @woken_since(before) == between.woken_since(before) + @woken_since(between)
}

pub proof fn Pipes.then_woke_polls(self, served: Pipes, before: Pipes) {
  require served.wakes_each_once(before) and @only_woke_polls(served)
  claim @wakes_each_once(before)

  prove @woken_since(before) == served.woken_since(before) + @woken_since(served)
}

proof fn Pipes.slept_writing(self, before: Pipes, id: Id<Pipe>, call: Call, bytes: [u8]) {
  spec was = before.state(id)

  require @added_call(before, call.pid, id, call) and identical(@polls, before.polls)
  require @set_and_woke(before, id, was.with_write(call.number, bytes))

  claim @wakes_each_once(before)

  prove every number: Int {
    @state(id).sleeping(number) + times_woken(@woken_since(before), number)
      == was.sleeping(number) + Int(number == call.number)
  }
}
