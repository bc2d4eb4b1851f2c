test "one long sleep doesn't make a busy process's log grow" {
  var sleepers = Sleepers<u8>.new()
  first = sleepers.add(Pid(0), 7, (edit _) => {})
  for _ in 0..1000 {
    call = sleepers.add(
      Pid(0),
      8,
      (edit entries) => entries.retain(entry => entry.number == first.number),
    )
    expect sleepers.pipe_of(call) == 8 and sleepers.pipe_of(first) == 7
    sleepers.wake(Wakeup { call, outcome: :end })
    expect sleepers.logs[0].entries.size <= 2 * sweep_margin
  }
}

test "a call is only found under its own pid" {
  var sleepers = Sleepers<u8>.new()
  call = sleepers.add(Pid(1), 7, (edit _) => {})
  expect sleepers.pipe_of(Call { ..call, pid: each(Pid(0), Pid(2), Pid(0x1_0000_0001)) }) is none
}
