test "a slot that has given out its last pid is retired" {
  var processes = Processes.new()
  _ = processes.spawn()
  last = Pid(0xffff_ffff_0000_0000)
  processes.slots[0].pid = last
  processes.exit(last)
  expect processes.spawn() == Pid(1) and not processes.has(last) and processes.count == 1
}
