import ./calls { Pid }

test "a lone read keeps its size, from the least to the most" {
  wanted = each(1, 2, max_lone_read - 1, max_lone_read)
  expect LoneRead.new(Call { pid: Pid(0), number: 0 }, wanted).wanted() == wanted
}
