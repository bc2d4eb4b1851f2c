test "names differ if their lengths or any one byte do, even among zero bytes" {
  var all = List<Text>(), names = Names<Int>.new()
  for length in 0..max_short + 3 {
    all.push("\0".repeat(length))
    for at in 0..length {
      all.push("\0".repeat(at) + "x" + "\0".repeat(length - at - 1))
    }
  }

  for i, name in all { names.put(name, i) }
  for i, name in all {
    expect names.get(name) == i and names.remove(name) == i and names.get(name) is none
  }
}
