const creating = OpenOptions { access: :read_write, create: :if_missing }

fn Files.text(edit self, id: Id<OpenFile>, count: Size = 99) -> Text {
  var buffer = List.filled(count, u8(0))
  buffer[..@read(id, edit buffer)].utf8_lossy()
}

test "a refused open makes and empties nothing" {
  var files = Files.new()
  first = files.open("log", creating)
  files.write(first, "kept")
  expect files.open("other", OpenOptions {}) fails :not_found
  expect files.open("log", OpenOptions { truncate: true }) fails :invalid_argument
  expect files.open("log", OpenOptions {
    ..creating,
    create: :exclusively,
    truncate: true,
  }) fails :already_exists

  expect files.file_count() == 1 and files.open_file_count() == 1
  expect files.seek(first, 0, :end) == 4
}

test "an unlinked file lives until its last open file is closed" {
  var files = Files.new()
  writer = files.open("log", creating)
  reader = files.open("log", OpenOptions {})
  files.unlink("log")
  expect files.unlink("log") fails :not_found
  files.write(writer, "still here")
  files.close(writer)
  expect files.text(reader) == "still here" and files.file_count() == 1
  files.close(reader)
  expect files.file_count() == 0 and files.open_file_count() == 0
}

test "an append goes to the end, wherever others left it" {
  var files = Files.new()
  plain = files.open("log", creating)
  appender = files.open("log", OpenOptions { access: :write_only, append: true })
  files.write(plain, "one ")
  files.write(appender, "two")
  expect files.text(plain) == "two"
  expect files.text(appender) fails :not_readable
  _ = files.open("log", OpenOptions { access: :write_only, truncate: true })
  files.write(appender, "new")
  expect files.seek(appender, 0, :current) == 3 and files.text(plain) == ""
}

test "a position can't be negative or overflow" {
  var files = Files.new()
  id = files.open("big", creating)
  expect files.seek(id, -1, each(Origin.all)) fails :invalid_argument
  expect files.seek(id, Int.max_value() - 1, :start) == Int.max_value() - 1
  expect files.seek(id, 2, :current) fails :invalid_argument
  expect files.write(id, "ab") fails :file_too_large
  files.write(id, "a")
  expect files.seek(id, -1, :end) == Int.max_value() - 1 and files.text(id) == "a"
}
