// Why a call was refused. A refused call changes nothing. `errno` is Linux's number for the case.
pub table Error    | errno: Int | message: Str {
  not_found        | 2          | "no file has that name"
  no_such_process  | 3          | "no such process"
  bad_descriptor   | 9          | "bad descriptor"
  not_readable     | 9          | "the descriptor isn't open for reading"
  not_writable     | 9          | "the descriptor isn't open for writing"
  already_exists   | 17         | "a file already has that name"
  invalid_argument | 22         | "invalid argument"
  too_many_open    | 24         | "no descriptor number is free below Limits.descriptors"
  file_too_large   | 27         | "the file would be larger than 2^63 - 1 bytes"
  not_seekable     | 29         | "a pipe has no position"
  broken_pipe      | 32         | "the pipe has no reader"
  would_block      | 11         | "the call would block"
  not_a_pipe       | 9          | "the descriptor leads to a file"
  pipe_too_full    | 16         | "the pipe holds more bytes than that capacity"
  would_split      | 16         | "that capacity would split a small write that's asleep"
}

pub Error is Shown {
  fn text(self) -> Text { @message }
}
