import io
import system { FakeDisk }

with Fs, Disk, FileInfo, FileControl = FakeDisk.new()

// Each row's line number and cells.
fn rows_of(contents: [u8]) -> List<Text> {
  Fs.write_file("log.csv", contents)
  folder = grants.fake_folder()
  var rows = Rows.new(folder.readable, "log.csv"), found = List<Text>()
  while rows.next() {
    found.push("{rows.line()}: {List.filled_by(rows.width(), at => rows.cell(at)).join("|")}")
  }

  found
}

test "a file that a spreadsheet saved is read" {
  expect rows_of("\u{feff}a,\"b, c\",,\r\n,,,\r\n\r\n d ,,e") == ["1: a|b, c", "4: d||e"]
  expect rows_of("").is_empty()
}

test "rows are whole across the ends of chunks" {
  found = rows_of("0123456789,abcdefghi\n".repeat(4000))
  expect found == List.filled_by(4000, at => "{at + 1}: 0123456789|abcdefghi")
}

test "a read that fails partway through a file isn't taken for its end" {
  Fs.write_file("log.csv", "0123456789,abcd\n".repeat(chunk_bytes))
  folder = grants.fake_folder()
  var rows = Rows.new(folder.readable, "log.csv")
  for _ in 0..chunk_bytes / 16 { expect rows.next() }
  Disk.read_at_yielding.answer_next(:failed(:denied))
  expect rows.next() fails io.Error { reason: :denied, .. }
}

test "broken CSV is refused, with its line" {
  expect rows_of("a\n\"b\n") fails BadLog { file: "log.csv", line: 2, problem: :not_csv(_) }
  expect rows_of(['a', '\n', 0xff]) fails BadLog { line: 2, problem: :not_csv(_), .. }
}
