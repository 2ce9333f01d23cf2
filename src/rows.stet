// Reads a CSV file a row at a time, so that a reader that only wants a log's header stops there.
import csv
import grants
import io
import streams
import system
import xxh
import ./problems { BadLog, Problem }

const chunk_bytes = 64 * 1024

pub unique type Rows {
  folder: read grants.Readable,
  pub readonly file: Str,
  pub readonly has_line_ending: Bool = true,  // only a file's last row can lack one
  offset: Size = 0,
  chunks: List<Chunk> = [],
  lines: streams.LineReader,
  reader: csv.LineReader,
}

// What one read of the file gave.
data Chunk { offset: Size, hash: u64 }

pub fn Rows.new(folder: grants.Readable, file: Str) -> Rows {
  Rows {
    folder,
    file,
    lines: streams.LineReader.new(system.no_limit),
    reader: csv.line_reader(','),
  }
}

// Moves to the next row that has anything in it, or returns false at the end of the file.
pub fn Rows.next(edit self) -> Bool {
  loop {
    has_line = @next_line()
    if has_line { @has_line_ending = @lines.line_with_ending().ends_with("\n") }
    outcome = if has_line { @reader.add_line(@lines.line_with_ending()) } else { @reader.end() }
    match outcome {
      :row => if @width() > 0 { return true }
      :need_input => {}
      :invalid(kind) => fail @error_at(@reader.error_line(), :not_csv(kind.message().text()))
    }

    if not has_line {
      @fail_if_changed()
      return false
    }
  }
}

fn Rows.next_line(edit self) -> Bool {
  @lines.next(() => {
    chunk = @folder.read_bytes_at(@file, @offset, chunk_bytes)
    @chunks.push(Chunk { offset: @offset, hash: xxh.xxh64(chunk) })
    @offset += chunk.size
    if chunk.is_empty() { none } else { chunk }
  }) catch streams.LineTooLong(_) {
    panic("lines have no limit")
  }
}

// Fails if the rows so far might come from two versions of the file, since each read opens it by
// name again. `next` calls this at the end, and a reader that stops sooner has to call it itself.
//
// It compares contents, because a file's size and time can stay the same, and a link's aren't those
// of its log. The latest chunk is what the others have to agree with, so it isn't read again.
pub fn Rows.fail_if_changed(self) {
  for chunk in @chunks.first_items(max(@chunks.size - 1, 0)) {
    if xxh.xxh64(@folder.read_bytes_at(@file, chunk.offset, chunk_bytes)) != chunk.hash {
      fail io.Error { path: @file, reason: :changed }
    }
  }
}

// The number of cells, without the empty ones that a spreadsheet pads a short row with.
pub fn Rows.width(self) -> Int {
  last = @reader.row.find_last_where(cell => not cell.is_blank()) else return 0
  last + 1
}

// A cell without the spaces around it. One that the row stops short of is empty.
pub fn Rows.cell(self, column: Size) -> Str {
  if column < @reader.row.size { @reader.row[column].trim() } else { "" }
}

pub fn Rows.line(self) -> Int { @reader.line }

pub fn Rows.error(self, take problem: Problem) -> BadLog { @error_at(@line(), problem) }

pub fn Rows.error_at(self, line: Int, take problem: Problem) -> BadLog {
  BadLog { file: @file, line, problem }
}
