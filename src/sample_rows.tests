import grants
import system { FakeDisk }
import ./drift { Correction, SyncMark }
import ./helpers { shown, utc }
import ./losses { LossAllowance, Terms }
import ./problems { BadLog, Problem }
import ./runs { split_into_runs }

with Fs, Disk, FileInfo, FileControl = FakeDisk.new()

// Reads rows that start with a second, from a meter that was on site from second 10 to second 20.
fn runs_of(lines: [Str], allowance: LossAllowance = 0) -> List<Text> {
  clock = Correction.of(
    SyncMark { raw: shown("2026-11-01 00:00:10"), actual: utc("2026-11-01 00:00:10") },
    SyncMark { raw: shown("2026-11-01 00:00:20"), actual: utc("2026-11-01 00:00:20") },
  )

  Fs.write_file("log.csv", lines.map(line => "2026-11-01 00:00:{line}\n").join(""))
  folder = grants.fake_folder()
  var rows = Rows.new(folder.readable, "log.csv")
  samples = read_samples(edit rows, Settings { clock, interval: 1000 })
  split_into_runs(samples, Terms { length: 100s, allowance })
    .map(run => "{samples.starts[run.first].text()[17..]}: {samples.levels[run.first..run.end]}")
}

test "missing time or a blank level ends a run" {
  expect runs_of(["10,41", "11,42.5", "13,43.25", "14,", "15,0", "16.001,200"])
    == ["10: [41.00, 42.50]", "13: [43.25]", "15: [0.00]", "16.001: [200.00]"]
}

test "a run goes on through a break that a window may lose, and not a millisecond more" {
  expect runs_of(["10,41", "12,42", "13,", "14,43", "16.001,44", "17.5,45"], 1)
    == ["10: [41.00, 42.00, 43.00]", "16.001: [44.00, 45.00]"]
}

test "only samples that are wholly between the marks are kept" {
  expect runs_of(["09,90", "10,41", "19,42", "20,90"]) == ["10: [41.00]", "19: [42.00]"]
  expect runs_of(["09.999,90", "19.001,90"]).is_empty()
}

test "a sample that isn't used is still checked" {
  expect runs_of(["12,", "11,40"]) fails BadLog { line: 2, problem: :sample_out_of_order, .. }
  expect runs_of(["21,40", "15,90"]) fails BadLog { line: 2, problem: :sample_out_of_order, .. }
  expect runs_of(["21,40", "22,loud"]) fails BadLog { line: 2, problem: :bad_level(_), .. }
  expect runs_of(["05,loud"]) fails BadLog { line: 1, problem: :bad_level(_), .. }
}

// What's wrong with a row that follows a good one.
fn fault_in(line: Str) -> Problem? {
  _ = runs_of(["12,40", line]) catch BadLog(bad) {
    expect bad.line == 2
    return bad.problem
  }

  none
}

test fault_in {
  "13,40"     => none
  "12,40"     => :sample_out_of_order
  "12.999,40" => :sample_out_of_order
  "01,40"     => :sample_out_of_order
  "13,40,5"   => :wrong_cell_count(2)
  "1x,40"     => :bad_meter_time("2026-11-01 00:00:1x")
  "13,-0.1"   => :bad_level("-0.1")
  "13,200.01" => :bad_level("200.01")
  "13,40.125" => :bad_level("40.125")
  "13,NaN"    => :bad_level("NaN")
}
