// Replaces a log at every point of a check, as a new export or a sync program would.
import file_details
import grants
import io
import noisematch { BadLog, Complaint, Verdict }
import system { FakeDisk }
import tasks

with Fs, Disk, FileInfo, FileControl = FakeDisk.new()

type Way = renamed_over | overwritten | overwritten_behind_a_link

// Blank rows come in blocks of 40 kB, so that a log takes several reads.
type Blocks = Int where 0 <= it <= 3

// When the log is replaced, in milliseconds. Each call that waits for the fake disk takes two.
type Delay = Int where 0 <= it <= 24

data Export { is_mill_first: Bool, is_loud: Bool, header_blocks: Blocks, sample_blocks: Blocks }

fn blank_rows(blocks: Blocks) -> Text { "{" ".repeat(999)}\n".repeat(40 * blocks) }

fn log_of(export: Export) -> Text {
  (first, second) = if export.is_mill_first { ("Mill", "Kiln") } else { ("Kiln", "Yard") }
  level = if export.is_loud { "70.0" } else { "40.0" }
  """
    address,{first}
    {blank_rows(export.header_blocks)}address,{second}
    interval,1m
    deployed,1970-01-01 00:00:00,1970-01-01T00:00:00Z
    collected,1970-01-01 01:00:00,1970-01-01T01:00:00Z
    time,level
    1970-01-01 00:00:00,{level}
    {blank_rows(export.sample_blocks)}1970-01-01 00:01:00,{level}

    """
}

// If it carries on and the complaint is held, this fails with the log that was set aside.
fn verdict_at(address: Str, carries_on: Bool = false) -> Verdict {
  complaint = Complaint { address, time: Moment.epoch() + 1m, tolerance: 1m }
  folder = grants.fake_folder().readable
  if not carries_on { return noisematch.check(folder, complaint, 2m, (_, _) => 45) }

  report = noisematch.check_all_carrying_on(folder, [complaint], 2m, (_, _) => 45)
  :judged(verdict) = report.entries[0] else fail report.set_aside[0]
  verdict
}

// Returns none if the check fails.
fn verdict_during_change(
  address: Str,
  before: Export,
  after: Export,
  way: Way,
  delay: Delay,
  carries_on: Bool,
) -> Verdict? {
  Fs.write_file("export.txt", log_of(before))
  Fs.write_file("meter.csv", log_of(before))
  Fs.write_file("next.tmp", log_of(after))
  if way is :overwritten_behind_a_link {
    io.remove("meter.csv")
    file_details.make_symlink("export.txt", "meter.csv")
  }

  (verdict, _) = tasks.all(
    () => verdict_at(address, carries_on),
    () => {
      _ = tasks.sleep(delay * 1ms)
      match way {
        :renamed_over => io.rename("next.tmp", "meter.csv")
        :overwritten => Fs.write_file("meter.csv", log_of(after))
        :overwritten_behind_a_link => Fs.write_file("export.txt", log_of(after))
      }
    },
  ) catch e {
    expect e is BadLog(_) | io.Error(io.Error { path: "meter.csv", reason: :changed, .. })
    return none
  }

  verdict
}

test "a verdict is that of the whole log before a change, or the whole log after it" (
  before: Export,
  after: Export,
  way: Way,
  delay: Delay,
) {
  address = each("Mill", "Kiln")
  allowed = [before, after].map(export => {
    Fs.write_file("meter.csv", log_of(export))
    verdict_at(address)
  })

  match verdict_during_change(address, before, after, way, delay, carries_on: each(false, true)) {
    some(verdict) => expect allowed.has(verdict)
    none => expect log_of(before) != log_of(after)
  }
}
