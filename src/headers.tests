import grants
import system { FakeDisk }
import ./helpers { shown, utc }

with Fs, Disk, FileInfo, FileControl = FakeDisk.new()

const sample = """
  Meter,NL-52 no. 417
  Address,12 Mill Lane, Otley
  Address,"Flat 1, 14 Mill Lane"
  Interval,125ms
  Deployed,2026-06-01 10:00:03,2026-06-01T10:00:00+01:00
  Collected,2026-06-08 10:00:45,2026-06-08T09:00:00Z
  Time,Level
  """

fn header_of(text: Str) -> Header {
  Fs.write_file("log.csv", text)
  folder = grants.fake_folder()
  var rows = Rows.new(folder.readable, "log.csv")
  Header.read(edit rows)
}

test "a header gives the interval and both marks" {
  Settings { clock, interval } = header_of(sample).settings()
  expect interval == 125
  expect clock.deployed.raw == shown("2026-06-01 10:00:03")
  expect clock.deployed.actual == utc("2026-06-01 09:00:00")
  expect clock.collected.raw == shown("2026-06-08 10:00:45")
  expect clock.collected.actual == utc("2026-06-08 09:00:00")
}

fn is_covered(address: Str) -> Bool { header_of(sample).has_address(address) }

test is_covered {
  "12 Mill Lane, Otley"   => true
  " 12  MILL LANE,otley " => true
  "flat 1 14 mill lane"   => true
  "2 Mill Lane, Otley"    => false
  "12 Mill Lane"          => false
  "Flat 11, 4 Mill Lane"  => false
  ""                      => false
}

fn is_same_address(logged: Str, given: Str) -> Bool {
  header_of("address,{logged}\naddress,,\naddress,\",\"\ntime,level").has_address(given)
}

test is_same_address {
  "4 Rue de l'Église", "4 RUE DE L'ÉGLISE" => true
  "4 Café Row", "4 Cafe\u{301}\u{a0}Row"   => true
  "1-2 Mill Lane", "12 Mill Lane"          => false
  "1/2 Mill Lane", "12 Mill Lane"          => false
  "1 2 Mill Lane", "12 Mill Lane"          => false
  "12A Mill Lane", "12 Mill Lane"          => false
  "12 Mill Lane", ""                       => false
}

// What's wrong with the sample, and on which line, once some of its text is replaced.
fn fault_after(before: Str, after: Str) -> (Int, Problem)? {
  _ = header_of(sample.replace(before, after)).settings() catch BadLog(bad) {
    return (bad.line, bad.problem)
  }

  none
}

test fault_after {
  "Meter", "Weather"           => none
  "Time,Level", ""             => (1, :missing_row("time,level"))
  "Address", "Site"            => (7, :missing_row("address"))
  "Collected", "Colected"      => (7, :missing_row("collected"))
  "Collected", "Deployed"      => (6, :repeated_row("deployed"))
  "125ms", "0,5s"              => (4, :wrong_cell_count(2))
  "125ms", "0s"                => (4, :bad_interval("0s"))
  "125ms", "1.5ms"             => (4, :bad_interval("1.5ms"))
  "125ms", "60"                => (4, :bad_interval("60"))
  "10:00:03", "10:00"          => (5, :bad_meter_time("2026-06-01 10:00"))
  "+01:00", ""                 => (5, :bad_true_time("2026-06-01T10:00:00"))
  "2026-06-08T", "2026-05-08T" => (6, :marks_disagree)
}
