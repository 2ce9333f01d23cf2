import grants
import system { FakeDisk }
import ./helpers { shown, utc }

with Fs, Disk, FileInfo, FileControl = FakeDisk.new()

const sample = """
  Meter,NL-52 no. 417
  Address,12 Mill Lane, Otley
  Address,"Flat 1, 14 Mill Lane"
  Interval,125ms
  Deployed,2026-06-01 10:00:03,2026-06-01T10:00:00+01:00
  Collected,2026-06-08 10:00:45,2026-06-08T09:00:00Z
  Time,Level
  """

fn header_of(text: Str) -> Header {
  Fs.write_file("log.csv", text)
  folder = grants.fake_folder()
  var rows = Rows.new(folder.readable, "log.csv")
  Header.read(edit rows)
}

test "a header gives the interval and both marks" {
  Settings { clock, interval } = header_of(sample).settings()
  expect interval == 125
  expect clock.deployed.raw == shown("2026-06-01 10:00:03")
  expect clock.deployed.actual == utc("2026-06-01 09:00:00")
  expect clock.collected.raw == shown("2026-06-08 10:00:45")
  expect clock.collected.actual == utc("2026-06-08 09:00:00")
}

fn is_covered(address: Str) -> Bool { header_of(sample).has_address(address) }

test is_covered {
  "12 Mill Lane, Otley"   => true
  " 12  MILL LANE,otley " => true
  "flat 1 14 mill lane"   => true
  "2 Mill Lane, Otley"    => false
  "12 Mill Lane"          => false
  "Flat 11, 4 Mill Lane"  => false
  ""                      => false
}

fn is_same_address(logged: Str, given: Str) -> Bool {
  header_of("address,{logged}\naddress,,\naddress,\",\"\ntime,level").has_address(given)
}

test is_same_address {
  "4 Rue de l'Église", "4 RUE DE L'ÉGLISE" => true
  "4 Café Row", "4 Cafe\u{301}\u{a0}Row"   => true
  "1-2 Mill Lane", "12 Mill Lane"          => false
  "1/2 Mill Lane", "12 Mill Lane"          => false
  "1 2 Mill Lane", "12 Mill Lane"          => false
  "12A Mill Lane", "12 Mill Lane"          => false
  "12 Mill Lane", ""                       => false
}

// The parts of an address, each with ways of writing it that a reader wouldn't tell apart.
table Part   | spellings: [Str; 4] {
  one        | ["1", "1", "1", "1"]
  two        | ["2", "2", "2", "2"]
  letter     | ["a", "A", "a", "A"]
  accented   | ["é", "É", "e\u{301}", "E\u{301}"]
  space      | [" ", "\u{a0}", ", ", "\u{202f}\t"]
  apostrophe | ["'", "’", "‘", "\u{2bc}"]
  dash       | ["-", "–", "\u{2011}", "\u{2212}"]
  slash      | ["/", "/", "/", "/"]
}

const readme: [u8] = embed "../README.md"

// The characters in a row of README.md's table of shapes.
fn shapes_listed(kind: Str) -> List<Char> {
  text = readme.utf8_lossy()
  row = text.lines().first_where(line => line.starts_with("| {kind} |")) else panic("no such row")
  row.split_text("U+").list()[1..].map(rest => {
    Char.of(u32(rest[..4].parse_digits(16) else panic("it's hex"))) else panic("it's a character")
  })
}

test "of all characters, just those that README.md lists are apostrophes, dashes and commas" {
  set_time_limit(120s)
  var found = Map<Text, List<Char>>()
  for code in u32(0)..0x11_0000 {
    c = Char.of(code) else continue
    key = key_of("1{c}3")
    if key is "1'3" | "1-3" | "1 3" and not unicode.trim("{c}").is_empty() {
      found.get_or_insert(key, []).push(c)
    }
  }

  expect found["1'3"] == shapes_listed("An apostrophe")
  expect found["1-3"] == shapes_listed("A dash")
  expect found["1 3"] == shapes_listed("A comma")
}

table Unseen      | characters: Str {
  nothing         | ""
  zero_width      | "\u{200b}"
  left_to_right   | "\u{200e}"
  embedding       | "\u{202a}\u{202c}"
  soft_hyphen     | "\u{ad}"
  byte_order_mark | "\u{feff}"
}

type Spelling = Int where 0 <= it <= 3
data Typed { part: Part, spelling: Spelling, after: Unseen }

fn written(typed: [Typed]) -> Text {
  typed.map(one => "{one.part.spellings[one.spelling]}{one.after.characters}").join("")
}

// What a reader makes of it, in one spelling.
fn as_read(typed: [Typed]) -> Text {
  typed.map(one => one.part.spellings[0]).join("").words().list().join(" ")
}

test "two addresses are the same just if they read the same" (
  logged: List<Typed>,
  other: List<Typed>,
) {
  header = header_of("address,\"{written(logged)} Road\"\ntime,level")
  expect header.has_address("{as_read(logged)} Road")
  expect header.has_address("{written(other)} Road") == (as_read(other) == as_read(logged))

  plain = header_of("address,{as_read(logged)} Road\ntime,level")
  expect plain.has_address("{written(logged)} Road")
}

test "a row whose name reads as address isn't taken for a note" (before: Unseen, after: Unseen) {
  name = "{before.characters}Address{after.characters}{each(Part.space.spellings[1], " ", "")}"
  expect header_of("address,1 Mill Yard\n{name},3 Kiln Row\ntime,level").has_address("3 Kiln Row")
}

// What's wrong with the sample, and on which line, once some of its text is replaced.
fn fault_after(before: Str, after: Str) -> (Int, Problem)? {
  _ = header_of(sample.replace(before, after)).settings() catch BadLog(bad) {
    return (bad.line, bad.problem)
  }

  none
}

test fault_after {
  "Meter", "Weather"           => none
  "Time,Level", ""             => (1, :missing_row("time,level"))
  "Address", "Site"            => (7, :missing_row("address"))
  "Collected", "Colected"      => (7, :missing_row("collected"))
  "Collected", "Deployed"      => (6, :repeated_row("deployed"))
  "125ms", "0,5s"              => (4, :wrong_cell_count(2))
  "125ms", "0s"                => (4, :bad_interval("0s"))
  "125ms", "1.5ms"             => (4, :bad_interval("1.5ms"))
  "125ms", "60"                => (4, :bad_interval("60"))
  "10:00:03", "10:00"          => (5, :bad_meter_time("2026-06-01 10:00"))
  "+01:00", ""                 => (5, :bad_true_time("2026-06-01T10:00:00"))
  "2026-06-08T", "2026-05-08T" => (6, :marks_disagree)
  "+01:00", "Z"                => (6, :clock_jumped(1h + 42s))
}
