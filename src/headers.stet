// The top of a log: where the meter stood, how often it took a sample, and its sync marks.
import time
import unicode
import ./drift { Correction, MeterTime, SyncMark }
import ./problems { BadLog, Problem }
import ./rows { Rows }
import ./samples { Interval }

// Only the addresses have been checked. The rest waits for `settings`, so that a fault in one
// site's log doesn't hold up complaints about another.
pub type Header { file: Text, addresses: List<Text>, fields: List<Field>, last_line: Int }

data Field { line: Int, name: Text, values: List<Text> }

pub data Settings { clock: Correction, interval: Interval }

const setting_names: [Str; 3] = ["interval", "deployed", "collected"]

// Reads up to and including the `time,level` row. A row that it doesn't know is a person's note.
pub fn Header.read(edit rows: Rows) -> Header {
  var addresses = List<Text>(), fields = List<Field>()
  while rows.next() {
    name = key_of(rows.cell(0))
    values = List.filled_by(rows.width() - 1, at => Text(rows.cell(at + 1)))
    if name == "time" and values.map(value => key_of(value)) == ["level"] {
      rows.fail_if_changed()
      if addresses.is_empty() { fail rows.error(:missing_row("address")) }
      return Header { file: rows.file, addresses, fields, last_line: rows.line() }
    }

    if name == "address" {
      // An address that wasn't quoted has been split at its commas.
      key = key_of(values.join(","))
      if not key.is_empty() { addresses.push(key) }
    } else if setting_names.has(name) {
      fields.push(Field { line: rows.line(), name, values })
    }
  }

  fail rows.error_at(1, :missing_row("time,level"))
}

pub fn Header.has_address(self, address: Str) -> Bool { @addresses.has(key_of(address)) }

// What a person would read in an address or a row's name. It ignores case, commas, extra spaces,
// invisible characters and some shapes of apostrophes and dashes, and nothing else, since a looser
// match could blame a neighbor.
fn key_of(text: Str) -> Text {
  var plain = ""
  for c in text.chars {
    if not unicode.is_default_ignorable(c) { plain.push_char(plain_form(c)) }
  }

  unicode.words(unicode.name_key(plain)).join(" ")
}

// README.md lists these.
table plain_form(c: Char) -> Char {
  ',' or '\u{ff0c}'                           => ' '
  '‘' or '’' or '\u{201b}' or '\u{2bc}'       => '\''
  '`' or '\u{b4}' or '\u{2032}' or '\u{ff07}' => '\''
  '\u{2010}'..='\u{2015}' or '\u{2212}'       => '-'
  '\u{fe58}' or '\u{fe63}' or '\u{ff0d}'      => '-'
  else                                        => c
}

pub fn Header.settings(self) -> Settings {
  interval = @interval()
  (deployed, collected) = (@mark("deployed"), @mark("collected"))
  clock = Correction.of(deployed, collected) catch problem {
    fail @error(@field("collected", 2).line, problem)
  }

  Settings { clock, interval }
}

// Fails unless whole samples can make up a window. A longer window won't do, since it could average
// noise away.
pub fn Header.check_fit(self, window: Duration) {
  claim if succeeds and @settings() returns settings {
    window.micros() % Duration.from_ms(settings.interval).micros() == 0
  }

  interval = Duration.from_ms(@interval())
  if window % interval != 0s {
    fail @error(@field("interval", 1).line, :window_does_not_fit(window, interval))
  }
}

fn Header.interval(self) -> Interval {
  field = @field("interval", 1)
  read_interval(field.values[0]) else fail @error(field.line, :bad_interval(field.values[0]))
}

fn read_interval(text: Str) -> Interval? {
  length = try time.parse_duration(text)
  if length % 1ms == 0s { Interval.of(length.ms()) } else { none }
}

fn Header.mark(self, name: Str) -> SyncMark {
  Field { line, values, .. } = @field(name, 2)
  SyncMark {
    raw: MeterTime.read(values[0]) else fail @error(line, :bad_meter_time(values[0])),
    actual: time.parse(values[1]) else fail @error(line, :bad_true_time(values[1])),
  }
}

// The one row that has this name.
fn Header.field(self, name: Str, value_count: Int) -> Field {
  match @fields.filter(field => field.name == name) {
    [] => fail @error(@last_line, :missing_row(name))
    [field] if field.values.size == value_count => field
    [field] => fail @error(field.line, :wrong_cell_count(value_count + 1))
    [_, second, ..] => fail @error(second.line, :repeated_row(name))
  }
}

fn Header.error(self, line: Int, take problem: Problem) -> BadLog {
  BadLog { file: @file, line, problem }
}
