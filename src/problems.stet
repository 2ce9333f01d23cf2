// Why a log can't be used.
import time

pub data BadLog {
  file: Text,  // relative to the folder
  line: Int,
  problem: Problem,
}

pub type Problem =
  | not_csv(Text)
  | missing_row(Text)
  | repeated_row(Text)
  | wrong_cell_count(Int)
  | bad_meter_time(Text)
  | bad_true_time(Text)
  | bad_interval(Text)
  | marks_disagree
  | bad_level(Text)
  | sample_out_of_order
  | window_does_not_fit(window: Duration, interval: Duration)
  | cut_off
  | clock_jumped(gained: Duration)  // between the marks, and negative if it lost time

pub BadLog is Shown {
  fn text(self) -> Text { "{@file}, line {@line}: {explain(@problem)}" }
}

fn explain(problem: Problem) -> Text {
  match problem {
    :not_csv(reason) => reason
    :missing_row(name) => "the header has no \"{name}\" row"
    :repeated_row(name) => "the header already has a \"{name}\" row"
    :wrong_cell_count(expected) => "this row should have {expected} cells"
    :bad_meter_time(cell) => "\"{cell}\" isn't a meter's time, such as 2026-11-02 23:00:00"
    :bad_true_time(cell) => "\"{cell}\" isn't a time with an offset, such as 2026-11-02T23:00:00Z"
    :bad_interval(cell) => "\"{cell}\" isn't an interval in whole milliseconds, such as 1s or 125ms"
    :marks_disagree => "collection has to follow deployment, by a similar time on both clocks"
    :bad_level(cell) => "\"{cell}\" isn't a level from 0 to 200 dB, with at most two decimal places"
    :sample_out_of_order => "this sample starts before the one above it has ended"
    :cut_off => "the log seems to be cut off in this level. If it's whole, add a line ending"
    :window_does_not_fit(window, interval) =>
      "samples of {interval} can't make a window of {window}"
    :clock_jumped(gained) => {
      verb = if gained > 0s { "gained" } else { "lost" }
      "the clock {verb} {time.format_duration(gained.abs())} between the marks, which is too much "
        + "for drift. Look for a mistyped mark, or a change to summer time"
    }
  }
}
