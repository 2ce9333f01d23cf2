// Why a log can't be used.

pub data BadLog {
  file: Text,  // relative to the folder
  line: Int,
  problem: Problem,
}

pub type Problem = not_csv(Text)

pub BadLog is Shown {
  fn text(self) -> Text { "{@file}, line {@line}: {explain(@problem)}" }
}

fn explain(problem: Problem) -> Text {
  match problem {
    :not_csv(reason) => reason
  }
}
