// How a finished test came out. src/verdict.stet works that out.
import ./units { Strength }

pub table Verdict | title: Str {
  no_target       | "Done"
  reached         | "Target reached"
  reached_late    | "Reached late"
  below           | "Below target"
}

// `is_scattered` suggests a badly made cube, or a mistyped load.
pub data Outcome { mean: Strength, verdict: Verdict, is_scattered: Bool }
