// What a pour's tests say together, as its certificate puts it.
import ./pour { Pour, Test }
import ./verdict

pub table Finding | title: Str {
  passed          | "Passed"
  failed          | "Failed"
  inconclusive    | "Inconclusive"
}

pub fn of_pour(saved: Pour) -> Finding {
  var has_pass = false, has_doubt = false
  for index, test in saved.tests {
    if test.is_early() or test.target is none { continue }
    match of_test(saved, index) {
      :failed => return :failed
      :passed => has_pass = true
      :inconclusive => has_doubt = true
    }
  }

  if has_pass and not has_doubt { :passed } else { :inconclusive }
}

fn of_test(saved: Pour, index: Int) -> Finding {
  if not saved.tests[index].is_in_force() { return :inconclusive }
  outcome = verdict.of_test(saved, index) else return :inconclusive
  if outcome.verdict is :below { return :failed }
  if outcome.verdict is :reached and not outcome.is_scattered { :passed } else { :inconclusive }
}
