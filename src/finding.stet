// What a pour's tests say together, as its certificate puts it.
import ./certificate_rules
import ./pour { Pour, Test }
import ./verdict

pub table Finding | title: Str {
  passed          | "Passed"
  failed          | "Failed"
  inconclusive    | "Inconclusive"
}

pub fn of_pour(saved: Pour) -> Finding {
  spec has_miss = any i, test in saved.tests { counts(test) and is_missed(saved, i) }
  spec all_clear = every i, test in saved.tests {
    if counts(test) { is_clear(saved, i) }
  }

  claim (result is :failed) == has_miss
  claim (result is :passed) == (all_clear and any test in saved.tests { counts(test) })

  // The harm to avoid is a client who is handed a pass that the loads don't bear out.
  claim if result is :passed { certificate_rules.may_pass(saved) }

  var has_pass = false, has_doubt = false
  for index, test in saved.tests {
    if test.is_early() or test.target is none { continue }
    match of_test(saved, index) {
      :failed => return :failed
      :passed => has_pass = true
      :inconclusive => has_doubt = true
    }
  }

  if has_pass and not has_doubt { :passed } else { :inconclusive }
}

spec fn counts(test: Test) -> Bool { test.request is none and test.target is not none }

spec fn is_missed(saved: Pour, index: Int) -> Bool {
  saved.tests[index].cancel_reason is none
    and verdict.of_test(saved, index)?.verdict is some(:below)
}

spec fn is_clear(saved: Pour, index: Int) -> Bool {
  saved.tests[index].cancel_reason is none
    and verdict.of_test(saved, index) is some(outcome)
    and outcome.verdict is :reached
    and not outcome.is_scattered
}

fn of_test(saved: Pour, index: Int) -> Finding {
  claim (result is :failed) == is_missed(saved, index)
  claim (result is :passed) == is_clear(saved, index)
  claim if result is :passed and saved.tests[index].request is none {
    saved.tests[index].target is some(target)
      and certificate_rules.is_beyond_doubt(saved, index, target)
  }

  if not saved.tests[index].is_in_force() { return :inconclusive }
  outcome = verdict.of_test(saved, index) else return :inconclusive
  if outcome.verdict is :below { return :failed }
  if outcome.verdict is :reached and not outcome.is_scattered { :passed } else { :inconclusive }
}
