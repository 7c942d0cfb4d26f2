// A test with its results, and whatever this person may do about it.
import ../../share/shown_pour { PourSummary, ShownResult, ShownTest }
import ../../share/words
import ../../src/access { Job }
import ./cancel_form { CancelButton }
import ./correction_form { CorrectButtons }
import ./crush_form { CrushForm }
import ./pour_dialog { PourDialog }
import ./test_parts { Lateness, PourLink, Reasons, StatusBadge, Terms }

// `names_pour` is for a list that has the tests of several pours.
pub view TestCard(
  pour: PourSummary,
  test: ShownTest,
  jobs: List<Job>,
  on.open: PourDialog,
  names_pour: Bool = false,
) {
  <article
    class="card stack test"
    class.early={test.is_early()}
    class.canceled={test.status is :canceled}
  >
    <div class="row">
      <div class="grow">
        <h3>
          if names_pour {
            <PourLink number={pour.number} element={pour.element}/> " · "
          }
          {test.name()}
        </h3>
        <Terms test={test}/>
      </div>
      <div class="row standing">
        <StatusBadge test={test}/>
        <CancelButton number={pour.number} test={test} on.open={on.open(value)}/>
      </div>
    </div>
    <Reasons test={test}/>
    if not test.results.is_empty() {
      <Results
        pour={pour}
        test={test}
        may_correct={jobs.has(:enter_results) and pour.certificate is none}
        on.open={on.open(value)}
      />
    }
    if test.status is :due | :overdue(_) {
      if pour.curing.is_empty() {
        <p class="danger">"No cubes are left for this test. The lab chief can cancel it."</p>
      } else if jobs.has(:enter_results) {
        if names_pour and pour.short > 0 {
          <p class="danger">
            "This pour is {words.cubes(pour.short)} short, so check with the lab chief first."
          </p>
        }
        <CrushForm pour={pour} test={test}/>
      }
    }
  </article>
}

view Results(pour: PourSummary, test: ShownTest, may_correct: Bool, on.open: PourDialog) {
  <ul class="results">
    for result in test.results {
      <li>
        <Reading test={test} result={result}/>
        if may_correct {
          <CorrectButtons number={pour.number} result={result} on.open={on.open(value)}/>
        }
      </li>
    }
    if test.status is :finished(outcome) {
      <li class="mean {outcome.verdict.name}">
        <small>"Mean "</small><strong>"{outcome.mean} MPa"</strong>
      </li>
    } else if test.to_crush > 0 {
      <li class="waiting"><small>"{test.to_crush} more to crush"</small></li>
    }
  </ul>
  if test.status is :finished(outcome) and outcome.is_scattered {
    <p class="warning">"These results are scattered by more than 15% of their mean."</p>
  }
}

view Reading(test: ShownTest, result: ShownResult) {
  <small>"Cube {result.cube} "</small>
  <strong>"{result.strength} MPa "</strong>
  <small>"{result.load} kN · {result.entered_by}"</small>
  <Lateness test={test} crushed_at={result.age}/>
  if result.is_corrected { <small class="warning">" Corrected"</small> }
}
