// How a test is shown, wherever it appears.
import locale
import ../../share/outcome { Verdict }
import ../../share/shown_pour { ShownTest }
import ../../share/words

pub view PourLink(number: Int, element: Str) {
  <a class="pour-link" href="/pours/{number}">
    <span class="mark">{words.pour_mark(number)}</span> " {element}"
  </a>
}

pub view Terms(test: ShownTest) {
  <p class="muted terms">
    "{locale.date(test.due, :month_and_day)} · {words.cubes(test.cubes)}"
    if test.target is some(target) { " · target {target} MPa" }
  </p>
}

// Who asked for an early test and why, and why a test was canceled.
pub view Reasons(test: ShownTest) {
  if test.request is some(request) {
    <p class="reason">"{request.purpose}, for {request.engineer}"</p>
  }
  if test.cancel_reason is some(reason) { <p class="reason muted">"Canceled: {reason}"</p> }
}

pub view StatusBadge(test: ShownTest) {
  match test.status {
    :upcoming(1) => <span class="badge">"Tomorrow"</span>
    :upcoming(days_left) => <span class="badge">"In {words.days(days_left)}"</span>
    :due => <span class="badge primary">"Due today"</span>
    :overdue(days_over) => <span class="badge danger">"{words.days(days_over)} overdue"</span>
    :finished(outcome) => <span class="badge {tone(outcome.verdict)}">{outcome.verdict.title}</span>
    :canceled => <span class="badge">"Canceled"</span>
  }
}

table tone(verdict: Verdict) -> Literal {
  :no_target    => ""
  :reached      => "success"
  :reached_late => "warning"
  :below        => "danger"
}

// Goes beside a strength, which would otherwise be taken for that at the test's own age.
pub view Lateness(test: ShownTest, crushed_at: Int) {
  if crushed_at != test.age {
    <small class="warning">" Late, at {words.days(crushed_at)}"</small>
  }
}
