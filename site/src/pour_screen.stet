// One pour: its spares, its tests and all that has happened to it.
import locale
import ../../share/shown_pour { Counts, ShownPour }
import ../../share/words
import ../../src/account
import ../../src/calendar
import ../../src/certificates { ListedCertificate }
import ../../src/pours { HistoryLine }
import ./certificate_sheet
import ./cube_grid { CubeGrid }
import ./early_test_form { AskButton }
import ./open_dialog { PageDialog }
import ./pour_dialog { PourDialog }
import ./pour_menu { PourMenu }
import ./reopen_form { ReopenButton }
import ./required_test_form { RequireButton }
import ./shell { Shell }
import ./strength_chart { StrengthChart }
import ./test_card { TestCard }

view PourScreen(number: Int) at "/pours/{number}" in Shell {
  live me = await Server.account.me()
  live site_day = await Server.calendar.current()
  live pour = await Server.pours.one(number)
  live history = await Server.pours.history(number)
  live issued = await Server.certificates.of_pour(number)
  live summary = @pour.summary()
  var opened: PourDialog? = none

  <title>"{words.pour_mark(number)} {@pour.description.element}"</title>
  <header>
    <Heading pour={@pour}/>
    if @me.jobs.has(:ask_early) {
      <AskButton pour={@pour} class="primary" on.open={@opened = value}/>
    }
    if @pour.is_ready_to_sign {
      <span class="badge primary">"Ready to sign"</span>
      if @me.jobs.has(:sign_pours) {
        <a class="button primary" href="/pours/{number}/sign">"Sign off"</a>
      }
    }
    if @me.jobs.has(:sign_pours) { <ReopenButton pour={@pour} on.open={@opened = value}/> }
    if @me.jobs.has(:handle_cubes) {
      <PourMenu
        pour={@pour}
        may_recount={@me.jobs.has(:count_cubes)}
        may_void={@me.jobs.has(:void_pours)}
        on.open={@opened = value}
      />
    }
  </header>
  if @pour.void_reason is some(reason) {
    <p class="alert warning">"This pour is void: {reason}"</p>
  }
  if @pour.certificate is some(in_force) {
    <p class="alert primary">{words.signed_notice(in_force)}</p>
  }
  if @pour.counts.short > 0 {
    <p class="alert danger">
      "This pour is {words.cubes(@pour.counts.short)} short of its required tests. The lab chief decides which goes without."
    </p>
  }
  <Figures counts={@pour.counts}/>
  <div class="two-columns">
    <section class="stack">
      <div class="row">
        <h2>"Tests"</h2>
        if @me.jobs.has(:set_tests) { <RequireButton pour={@pour} on.open={@opened = value}/> }
      </div>
      for test in @pour.tests {
        <TestCard pour={@summary} test={test} jobs={@me.jobs} on.open={@opened = value}/>
      }
    </section>
    <div class="stack side">
      if not @issued.is_empty() { <Certificates issued={@issued}/> }
      if @pour.tests.any(test => not test.results.is_empty()) {
        <section class="stack"><h2>"Strength gain"</h2><StrengthChart pour={@pour}/></section>
      }
      <CubeGrid pour={@pour} may_handle={@me.jobs.has(:handle_cubes)} on.open={@opened = value}/>
      <History lines={@history} time_zone={@site_day.time_zone else "UTC"}/>
    </div>
  </div>
  <PageDialog opened={@opened} pour={@pour} jobs={@me.jobs} on.close={@opened = none}/>
}

view Heading(pour: ShownPour) {
  <hgroup>
    <h1><span class="mark">{words.pour_mark(pour.number)}</span> " {pour.description.element}"</h1>
    <p>
      "{pour.mix_name} · cast {locale.date(pour.cast_on)} · {words.days(pour.age)} old"
      " · {pour.cube_size.side_mm} mm cubes"
      if not pour.description.ticket.is_blank() { " · ticket {pour.description.ticket}" }
    </p>
  </hgroup>
}

view Figures(counts: Counts) {
  <dl class="stats">
    <div><dt>"In the tank"</dt><dd>{counts.in_tank}</dd></div>
    <div>
      <dt><span class="cube required"></span>"For required tests"</dt><dd>{counts.required}</dd>
    </div>
    <div><dt><span class="cube early"></span>"For early tests"</dt><dd>{counts.early}</dd></div>
    <div><dt><span class="cube spare"></span>"Spare"</dt><dd>{counts.spare}</dd></div>
  </dl>
}

view Certificates(issued: List<ListedCertificate>) {
  <section class="stack">
    <h2>"Certificates"</h2>
    <ul class="list certificates">
      for it in issued {
        <li>
          <a href="/certificates/{it.number}">{words.certificate_mark(it.number)}</a> " "
          if it.is_withdrawn {
            <span class="badge">"Withdrawn"</span>
          } else {
            <span class="badge {certificate_sheet.tone(it.finding)}">{it.finding.title}</span>
          }
        </li>
      }
    </ul>
  </section>
}

view History(lines: List<HistoryLine>, time_zone: Str) {
  <section class="stack">
    <h2>"History"</h2>
    <ol class="history">
      for line in lines {
        <li>
          <p>{line.text}</p>
          <small class="muted">"{line.name} · {locale.date_time(line.at, zone: time_zone)}"</small>
        </li>
      }
    </ol>
  </section>
}
