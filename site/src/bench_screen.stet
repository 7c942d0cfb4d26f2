// What the lab has to crush today, and what's coming in the next week.
import icons { Icon }
import locale
import ../../share/words
import ../../src/account
import ../../src/agenda { Bench, Day }
import ../../src/mixes
import ./open_dialog { CardDialog }
import ./pour_dialog { PourDialog }
import ./shell { Shell }
import ./test_card { TestCard }

view BenchScreen() at "/today" in Shell {
  live me = await Server.account.me()
  live listed_mixes = await Server.mixes.list()
  live bench = await Server.agenda.bench()
  var opened: PourDialog? = none

  <title>"To crush today"</title>
  <header>
    <hgroup><h1>"To crush today"</h1><p>{locale.date(@bench.date, :full)}</p></hgroup>
    if @me.jobs.has(:handle_cubes) {
      <a class="button" href="/pours/new"><Icon name={icons.plus}/>"Register a pour"</a>
    }
  </header>
  if @listed_mixes.is_empty() and @me.jobs.has(:set_tests) {
    <p class="alert primary">
      <span>
        "To get started, " <a href="/mixes/new">"add a mix"</a> " with its required tests, and "
        <a href="/people">"invite your technicians and engineers"</a> "."
      </span>
    </p>
  }
  <Totals bench={@bench}/>
  <div class="two-columns bench">
    <div class="stack">
      if @bench.today.is_empty() {
        <div class="empty">
          <h2>"Nothing to crush today"</h2><p>"No test is due or overdue."</p>
        </div>
      }
      for item in @bench.today key (item.pour.number, item.test.index) {
        <TestCard
          pour={item.pour}
          test={item.test}
          jobs={@me.jobs}
          names_pour
          on.open={@opened = value}
        />
      }
    </div>
    <section class="stack">
      <h2>"The next seven days"</h2>
      <ul class="list week">
        for day in @bench.week { <DayRow day={day}/> }
      </ul>
    </section>
  </div>
  <CardDialog opened={@opened} on.close={@opened = none}/>
}

view Totals(bench: Bench) {
  today = bench.today
  to_crush = today.sum(item => item.test.to_crush)
  overdue = today.sum(item => if item.test.status is :overdue(_) { item.test.to_crush } else { 0 })
  crushed = today.sum(item => item.test.results.count(result => result.day == bench.date))

  <dl class="stats three">
    <div><dt>"Cubes to crush"</dt><dd>{to_crush}</dd></div>
    <div><dt>"Overdue"</dt><dd class.danger={overdue > 0}>{overdue}</dd></div>
    <div><dt>"Crushed today"</dt><dd>{crushed}</dd></div>
  </dl>
}

view DayRow(day: Day) {
  <li class.muted={day.cubes == 0}>
    <div>
      "{locale.date(day.date, :short_weekday)}, {locale.date(day.date, :month_and_day)} "
      <small>
        for number in day.pours {
          <a href="/pours/{number}">{words.pour_mark(number)}</a> " "
        }
      </small>
    </div>
    <span>
      {if day.cubes == 0 { "None" } else { words.cubes(day.cubes) }}
    </span>
  </li>
}
