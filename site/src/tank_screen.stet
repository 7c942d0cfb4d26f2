// The pours that are curing, and how many spares each has.
import icons { Icon }
import locale
import extra/data_table { Query }
import ../../share/shown_pour { Counts, ShownPour }
import ../../share/words
import ../../src/account
import ../../src/agenda
import ../../src/pours
import ./early_test_form { AskButton }
import ./my_tests { MyEarlyTests }
import ./open_dialog { CardDialog }
import ./pour_dialog { PourDialog }
import ./shell { Shell }
import ./test_parts { PourLink, StatusBadge }

view TankScreen(edit search: Text = "") at "/tank" in Shell {
  live me = await Server.account.me()
  live open = await Server.pours.open()
  live mine = await Server.agenda.my_early_tests()
  live wanted = Query { search: @search }.search_words()
  live found = @open.filter(pour => @wanted.all(word => pour.has_word(word)))
  live in_tank = @open.sum(pour => pour.counts.in_tank)
  live spare = @open.sum(pour => pour.counts.spare)
  var opened: PourDialog? = none

  <title>"In the tank"</title>
  <header>
    <hgroup>
      <h1>"In the tank"</h1>
      <p>"{words.cubes(@in_tank)} from {@open.size.with_noun("pour", "pours")} · {@spare} spare"</p>
    </hgroup>
    if @me.jobs.has(:handle_cubes) {
      <a class="button primary" href="/pours/new"><Icon name={icons.plus}/>"Register a pour"</a>
    }
  </header>
  if not @mine.is_empty() { <MyEarlyTests items={@mine} on.open={@opened = value}/> }
  if @open.is_empty() {
    <div class="empty">
      <h2>"The tank is empty"</h2>
      <p>"Each pour shows up here once the lab has registered its cubes."</p>
    </div>
  } else {
    <div class="row">
      <input
        type="search"
        class="search"
        aria-label="Find a pour"
        placeholder="Find a pour"
        value={edit @search}
      />
      <Legend/>
    </div>
    if @found.is_empty() { <p class="empty">"No pour in the tank matches that."</p> }
    <div class="cards">
      for pour in @found {
        <PourCard pour={pour} may_ask={@me.jobs.has(:ask_early)} on.open={@opened = value}/>
      }
    </div>
  }
  <CardDialog opened={@opened} on.close={@opened = none}/>
}

view Legend() {
  <div class="row end legend">
    <span><span class="cube required"></span>"For required tests"</span>
    <span><span class="cube early"></span>"For early tests"</span>
    <span><span class="cube spare"></span>"Spare"</span>
  </div>
}

view PourCard(pour: ShownPour, may_ask: Bool, on.open: PourDialog) {
  <article class="card stack pour">
    <div class="row top">
      <div class="grow">
        <h2><PourLink number={pour.number} element={pour.description.element}/></h2>
        <p class="muted">
          "{pour.mix_name} · cast {locale.date(pour.cast_on, :month_and_day)} · {words.days(pour.age)} old"
        </p>
      </div>
      if pour.counts.short > 0 {
        <p class="spares short"><strong>{pour.counts.short}</strong> " short"</p>
      } else {
        <p class="spares" class.none={pour.counts.spare == 0}>
          <strong>{pour.counts.spare}</strong> " spare"
        </p>
      }
    </div>
    <CubeRack counts={pour.counts}/>
    <div class="row next">
      if pour.tests.first_where(test => test.to_crush > 0) is some(next) {
        <span>{next.name()}</span>
        <StatusBadge test={next}/>
      } else {
        <span class="muted">"No tests left"</span>
      }
      if may_ask {
        <AskButton pour={pour} class="small end" on.open={on.open(value)}/>
      }
    </div>
  </article>
}

// Draws each cube that's in the tank, and a gap for each that's missing.
view CubeRack(counts: Counts) {
  <div
    class="rack"
    role="img"
    aria-label="{counts.required} for required tests, {counts.early} for early tests, {counts.spare} spare"
  >
    for _i in 0..counts.required - counts.short { <span class="cube required"></span> }
    for _i in 0..counts.short { <span class="cube missing"></span> }
    for _i in 0..counts.early { <span class="cube early"></span> }
    for _i in 0..counts.spare { <span class="cube spare"></span> }
  </div>
}
