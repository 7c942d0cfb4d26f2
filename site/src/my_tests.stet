// An engineer's own early tests, each with its answer so far.
import ../../src/agenda { Item }
import ./cancel_form { CancelButton }
import ./pour_dialog { PourDialog }
import ./test_parts { Lateness, PourLink, StatusBadge, Terms }

pub view MyEarlyTests(items: List<Item>, on.open: PourDialog) {
  <div class="card stack my-tests">
    <h2>"Your early tests"</h2>
    <ul class="list">
      for item in items key (item.pour.number, item.test.index) {
        <MyTest item={item} on.open={on.open(value)}/>
      }
    </ul>
  </div>
}

view MyTest(item: Item, on.open: PourDialog) {
  live test = item.test

  <li>
    <div class="grow">
      <h3>
        <PourLink number={item.pour.number} element={item.pour.element}/>
        " · {@test.request?.purpose else ""}"
      </h3>
      <Terms test={@test}/>
      if @test.cancel_reason is some(reason) { <p class="warning">{reason}</p> }
    </div>
    <div class="row standing">
      if @test.status is :finished(outcome) {
        <strong class="number">"{outcome.mean} MPa"</strong>
        if @test.last_crushed_at is some(age) { <Lateness test={@test} crushed_at={age}/> }
        if outcome.is_scattered { <span class="badge warning">"Scattered"</span> }
      }
      <StatusBadge test={@test}/>
      <CancelButton number={item.pour.number} test={@test} on.open={on.open(value)}/>
    </div>
  </li>
}
