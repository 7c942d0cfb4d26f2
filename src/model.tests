// Plays runs of steps on the real server and on a plain model of one pour. The model is written
// from NOTES.md, and shares no code with the server. It covers what the claims don't: the dates,
// what the screens are sent, and that each step adds one line to the history.
import calls { ExportCall, Seen }
import time
import extra/data_table { Query }
import server/scenarios
import server/scenarios { TestClient, kill, start, wait }
import ../share/shown_pour { Counts, CubeState, ShownTest }
import ../share/units { Load, Strength }
import ./agenda
import ./certificates
import ./losses
import ./main { play }
import ./mix { Requirement }
import ./mixes { MixForm }
import ./pours
import ./register { Line }
import ./results
import ./schedule
import ./helpers/accounts { invited, signed_in }
import ./helpers/requests { ask, crush, day_correction, recounting, reopening }
import ./helpers/samples { day, new_pour }
import ./helpers/screens { certificate_column, status_column }

with scenarios

table Person | shown_name: Str {
  ann        | "Ann"
  bo         | "Bo"
  tom        | "Tom"
  chief      | "Lab chief"
}

type Small = Int where 0 <= it <= 3

// A cube or a test is picked by a remainder, so that every number finds one.
type Pick = Int where 0 <= it <= 15

// The pour starts with 12 cubes.
type Count = Int where 1 <= it <= 16

// Each of these is a strength of a whole number of megapascals, on a cube of either size.
table Reading | kilonewtons: Int {
  weak        | 450
  fair        | 900
  strong      | 1_350
}

type Step =
  | ask(days_ahead: Small, more_cubes: Small)
  | require(days_ahead: Small)
  | cancel(test: Pick)
  | crush(test: Pick, cube: Pick, Reading, days_back: Small)
  | crush_next(Reading)
  | correct(result: Pick, Reading)
  | redate(result: Pick, days_back: Small)
  | resize
  | recount(Count)
  | lose(cube: Pick, more_cubes: Small)
  | lose_as_crushed(cube: Pick)
  | put_back(cube: Pick)
  | cancel_next
  | sign(has_remark: Bool)
  | reopen
  | next_day
  | restart

// Everyone tries each step, beginning with `first`, until it's done.
data Turn { step: Step, first: Person }
type Turns = List<Turn> where it.size <= 30

// ## The model

data Result { test: Int, age: Int, reading: Reading, by: Person, is_corrected: Bool = false }
type ModelCube = in_tank | lost | broken | discarded | crushed(Result)
data ModelTest { age: Int, cubes: Int, asked_by: Person? = none, is_canceled: Bool = false }

// `strengths` has none for a cube that's written off.
data Issued { finding: Text, strengths: List<Int?>, age: Int, is_withdrawn: Bool = false }

// The pour is cast on the day before the scene starts. Every test has a target of 40 MPa.
data Model {
  age: Int = 1,
  side_mm: Int = 150,
  cubes: List<ModelCube> = List.filled(12, ModelCube.in_tank),
  tests: List<ModelTest> = [ModelTest { age: 2, cubes: 2 }, ModelTest { age: 5, cubes: 3 }],
  history_lines: Int = 1,
  recounts: Int = 0,
  issued: List<Issued> = [],
}

fn Model.is_signed(self) -> Bool { @issued.any(it => not it.is_withdrawn) }

fn Model.is_ready(self) -> Bool { not @is_signed() and @indexes().all(it => @needs(it) == 0) }

fn Model.results(self, index: Int) -> List<(Int, Result)> {
  var found = List<(Int, Result)>()
  for at, cube in @cubes {
    if cube is :crushed(result) and result.test == index { found.push((at + 1, result)) }
  }

  found
}

fn Model.needs(self, index: Int) -> Int {
  if @tests[index].is_canceled { 0 } else { @tests[index].cubes - @results(index).size }
}

fn Model.indexes(self) -> List<Int> { List.filled_by(@tests.size, index => index) }

fn Model.spare(self) -> Int {
  @cubes.count(it => it is :in_tank) - @indexes().sum(it => @needs(it))
}

fn Model.strength(self, reading: Reading) -> Int {
  reading.kilonewtons * 1_000 / (@side_mm * @side_mm)
}

// The name of a test's verdict, once all of its cubes are crushed.
fn Model.verdict(self, index: Int) -> Text? {
  (test, results) = (@tests[index], @results(index))
  if results.size < test.cubes { return none }
  if results.sum(((_, it)) => @strength(it.reading)) < 40 * test.cubes { return "below" }
  is_on_time = results.all(((_, it)) => it.age - test.age <= test.age / 10)
  if is_on_time or test.asked_by is not none { "reached" } else { "reached_late" }
}

// What the spreadsheet says of a test.
fn Model.status(self, index: Int) -> Text {
  if @tests[index].is_canceled { return "Canceled" }
  match @verdict(index) else "" {
    "reached" => "Target reached"
    "reached_late" => "Reached late"
    "below" => "Below target"
    else => "Waiting"
  }
}

fn Model.standing(self) -> Str {
  required = @indexes().filter(it => @tests[it].asked_by is none)
  if required.any(it => @verdict(it) == "below") { return "Below target" }
  if @spare() < 0 { return "Short of cubes" }
  if required.any(it => @verdict(it) == "reached_late") { return "Reached late" }
  if @indexes().any(it => @needs(it) > 0) { return "Testing" }
  if required.any(it => @tests[it].is_canceled) { "Test canceled" } else { "Complete" }
}

fn Model.is_scattered(self, index: Int) -> Bool {
  found = @results(index).map(((_, it)) => @strength(it.reading))
  found.any(high => found.any(low => (high - low) * 100 * found.size > 15 * found.sum()))
}

fn Model.finding(self) -> Str {
  required = @indexes().filter(it => @tests[it].asked_by is none)
  if required.any(it => @status(it) == "Below target") { return "Failed" }
  are_clear = required.all(it => @status(it) == "Target reached" and not @is_scattered(it))
  if are_clear { "Passed" } else { "Inconclusive" }
}

// The position of a cube that has a result, or of any cube if none has.
fn Model.pick_result(self, pick: Int) -> Int {
  crushed = List.filled_by(@cubes.size, at => at).filter(at => @cubes[at] is :crushed(_))
  if crushed.is_empty() { @pick_cube(pick) } else { crushed[pick % crushed.size] }
}

fn Model.pick_cube(self, pick: Int) -> Int { pick % @cubes.size }

// The positions of a cube and of some that follow it, each once.
fn Model.run_of(self, pick: Int, more: Int) -> List<Int> {
  List.filled_by(min(1 + more, @cubes.size), i => @pick_cube(pick + i))
}

// Turns `crush_next` into the first cube in the tank, for the first test that's due, and
// `cancel_next` into the first test that's waiting.
fn Model.spelled_out(self, step: Step) -> Step {
  if step is :cancel_next {
    return :cancel(min(@indexes().first_where(it => @needs(it) > 0) else 0, 15))
  }

  :crush_next(reading) = step else return step
  index = @indexes().first_where(it => @needs(it) > 0 and @tests[it].age <= @age) else 0
  :crush(min(index, 15), @cubes.find_where(it => it is :in_tank) else 0, reading, 0)
}

// The table in NOTES.md.
fn Model.permits(self, person: Person, step: Step) -> Bool {
  match step {
    :ask(_, _) => person is :ann | :bo
    :require(_) | :sign(_) | :reopen => person is :chief
    :cancel(pick) => person is :chief or @tests[pick % @tests.size].asked_by == person
    else => person is :tom | :chief
  }
}

// Returns false if the step is refused, and then changes nothing.
fn Model.apply(edit self, person: Person, step: Step) -> Bool {
  if @is_signed() and step is not :reopen { return false }
  match step {
    :ask(days_ahead, more_cubes) => {
      age = @age + days_ahead
      is_early = @tests.any(it => it.asked_by is none and not it.is_canceled and age < it.age)
      if not is_early or 1 + more_cubes > @spare() { return false }
      @tests.push(ModelTest { age, cubes: 1 + more_cubes, asked_by: person })
    }
    :require(days_ahead) => {
      if @spare() < 1 { return false }
      @tests.push(ModelTest { age: @age + days_ahead, cubes: 1 })
    }
    :cancel(pick) => {
      index = pick % @tests.size
      if @needs(index) == 0 { return false }
      @tests[index].is_canceled = true
    }
    :crush(pick, cube, reading, days_back) => {
      (test, at, age) = (pick % @tests.size, @pick_cube(cube), @age - days_back)
      if @cubes[at] is not :in_tank or @needs(test) == 0 or age < @tests[test].age { return false }
      @cubes[at] = :crushed(Result { test, age, reading, by: person })
    }
    :correct(pick, reading) => {
      at = @pick_result(pick)
      :crushed(first) = @cubes[at] else return false
      if first.reading == reading { return false }
      @cubes[at] = :crushed(Result { ..first, reading, by: person, is_corrected: true })
    }
    :redate(pick, days_back) => {
      (at, age) = (@pick_result(pick), @age - days_back)
      :crushed(first) = @cubes[at] else return false
      if age == first.age or age < @tests[first.test].age { return false }
      @cubes[at] = :crushed(Result { ..first, age, by: person, is_corrected: true })
    }
    :resize => {
      @side_mm = 250 - @side_mm
      for edit cube in @cubes {
        if edit cube is :crushed(result) { result.is_corrected = true }
      }
    }
    :recount(count) => {
      var after = copy self
      while after.cubes.size < count { after.cubes.push(:in_tank) }
      while after.cubes.size > count {
        if after.cubes.pop() is some(:crushed(_) | :broken) { return false }
      }

      if count == @cubes.size or (after.spare() < 0 and after.spare() < @spare()) { return false }
      @cubes = after.cubes
      @recounts += 1
    }
    :lose(at, more_cubes) => if not @lose(@run_of(at, more_cubes), :lost) { return false }
    :lose_as_crushed(at) => if not @lose([@pick_cube(at)], :broken) { return false }
    :put_back(cube) => {
      at = @pick_cube(cube)
      if @cubes[at] is not :lost | :discarded { return false }
      @cubes[at] = :in_tank
    }
    :sign(has_remark) => {
      if not @is_ready() or not (has_remark or @finding() == "Passed") { return false }
      for edit cube in @cubes {
        if cube is :in_tank { cube = :discarded }
      }

      strengths =
        @cubes.map(cube => if cube is :crushed(it) { some(@strength(it.reading)) } else { none })
      @issued.push(Issued { finding: @finding(), strengths, age: @age })
    }
    :reopen => {
      if not @is_signed() { return false }
      @issued[@issued.size - 1].is_withdrawn = true
    }
    :cancel_next | :crush_next(_) | :next_day | :restart => panic("that isn't a request")
  }

  @history_lines += 1
  true
}

fn Model.lose(edit self, positions: List<Int>, fate: ModelCube) -> Bool {
  if positions.any(it => @cubes[it] is not :in_tank) { return false }
  for position in positions { @cubes[position] = fate }
  while @spare() < 0 {
    newest = @indexes().last_where(it => @tests[it].asked_by is not none and @needs(it) > 0)
    @tests[newest else break].is_canceled = true
  }

  true
}

// ## The server

const as_crushed = "Crushed at 812.5 kN for a canceled test"

fn send_step(client: TestClient, model: Model, step: Step) {
  :sign(has_remark) = step else return client.send(request(model, step))
  remark = if has_remark { some("Seen") } else { none }
  issued = client.send(Server.certificates.sign(1, Seen.of(model.history_lines), remark))
  expect issued == model.issued.size + 1
}

fn request(model: Model, step: Step) -> ExportCall<()> {
  today = model.age - 1
  match step {
    :ask(days_ahead, more_cubes) => ask(1, 1 + more_cubes, on_day: today + days_ahead, target: 40)
    :require(days_ahead) => Server.schedule.add_required(1, Requirement {
      age: model.age + days_ahead,
      cubes: 1,
      target: 40,
    })
    :cancel(pick) => {
      index = pick % model.tests.size
      Server.schedule.cancel(1, index, Seen.of(model.needs(index)), "Not needed")
    }
    :crush(pick, cube, reading, days_back) => {
      at = model.pick_cube(cube)
      dated = if days_back == 0 { none } else { some(day(today - days_back)) }
      Server.results.enter(1, pick % model.tests.size, at + 1, load_of(reading), dated)
    }
    :correct(pick, reading) => {
      at = model.pick_result(pick)
      seen = if model.cubes[at] is :crushed(first) { first.reading } else { Reading.weak }
      Server.results.correct(1, at + 1, Seen.of(load_of(seen)), load_of(reading), "Mistyped")
    }
    :redate(pick, days_back) => {
      at = model.pick_result(pick)
      seen = if model.cubes[at] is :crushed(first) { first.age - 1 } else { today }
      day_correction(1, at + 1, from: seen, to: today - days_back)
    }
    :resize =>
      Server.results.correct_size(1, if model.side_mm == 150 { :small } else { :large }, "Measured")
    :recount(count) => recounting(1, count, seen: model.recounts)
    :lose(at, more_cubes) =>
      Server.losses.write_off(1, model.run_of(at, more_cubes).map(it => it + 1), "Dropped")
    :lose_as_crushed(at) => Server.losses.write_off(1, [model.pick_cube(at) + 1], as_crushed)
    :put_back(cube) => Server.losses.put_back(1, model.pick_cube(cube) + 1)
    :reopen => reopening(1, model.issued.size)
    :sign(_) | :cancel_next | :crush_next(_) | :next_day | :restart =>
      panic("that isn't such a request")
  }
}

fn load_of(reading: Reading) -> Load { Load.units(reading.kilonewtons * 10) }

// Plays the turns on both, and returns how many of them saved a change.
fn play_turns(turns: [Turn]) -> Int {
  chief = signed_in("chief")
  clients = [invited("Ann").0, invited("Bo").0, invited("Tom", :technician).0, copy chief]
  var model = Model {}
  tests = model.tests.map(it => Requirement { age: it.age, cubes: it.cubes, target: 40 })
  mix_id = chief.send(Server.mixes.add(MixForm { name: "Deck", tests }))
  _ = chief.send(Server.pours.register(new_pour(mix_id, "Pier 4", age: 1, cubes: 12)))

  for turn in turns {
    match model.spelled_out(turn.step) {
      :next_day => {
        wait(24h)
        model.age += 1
      }
      :restart => {
        kill()
        start([])
      }
      step => for offset in 0..4 {
        person = Person.all[(Int(turn.first) + offset) % 4]
        (client, before) = (copy clients[Int(person)], copy model)
        if not model.permits(person, step) {
          expect send_step(client, before, step) fails e and e.kind is :forbidden
        } else if model.apply(person, step) {
          send_step(client, before, step)
          break
        } else {
          expect send_step(client, before, step) fails e and e.kind is :invalid
        }
      }
    }

    compare(model, turn.first, clients[Int(turn.first)])
  }

  model.history_lines - 1
}

fn compare(model: Model, person: Person, client: TestClient) {
  pour = client.send(Server.pours.one(1))
  early =
    model.indexes().filter(it => model.tests[it].asked_by is not none).sum(it => model.needs(it))
  in_tank = model.cubes.count(it => it is :in_tank)
  expect pour.counts == Counts {
    in_tank,
    required: in_tank - early - model.spare(),
    early,
    spare: max(0, model.spare()),
    short: max(0, -model.spare()),
  }

  expect pour.cubes.map(it => it.state) == model.cubes.map(cube => match cube {
    :in_tank => CubeState.curing
    :lost => :written_off("Dropped")
    :broken => :written_off(as_crushed)
    :discarded => :written_off("Discarded at sign-off")
    :crushed(result) => :crushed(Strength.units(model.strength(result.reading) * 10))
  })

  expect pour.tests.map(it => it.index) == model.indexes().sorted_by(it => model.tests[it].age)
  for test in pour.tests { compare_test(model, person, test) }
  expect client.send(Server.pours.history(1)).size == model.history_lines

  // The lab's list has what's due, and what it has worked on today.
  listed = model.indexes().filter(index => {
    (model.needs(index) > 0 and model.tests[index].age <= model.age)
      or model.results(index).any(((_, result)) => result.age == model.age)
  })

  expect client.send(Server.agenda.bench()).today.map(it => it.test.index).sorted() == listed
  var statuses = List<Text>()
  for cube in model.cubes {
    if cube is :crushed(result) { statuses.push(model.status(result.test)) }
  }

  expect status_column(client)[1..] == statuses

  line = client.send(Server.register.lines(Query {})).rows[0]
  expect line.standing.title == model.standing()
  compare_register(model, line)
  compare_certificates(model, line, client)
}

fn compare_certificates(model: Model, line: Line, client: TestClient) {
  in_force = if model.is_signed() { some(model.issued.size) } else { none }
  expect line.in_force == in_force and line.is_ready_to_sign == model.is_ready()
  expect line.finding?.title == in_force.map(_ => model.finding())
  mark = in_force.map(number => "C-{number.zero_pad(3)}") else ""
  expect certificate_column(client)[1..].all(cell => cell == mark)

  expect client.send(Server.certificates.of_pour(1)).size == model.issued.size
  for at, wanted in model.issued {
    found = client.send(Server.certificates.one(at + 1))
    expect wanted == Issued {
      finding: found.contents.finding.title,
      strengths: found.contents.cubes.map(cube => if cube is :crushed(it) {
        some(it.strength.units / 10)
      } else {
        none
      }),
      age: time.days_between(day(-1), found.contents.signed.day),
      is_withdrawn: found.withdrawal is not none,
    }
  }
}

// Its mean is that of a finished test, and no other was finished later. Nor was a required one on
// that day, if it's an early test's.
fn compare_register(model: Model, line: Line) {
  finished = model.indexes().filter(it => model.results(it).size == model.tests[it].cubes)
  last_age = finished.flat_map(it => model.results(it)).map(((_, result)) => result.age).max()
  expect line.strength_age == last_age

  latest = finished.filter(it => model.results(it).any(((_, result)) => result.age == last_age))
  required = latest.filter(it => model.tests[it].asked_by is none)
  means = (if required.is_empty() { latest } else { required }).map(index => {
    total = model.results(index).sum(((_, it)) => model.strength(it.reading))
    Strength.units(total * 10 / model.tests[index].cubes)
  })

  expect if line.strength is some(mean) { means.has(mean) } else { means.is_empty() }
}

fn compare_test(model: Model, person: Person, test: ShownTest) {
  (wanted, results) = (model.tests[test.index], model.results(test.index))
  expect (test.due, test.to_crush) == (day(wanted.age - 1), model.needs(test.index))
  expect test.request?.engineer == wanted.asked_by.map(it => Text(it.shown_name))
  expect test.may_cancel == (test.to_crush > 0 and (person is :chief or wanted.asked_by == person))
  expect test.results.map(it => (it.cube, it.age, it.load, copy it.entered_by, it.is_corrected))
    == results.map(((cube, it)) => {
      (cube, it.age, load_of(it.reading), Text(it.by.shown_name), it.is_corrected)
    })

  total = results.sum(((_, it)) => model.strength(it.reading))
  expect match test.status {
    :canceled => wanted.is_canceled
    :finished(outcome) => not wanted.is_canceled
      and results.size == wanted.cubes
      and outcome.mean == Strength.units(total * 10 / wanted.cubes)
      and model.verdict(test.index) == outcome.verdict.name
    :upcoming(days) => test.to_crush > 0 and days > 0 and model.age + days == wanted.age
    :due => test.to_crush > 0 and model.age == wanted.age
    :overdue(days) => test.to_crush > 0 and days > 0 and model.age - days == wanted.age
  }
}

// ## The runs

// This leaves two early tests, one of them begun, and two spares. So most steps can succeed.
const opening: List<Turn> = [
  Turn { step: :ask(0, 2), first: :ann },
  Turn { step: :ask(2, 1), first: :bo },
  Turn { step: :crush_next(:fair), first: :tom },
  Turn { step: :crush_next(:weak), first: :chief },
]

test "the server agrees with a plain model of a pour" (turns: Turns) {
  set_time_limit(5m)
  play(() => { expect play_turns(opening + turns) >= opening.size })
}

test "every kind of step is saved, in a pour's whole life" {
  steps: List<Step> = [
    :correct(1, :strong), :require(1), :crush_next(:weak), :next_day, :next_day, :restart,
    :crush(0, 3, :fair, 1), :correct(0, :weak), :resize, :lose(9, 1), :put_back(9), :ask(1, 0),
    :cancel(5), :crush_next(:fair), :crush_next(:strong), :next_day, :next_day, :lose(6, 1),
    :crush_next(:weak), :crush_next(:weak), :cancel(1), :redate(0, 1), :recount(14),
    :lose_as_crushed(13),
  ]

  requests = steps.count(step => step is not :next_day | :restart)
  first = each(Person.ann, Person.chief)
  play(() => {
    expect play_turns(opening + steps.map(step => Turn { step, first })) == opening.size + requests
  })
}

test "the server agrees with the model when tests are finished out of order, and on one day" {
  steps: List<Step> = [
    :next_day, :crush_next(:strong), :crush_next(:strong), :next_day, :crush_next(:weak), :next_day,
    :next_day, :crush_next(:fair), :crush_next(:fair), :crush_next(:fair), :crush_next(:weak),
    :crush_next(:weak),
  ]

  play(() => {
    expect play_turns(opening + steps.map(step => Turn { step, first: :tom })) == opening.size + 8
  })
}

test "the server agrees with the model when a required and an early test pass late" {
  steps: List<Step> = [
    :next_day, :next_day, :next_day, :crush_next(:strong), :crush_next(:strong),
    :crush_next(:strong), :crush_next(:strong), :crush_next(:strong), :lose(7, 2), :put_back(7),
    :redate(3, 2), :redate(4, 2), :redate(4, 0), :correct(2, :weak), :correct(3, :weak),
  ]

  play(() => {
    expect play_turns(opening + steps.map(step => Turn { step, first: :tom })) == opening.size + 12
  })
}

test "the server agrees with the model as the number of cubes goes up and down" {
  saved: List<Step> = [
    :recount(10), :recount(16), :lose(13, 2), :recount(12), :crush(2, 10, :fair, 0), :recount(11),
  ]

  refused: List<Step> = [:recount(11), :recount(10)]
  play(() => {
    turns = opening + ([Step.recount(9)] + saved + refused).map(step => Turn { step, first: :bo })
    expect play_turns(turns) == opening.size + saved.size
  })
}

test "the server agrees with the model on a cube that's written off as crushed" {
  steps: List<Step> = [:lose_as_crushed(10), :put_back(10), :restart, :recount(10), :recount(11)]
  play(() => {
    expect play_turns(opening + steps.map(step => Turn { step, first: :bo })) == opening.size + 2
  })
}

// This leaves a pour that passed, and has been reopened with a spare put back.
fn signed_and_reopened() -> List<Turn> {
  steps: List<Step> = [
    :next_day, :crush_next(:strong), :crush_next(:strong), :next_day, :next_day, :next_day,
    :crush_next(:fair), :crush_next(:fair), :crush_next(:fair), :sign(false), :reopen,
    :put_back(11),
  ]

  steps.map(step => Turn { step, first: :ann })
}

test "the server agrees with the model from a pour's signing on" (turns: Turns) {
  set_time_limit(5m)
  again = [Turn { step: :sign(true), first: :tom }]
  play(() => {
    expect play_turns(signed_and_reopened() + again + turns) >= 9
  })
}

test "the server agrees with the model on a pour that's signed with each finding" {
  steps: List<Step> = [
    :correct(2, :strong), :sign(false), :sign(true), :resize, :next_day, :reopen, :reopen,
    :correct(3, :weak), :correct(2, :fair), :restart, :sign(true), :reopen, :correct(3, :fair),
    :put_back(11), :require(1), :sign(true), :cancel_next, :sign(true), :put_back(11),
  ]

  play(() => {
    expect play_turns(signed_and_reopened() + steps.map(step => Turn { step, first: :bo }))
      == 8 + 12
  })
}
