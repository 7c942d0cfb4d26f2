import calls { ExportCall }
import tasks
import server/scenarios
import server/scenarios { kill, start }
import ./calendar { day }
import ./main { play }
import ./people { invited }
import ./pours { crew }

with scenarios

// `on_day` counts from the start of the scene.
pub fn ask(number: Int, cubes: Int, on_day: Int = 2, target: Target? = none) -> ExportCall<()> {
  Server.schedule.ask_early(number, EarlyTest {
    day: day(on_day),
    cubes,
    target,
    purpose: "Strike the forms",
  })
}

pub fn cancel_test(number: Int, index: Int, to_crush: Int) -> ExportCall<()> {
  Server.schedule.cancel(number, index, Seen.of(to_crush), "Not needed")
}

test "five engineers ask at once for three spares, and exactly three are granted" {
  play(() => {
    simulate(only: [], () => {
      site = crew()
      number = site.cast(cubes: 8)
      engineers = ["bo", "cy", "di", "ed", "flo"].map(name => invited(name).0)
      replies = tasks.map_index(engineers.size, i => engineers[i].post_call(ask(number, 1)))
      expect replies.count(reply => reply.status() == 200) == 3
      expect replies.count(reply => reply.contains("no spare cubes")) == 2
      expect site.read().counts.early == 3 and site.read().counts.required == 5
    })
  })
}

test "a request is granted once, even if the server crashes or its disk fails" {
  play(() => {
    site = crew()
    asking = ask(site.cast(cubes: 12), 2)
    same_call = site.ann.with_header("idempotency-key", "first-request")
    _ = simulate(() => same_call.post_call(asking))
    same_call.send(asking)
    kill()
    start([])
    expect site.read().counts.early == 2 and site.read().counts.spare == 5
  })
}

test "only an engineer asks for an early test" {
  play(() => {
    site = crew()
    asking = ask(site.cast(), 1)
    expect site.tom.send(asking) fails e and e.kind is :forbidden
    expect site.chief.send(asking) fails e and e.kind is :forbidden
  })
}

test "an early test is canceled by its engineer or the chief, and a required one by the chief" {
  play(() => {
    (site, bo) = (crew(), invited("bo").0)
    number = site.cast()
    for _ in 0..2 { site.ann.send(ask(number, 1)) }
    for other in [bo, copy site.tom] {
      expect other.send(cancel_test(number, 2, 1)) fails e and e.kind is :forbidden
      expect other.send(Server.pours.one(number)).tests.all(test => not test.may_cancel)
    }

    expect site.ann.send(cancel_test(number, 0, 2)) fails e and e.kind is :forbidden
    site.ann.send(cancel_test(number, 2, 1))
    site.chief.send(cancel_test(number, 3, 1))
    site.chief.send(cancel_test(number, 0, 2))
    expect site.read().counts.spare == 5
  })
}
