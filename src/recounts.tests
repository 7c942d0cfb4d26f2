// Correcting a pour's number of cubes, by calls to the server.
import calls { Seen }
import tasks
import test_tabs
import server/scenarios
import server/scenarios { kill, start }
import ../share/shown_pour { Counts, CubeState }
import ./losses
import ./main { play }
import ./pours
import ./helpers/crew { Crew, crew, crew_for_28_days }
import ./helpers/requests { ask, cancel_test, crush, recounting, reopening }

with scenarios

// Returns why Tom is refused that number for pour 1, having checked that nothing changed.
fn Crew.refusal_of(self, count: Int) -> Text {
  (before, history) = (@read(), @history())
  @tom.send(recounting(1, count, seen: before.recounts)) catch error {
    expect @read() == before and @history() == history
    return copy error.message
  }

  "It was accepted."
}

test "the lab corrects the number of cubes, and an engineer can't" {
  play(() => {
    site = crew()
    expect site.ann.send(recounting(site.cast(cubes: 9), 10)) fails e
      and e.message == "Only the lab can correct a pour's number of cubes."
    site.tom.send(recounting(1, 60))
    expect site.read().counts.spare == 55
    site.chief.send(recounting(1, 5, seen: 1))
    expect site.read().cubes.map(it => it.number) == [1, 2, 3, 4, 5]
    expect site.history() == [
      "Corrected the number of cubes from 60 to 5: Miscounted",
      "Corrected the number of cubes from 9 to 60: Miscounted",
      "Registered the pour, with 9 cubes.",
    ]
  })
}

test "the same number is refused, and so are a number or reason out of range, and a void pour" {
  play(() => {
    site = crew()
    _ = site.cast(cubes: 9)
    expect site.refusal_of(9) == "That's the number that it has now."
    for (count, reason, refusal) in [
      (0, "Miscounted", "Enter from 1 to 60 cubes."),
      (61, "Miscounted", "Enter from 1 to 60 cubes."),
      (10, " ", "Enter a few words, up to 120 characters."),
      (10, "é".repeat(121), "Enter a few words, up to 120 characters."),
    ] {
      body = "\{\"number\": 1, \"seen\": 0, \"count\": {count}, \"reason\": \"{reason}\"}"
      reply = site.tom.post("/_calls/pours/recount", body)
      expect reply.status() == 400 and reply.contains(refusal)
    }

    expect site.history().size == 1 and site.read().cubes.size == 9
    site.tom.send(Server.pours.recount(1, Seen.of(0), 10, "é".repeat(120)))
    site.chief.send(site.voiding(1, "Registered twice"))
    expect site.refusal_of(each(9, 11)) == "This pour has been voided."
  })
}

test "a lower number never takes away a result, even a canceled test's" {
  play(() => {
    site = crew()
    _ = site.cast(age: 7, cubes: 12)
    for cube in [9, 10] { site.tom.send(crush(1, 0, cube, 800)) }
    site.ann.send(ask(1, 2, on_day: 0))
    site.tom.send(crush(1, 2, 11, 800))
    site.ann.send(cancel_test(1, 2, to_crush: 1))
    expect site.refusal_of(each(8, 10)) == "Cube 11 has a result, so it has to stay."
    site.tom.send(recounting(1, 11))
  })
}

const advice =
  "A test has to be canceled first. Or cubes which were never cast can be written off first."

test "a lower number takes only spares from the tank, until a test is canceled" {
  play(() => {
    site = crew()
    site.ann.send(ask(site.cast(cubes: 9), 2))
    site.tom.send(Server.losses.write_off(1, [9], "Never cast"))
    expect site.refusal_of(6)
      == "That takes 2 cubes from the tank, and this pour has only 1 spare cube. {advice}"
    site.tom.send(recounting(1, 7))
    expect site.read().counts == Counts { in_tank: 7, required: 5, early: 2, spare: 0, short: 0 }

    site.ann.send(cancel_test(1, 2, to_crush: 2))
    site.tom.send(recounting(1, 5, seen: 1))
    expect site.refusal_of(4)
      == "That takes 1 cube from the tank, and this pour has no spare cubes. {advice}"
    site.chief.send(cancel_test(1, 0, to_crush: 2))
    site.tom.send(recounting(1, 3, seen: 2))
    expect site.read().counts == Counts { in_tank: 3, required: 3, early: 0, spare: 0, short: 0 }
  })
}

test "a cube that was never cast is written off first, and then taken away" with test_tabs {
  play(() => {
    site = crew_for_28_days()
    _ = site.cast(age: 0, cubes: 3)
    expect site.refusal_of(2)
      == "That takes 1 cube from the tank, and this pour has no spare cubes. {advice}"
    site.tom.send(Server.losses.write_off(1, [3], "Never cast"))
    site.tom.send(recounting(1, 2))
    expect site.read().cubes.size == 2 and site.standings() == ["Short of cubes"]
  })
}

test "a short pour can be corrected, so long as it gets no shorter" {
  play(() => {
    site = crew()
    site.tom.send(Server.losses.write_off(site.cast(cubes: 6), [1, 5, 6], "Lost"))
    expect site.refusal_of(3).contains("no spare cubes")
    site.tom.send(recounting(1, 4))
    expect site.read().counts.short == 2

    // The new cube 5 is nothing to do with the one that was written off.
    site.tom.send(recounting(1, 5, seen: 1))
    expect site.read().counts.short == 1 and site.read().cubes[4].state is :curing
    expect site.read().cubes[0].state == CubeState.written_off("Lost")
  })
}

test "a reopened pour can be corrected, and its withdrawn certificate keeps its cubes" {
  play(() => {
    site = crew_for_28_days()
    site.chief.send(reopening(1, site.sign(site.tested())))
    (withdrawn, signing) = (site.certificate(1), site.signing(1))
    site.tom.send(recounting(1, 4))
    expect site.chief.send(signing) fails e
      and e.message.starts_with("Someone has just changed this pour.")
    expect site.certificate(site.sign(1)).contents.cubes.size == 4
    expect site.certificate(1) == withdrawn and withdrawn.contents.cubes.size == 6
  })
}

// ## At the same moment

test "of two corrections that are sent at once, one is saved and the other is stopped" {
  play(() => {
    simulate(only: [], () => {
      site = crew()
      (lab, counts, number) = ([copy site.tom, copy site.chief], [10, 8], site.cast(cubes: 9))
      replies = tasks.map_index(2, i => lab[i].post_call(recounting(number, counts[i])))
      winner = if replies[0].status() == 200 { 0 } else { 1 }
      expect site.read().cubes.size == counts[winner] and site.history().size == 2
      expect replies[1 - winner].contains("changed the number of cubes. It's {counts[winner]} now.")
    })
  })
}

test "if the last spare is taken away just as it's asked for or crushed, only one is accepted" {
  play(() => {
    simulate(only: [], () => {
      (site, is_asked_for) = (crew(), each(false, true))
      number = site.cast(age: 7, cubes: 6)
      replies = tasks.map_index(2, i => match (i, is_asked_for) {
        (0, _) => site.tom.post_call(recounting(number, 5))
        (_, true) => site.ann.post_call(ask(number, 1))
        (_, false) => site.chief.post_call(crush(number, 0, 6, 800))
      })

      expect replies.count(it => it.status() == 200) == 1
      expect replies.all(it => it.status() < 500) and site.read().counts.short == 0
      expect site.read().cubes.size == if replies[0].status() == 200 { 5 } else { 6 }
    })
  })
}

test "a correction that's sent again is saved once, even after a crash or a disk's failure" {
  play(() => {
    site = crew()
    correcting = recounting(site.cast(cubes: 9), 11)
    same_call = site.tom.with_header("idempotency-key", "first-recount")
    _ = simulate(() => same_call.post_call(correcting))
    same_call.send(correcting)
    kill()
    start([])
    expect site.read().cubes.size == 11 and site.history().size == 2
  })
}
