import calls { Edit, Seen }
import server/access_test { Customer }
import server/request_search
import server/scenarios { Reply, TestClient, anonymous }
import server/two_worlds
import ../share/units { Load }
import ./account
import ./calendar
import ./certificates
import ./losses
import ./main { play }
import ./mixes
import ./people
import ./pours
import ./helpers/accounts { accepting, id_of, invite, invited, inviting, signed_in }
import ./helpers/crew { Crew }
import ./helpers/requests {
  ask, cancel_test, correction, crush, day_correction, recounting, reopening,
}
import ./helpers/samples { deck_mix, new_pour }

// The whole site shares one register, so this checks the roles. It finds each export by itself.
test "each role is refused what isn't its job" with scenarios {
  set_time_limit(5m)
  access_test.run(play, set_up_users, [:shared("/*")])
}

// This sends generated requests as each role, while it moves the clock and restarts the server. It
// fails if one gets a 500 in place of a refusal that says why.
test "no request breaks a rule" (seed: request_search.Seed) with scenarios {
  set_time_limit(10m)
  request_search.run(play, seed, set_up_users, except: never_saved_by_search, requests: 400)
}

// Nobody may join. A password's link is only sent by mail, and has scenes of its own.
const never_saved_by_search: [Str] = [
  "POST /_calls/account/join",
  "POST /_calls/reset/set_password",
]

// The first test lets a `:shared` route send anything. This one plays a scene twice, changing only
// a secret, and fails if any route then sends an outsider something different.
test "only the chief can tell what someone's email address is" with scenarios {
  set_time_limit(5m)
  two_worlds.run(play, worlds => {
    (chief, (bo, _), (tom, _)) = (signed_in("chief"), invited("bo"), invited("tom", :technician))
    mix_id = chief.send(Server.mixes.add(deck_mix()))
    number = chief.send(Server.pours.register(new_pour(mix_id, "Pier 4", age: 8, cubes: 9)))
    site = Crew { chief, tom, ann: bo, mix_id }
    finished = cut_short(chief, mix_id, "Pier 5")
    _ = worlds.secretly_either(
      owner: chief,
      outsiders: [copy bo, copy tom, anonymous()],
      () => work_as_ann(site, "ann", number, finished),
      () => work_as_ann(site, "amy", number, finished),
    )

    // The test can't make up arguments for these.
    for outsider in [bo, tom, anonymous()] {
      _ = outsider.post_call(cancel_test(number, index: 2, to_crush: 1))
      _ = outsider.post_call(Server.mixes.update(mix_id, Edit.of(deck_mix(), deck_mix("B"))))
      _ = outsider.post_call(ask(number, cubes: 1))
      _ = outsider.post_call(crush(number, index: 0, cube: 1, load: 800))
      _ = outsider.post_call(Server.losses.write_off(number, [9], "Dropped"))
      _ = outsider.post_call(Server.losses.put_back(number, 9))
      _ = outsider.post_call(recounting(number, 10))
      _ = outsider.post_call(correction(number, cube: 1, from: 800, to: 810))
      _ = outsider.post_call(day_correction(number, cube: 1, from: 0, to: -1))
      _ = outsider.post_call(Server.certificates.sign(finished, Seen.of(5), "Cut short"))
      _ = outsider.post_call(reopening(finished, 1))
      _ = outsider.post_call(Server.certificates.one(1))
      _ = outsider.post_call(Server.calendar.set_time_zone("Europe/Paris"))
    }
  })
}

// Ann joins with an address that begins with `mailbox`. She asks for a test, moves to the lab and
// enters a result. Then as a chief she signs a pour and reopens it, so that she's named wherever a
// person can be.
fn work_as_ann(site: Crew, mailbox: Str, number: Int, finished: Int) -> Reply {
  chief = site.chief
  anonymous().send(accepting(invite(chief, "Ann", mailbox: mailbox)))
  (ann, id) = (signed_in(mailbox), id_of(chief, mailbox))
  ann.send(ask(number, cubes: 1))
  chief.send(Server.people.set_role(id, :technician))
  ann.send(crush(number, index: 0, cube: 1, load: 800))
  chief.send(Server.people.set_role(id, :chief))
  ann.send(reopening(finished, ann.send(site.signing(finished, remark: "Cut short"))))

  // The outsiders repeat this scene's sign-ins, and mustn't have her password.
  ann.post_call(Server.account.change_password("a-password", "known-only-to-ann"))
}

// Returns a pour that's ready to sign, since its tests were canceled after one result.
fn cut_short(chief: TestClient, mix_id: Str, element: Str) -> Int {
  number = chief.send(Server.pours.register(new_pour(mix_id, element, age: 8, cubes: 9)))
  chief.send(crush(number, index: 0, cube: 1, load: 800))
  for (index, to_crush) in [(0, 1), (1, 3)] { chief.send(cancel_test(number, index, to_crush)) }
  number
}

// What a role may use comes after `except`, so that a route that's added later is refused too.
const open_to_all = "/_calls/account/* /_calls/reset/* /_calls/session /_calls/sign_out"
const reads = """
  /_calls/calendar/current /_calls/calendar/time_zones /_calls/mixes/list /_calls/mixes/one
  /_calls/pours/one /_calls/pours/open /_calls/pours/history /_calls/agenda/* /_calls/register/*
  /_calls/certificates/one /_calls/certificates/of_pour
  """

const for_engineers = "/_calls/schedule/ask_early /_calls/schedule/cancel"

const for_technicians = """
  /_calls/pours/register /_calls/pours/describe /_calls/pours/recount /_calls/results/*
  /_calls/losses/*
  """

// This is called for each of two names, on one server.
fn set_up_users(name: Str) -> Customer {
  (chief, (engineer, _)) = (signed_in("chief"), invited(name))
  (technician, _) = invited("tech-{name}", :technician)
  (leaver, leaver_id) = invited("left-{name}", :chief)
  chief.send(Server.people.set_disabled(leaver_id, true))
  mix_id = chief.send(Server.mixes.add(deck_mix("Mix {name}")))
  site = Crew { chief, tom: technician, ann: engineer, mix_id }
  number = chief.send(Server.pours.register(new_pour(mix_id, "Pier {name}", age: 8, cubes: 9)))
  for _ in 0..2 { engineer.send(ask(number, cubes: 1)) }
  engineer.send(cancel_test(number, index: 2, to_crush: 1))
  technician.send(crush(number, index: 0, cube: 1, load: 800))
  technician.send(Server.losses.write_off(number, [8, 9], "Dropped"))
  technician.send(recounting(number, 10))

  // Each of these is done and then undone, so that it can succeed when the search sends it again.
  technician.send(Server.losses.put_back(number, 8))
  technician.send(Server.losses.write_off(number, [8], "Dropped again"))
  for (from, to) in [(Load(800), Load(810)), (Load(810), Load(800))] {
    technician.send(correction(number, cube: 1, from: from, to: to))
  }

  for (from, to) in [(0, -1), (-1, 0)] {
    technician.send(day_correction(number, cube: 1, from: from, to: to))
  }

  for (from, to) in [("Mix {name}", "Other {name}"), ("Other {name}", "Mix {name}")] {
    _ = chief.send(Server.mixes.update(mix_id, Edit.of(deck_mix(from), deck_mix(to))))
  }

  for (from, to) in [("left-{name}", "Gone"), ("Gone", "left-{name}")] {
    _ = chief.send(Server.people.rename(leaver_id, Edit.of(from, to)))
  }

  for zone in ["Europe/Paris", "Europe/London"] { chief.send(Server.calendar.set_time_zone(zone)) }
  duplicate = chief.send(Server.pours.register(new_pour(mix_id, "Pier {name}", age: 8, cubes: 9)))
  description = chief.send(Server.pours.one(duplicate)).description
  chief.send(Server.pours.void(duplicate, Seen.of(description), "Registered twice"))
  finished = cut_short(chief, mix_id, "Deck {name}")
  chief.send(reopening(finished, site.sign(finished, remark: "Cut short")))
  _ = site.sign(finished, remark: "Cut short")
  spare_mix = chief.send(Server.mixes.add(deck_mix("Spare {name}")))
  chief.send(Server.mixes.remove(Seen.of(chief.send(Server.mixes.one(spare_mix)))))
  for guest in ["wrong-{name}", "slow-{name}"] { chief.send(inviting(guest)) }
  chief.send(Server.people.withdraw(id_of(chief, "wrong-{name}")))

  Customer {
    people: [copy chief, copy technician, copy engineer],
    refused: [
      (leaver, "/_calls/* except {open_to_all}"),
      (engineer, "/_calls/* except {open_to_all} {reads} {for_engineers}"),
      (chief, "/_calls/schedule/ask_early"),
      (technician, "/_calls/* except {open_to_all} {reads} {for_technicians}"),
    ],
  }
}
