import tasks
import server/scenarios
import server/scenarios { anonymous, kill, start }
import ../share/units { Strength }
import ./certificate { CertifiedCube }
import ./losses
import ./main { play }
import ./mix { Requirement }
import ./mixes { MixForm }
import ./pours
import ./results
import ./schedule
import ./helpers/accounts { invited }
import ./helpers/crew { Crew, crew_for_28_days }
import ./helpers/requests {
  ask, cancel_test, correction, crush, day_correction, recounting, redescribe, reopening,
}
import ./helpers/samples { day, new_pour }
import ./helpers/screens { signed_notice }

with scenarios

fn strengths(contents: Contents) -> List<Strength> {
  contents.cubes.filter_map(cube => if cube is :crushed(it) { some(it.strength) } else { none })
}

const not_ready = "This pour isn't ready to sign, since a test is still waiting."

test "the chief signs a pour once its tests are done, which discards its spares" {
  play(() => {
    site = crew_for_28_days()
    number = site.tested([1130, 1150])
    expect site.preview(number).prospect == :not_ready(not_ready)
    expect site.sign(number) fails e and e.message == not_ready

    site.tom.send(crush(number, 0, 3, 1200))
    for other in [copy site.tom, copy site.ann] {
      expect other.send(site.signing(number)) fails e and e.kind is :forbidden
    }

    :ready(shown, discards) = site.preview(number).prospect else panic("it's ready")
    expect shown.finding is :passed and discards == 3 and site.read().counts.in_tank == 3
    expect site.sign(number) == 1
    expect site.certificate(1)
      == ShownCertificate { contents: shown, remark: none, withdrawal: none }
    expect strengths(shown) == [50.2, 51.1, 53.3] and shown.tests[0].outcome?.mean == 51.5
    expect shown.cubes[3..] == [CertifiedCube.written_off("Discarded at sign-off"); 3]
    expect shown.signed == Signature { name: "Lab chief", day: day(0) }

    expect site.read().cubes[3..].all(it => it.state == :written_off("Discarded at sign-off"))
    expect site.tom.send(Server.pours.open()).is_empty()
    expect site.history()[0] == "Signed C-001: Passed. Discarded 3 cubes."
    expect anonymous().send(Server.certificates.one(1)) fails e and e.kind is :signed_out
    expect site.certificate(2) fails e and e.kind is :not_found
  })
}

// Returns a pour that has failed, and then five that are inconclusive.
fn Crew.six_without_a_pass(self) -> List<Int> {
  (weak, late, scattered) =
    (@tested([1100; 3]), @cast(age: 31, cubes: 6), @tested([1600, 1600, 400]))
  @crush_at(late, 0, 1130, [28, 28, 31])
  plain = MixForm { name: "Blinding", tests: [Requirement { age: 28, cubes: 3 }] }
  mix_id = @chief.send(Server.mixes.add(plain))
  untargeted = @tom.send(Server.pours.register(new_pour(mix_id, "Pier 4", age: 28, cubes: 6)))
  @crush_at(untargeted, 0, 1130, [28, 28, 28])
  (cut_short, untested) = (@tested([600]), @tested([]))
  @chief.send(cancel_test(cut_short, 0, to_crush: 2))
  @chief.send(cancel_test(untested, 0, to_crush: 3))
  [weak, late, scattered, untargeted, cut_short, untested]
}

test "a pour that hasn't passed takes a remark, and a refusal uses up no number" {
  play(() => {
    site = crew_for_28_days()
    for at, number in site.six_without_a_pass() {
      for remark in [none, some(""), some(" \n\u{a0}")] {
        expect site.sign(number, remark: remark) fails e
          and e.message == "Add a remark, since the finding isn't “Passed”."
      }

      revision = site.preview(number).revision
      too_long = `{"number": NUMBER, "seen": SEEN, "remark": "REMARK"}`
        .replace("NUMBER", "{number}")
        .replace("SEEN", "{revision}")
        .replace("REMARK", "é".repeat(501))
      reply = site.chief.post("/_calls/certificates/sign", too_long)
      expect reply.status() == 400 and reply.contains("Enter up to 500 characters.")

      expect site.sign(number, remark: "é".repeat(500)) == at + 1
      issued = site.certificate(at + 1)
      expect issued.contents.finding == if at == 0 { :failed } else { :inconclusive }
      expect issued.remark == "é".repeat(500)
    }

    scattered = site.certificate(3).contents.tests[0].outcome
    expect scattered?.mean == 53.3 and scattered?.is_scattered == true
    cut_short = site.certificate(5).contents
    expect strengths(cut_short) == [26.7] and cut_short.tests[0].cancel_reason == "Not needed"
  })
}

test "a void pour isn't signed, and a blank remark on a pass is none" {
  play(() => {
    site = crew_for_28_days()
    site.chief.send(site.voiding(site.tested([]), "Registered twice"))
    expect site.sign(1, remark: "Void") fails e and e.message == "This pour has been voided."
    expect site.certificate(site.sign(site.tested(), remark: " ")).remark is none
  })
}

test "a signed pour refuses every change, even the chief's, and says why" {
  play(() => {
    site = crew_for_28_days()
    _ = site.sign(site.tested())
    (history, before) = (site.history(), site.read())
    for lab in [copy site.tom, copy site.chief] {
      for change in [
        correction(1, 1, from: 1130, to: 1000),
        day_correction(1, 1, from: 0, to: -1),
        Server.results.correct_size(1, :small, "Measured"),
        Server.losses.put_back(1, 4),
        Server.losses.write_off(1, [4], "Dropped"),
        crush(1, 0, 4, 1130),
        recounting(1, 5),
        recounting(1, 7),
      ] {
        expect lab.send(change) fails e and e.message == signed_notice
      }

      expect lab.send(redescribe(1, from: "Pier 4", to: "Pier 5")) fails e
        and e.message == signed_notice
    }

    requiring = Server.schedule.add_required(1, Requirement { age: 56, cubes: 1 })
    for change in [requiring, cancel_test(1, 0, to_crush: 0)] {
      expect site.chief.send(change) fails e and e.message == signed_notice
    }

    expect site.ann.send(ask(1, 1)) fails e and e.message == signed_notice
    expect site.sign(1) fails e and e.message == signed_notice
    expect site.history() == history and site.read() == before

    site.chief.send(cancel_test(site.tested([]), 0, to_crush: 3))
    _ = site.sign(2, remark: "Never tested")
    expect site.chief.send(site.voiding(2, "Never cast")) fails e
      and e.message == signed_notice.replace("C-001", "C-002")
  })
}

test "a signing is stopped by a change to the pour since its preview, even one that was undone" {
  play(() => {
    site = crew_for_28_days()
    signing = site.signing(site.tested())
    site.tom.send(Server.losses.write_off(1, [6], "Lost"))
    site.tom.send(Server.losses.put_back(1, 6))
    expect site.chief.send(signing) fails e
      and e.message.starts_with("Someone has just changed this pour.")
    expect site.sign(1) == 1
  })
}

test "reopening withdraws a certificate for good, and signing again issues a new one" {
  play(() => {
    site = crew_for_28_days()
    expect site.sign(site.tested()) == 1 and site.sign(site.tested()) == 2
    (first, second) = (site.certificate(1), site.certificate(2))
    for other in [copy site.tom, copy site.ann] {
      expect other.send(reopening(1, 1)) fails e and e.kind is :forbidden
    }

    expect site.chief.send(reopening(1, 2)) fails e and e.message.ends_with("as C-001.")
    site.chief.send(reopening(1, 1))
    expect site.chief.send(reopening(1, 1)) fails e
      and e.message == "This pour has no certificate in force."
    expect site.read().cubes[3..].all(it => it.state == :written_off("Discarded at sign-off"))

    site.tom.send(correction(1, 3, from: 1200, to: 1175))
    expect site.sign(1) == 3
    third = site.certificate(3).contents
    expect strengths(third) == [50.2, 51.1, 52.2] and third.tests[0].outcome?.mean == 51.1
    expect third.cubes.map(cube => cube is :crushed(it) and it.is_corrected)
      == [false, false, true, false, false, false]

    expect site.chief.send(reopening(1, 1)) fails e
      and e.message == "Someone has signed this pour again, as C-003."
    by = Signature { name: "Lab chief", day: day(0) }
    expect site.certificate(1)
      == ShownCertificate { ..first, withdrawal: Withdrawal { by, reason: "Cube 3 misread" } }
    expect site.certificate(2) == second
    expect site.ann.send(Server.certificates.of_pour(1)).map(it => (it.number, it.is_withdrawn))
      == [(3, false), (1, true)]
    expect site.history()[..3] == [
      "Signed C-003: Passed.",
      "Corrected cube 3 from 1200.0 to 1175.0 kN: Mistyped",
      "Reopened the pour, which withdrew C-001: Cube 3 misread",
    ]
  })
}

test "a reopened pour can have a cube put back and tested, or be voided" {
  play(() => {
    site = crew_for_28_days()
    site.chief.send(reopening(1, site.sign(site.tested())))
    site.tom.send(Server.losses.put_back(1, 4))
    site.chief.send(Server.schedule.add_required(1, Requirement { age: 28, cubes: 1, target: 50 }))
    expect site.sign(1) fails e and e.message == not_ready
    site.tom.send(crush(1, 1, 4, 1100))
    expect site.certificate(site.sign(1, remark: "Retested")).contents.finding is :failed

    site.chief.send(cancel_test(site.tested([]), 0, to_crush: 3))
    site.chief.send(reopening(2, site.sign(2, remark: "Never tested")))
    site.chief.send(site.voiding(2, "Never cast"))
    expect site.certificate(3).contents.tests[0].cancel_reason == "Not needed"
  })
}

// ## At the same moment

test "of a correction and a signing that are sent at once, exactly one is accepted" {
  play(() => {
    simulate(only: [], () => {
      site = crew_for_28_days()
      signing = site.signing(site.tested(), remark: "So that a failure could be signed too")
      replies = tasks.map_index(2, i => if i == 0 {
        site.chief.post_call(signing)
      } else {
        site.tom.post_call(correction(1, 1, from: 1130, to: 1000))
      })

      load = site.read().tests[0].results[0].load
      if replies[0].status() == 200 {
        expect replies[1].contains(signed_notice) and load == 1130
        expect strengths(site.certificate(1).contents) == [50.2, 51.1, 53.3]
      } else {
        expect replies[0].contains("Someone has just changed this pour.")
        expect replies[1].status() == 200 and load == 1000
        expect site.certificate(1) fails e and e.kind is :not_found
      }
    })
  })
}

test "two chiefs who act at once get a number for each pour, and withdraw a certificate once" {
  play(() => {
    simulate(only: [], () => {
      site = crew_for_28_days()
      chiefs = [copy site.chief, invited("Una", :chief).0]
      signings = [1, 2, 3].map(_ => site.signing(site.tested()))
      expect tasks.map_index(2, i => chiefs[i].send(signings[i])).sorted() == [1, 2]

      replies = tasks.map_index(2, i => chiefs[i].post_call(signings[2]))
      expect replies.count(it => it.status() == 200) == 1
      expect replies.count(it => it.contains("This pour is signed, as C-003")) == 1
      expect site.certificate(4) fails e and e.kind is :not_found

      answers = tasks.map_index(2, i => chiefs[i].post_call(reopening(3, 3)))
      expect answers.count(it => it.contains("This pour has no certificate in force.")) == 1
      winner = if answers[0].status() == 200 { "Lab chief" } else { "Una" }
      expect site.certificate(3).withdrawal?.by.name == winner
    })
  })
}

test "a signing that's sent again issues one certificate, even after a crash or a disk's failure" {
  play(() => {
    site = crew_for_28_days()
    signing = site.signing(site.tested())
    same_call = site.chief.with_header("idempotency-key", "first-signing")
    _ = simulate(() => same_call.post_call(signing))
    expect same_call.send(signing) == 1
    kill()
    start([])
    expect site.sign(site.tested()) == 2
    expect site.history().count(line => line.starts_with("Signed")) == 1
  })
}
