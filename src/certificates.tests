import server/scenarios
import server/scenarios { TestClient, anonymous }
import ../share/units { Strength }
import ./calendar { day }
import ./certificate { CertifiedCube }
import ./losses
import ./main { play }
import ./mix { Requirement }
import ./mixes { MixForm }
import ./pours { Crew, crew_for_28_days, crew_requiring, new_pour, redescribe }
import ./results { correction, crush, day_correction }
import ./schedule { ask, cancel_test }

with scenarios

fn strengths(contents: Contents) -> List<Strength> {
  contents.cubes.filter_map(cube => if cube is :crushed(it) { some(it.strength) } else { none })
}

const not_ready = "This pour isn't ready to sign, since a test is still waiting."

const is_signed =
  "This pour is signed, as C-001, so it can't change unless the lab chief reopens it."

test "the chief signs a pour once its tests are done, which discards its spares" {
  play(() => {
    site = crew_for_28_days()
    number = site.tested([1130, 1150])
    expect site.preview(number).prospect == :not_ready(not_ready)
    expect site.sign(number) fails e and e.message == not_ready

    site.tom.send(crush(number, 0, 3, 1200))
    for other in [copy site.tom, copy site.ann] {
      expect other.send(site.signing(number)) fails e and e.kind is :forbidden
    }

    :ready(shown, discards) = site.preview(number).prospect else panic("it's ready")
    expect shown.finding is :passed and discards == 3 and site.read().counts.in_tank == 3
    expect site.sign(number) == 1
    expect site.certificate(1) == ShownCertificate { contents: shown, remark: none }
    expect strengths(shown) == [50.2, 51.1, 53.3] and shown.tests[0].outcome?.mean == 51.5
    expect shown.cubes[3..] == [CertifiedCube.written_off("Discarded at sign-off"); 3]
    expect shown.signed == Signature { name: "Lab chief", day: day(0) }

    expect site.read().cubes[3..].all(it => it.state == :written_off("Discarded at sign-off"))
    expect site.tom.send(Server.pours.open()).is_empty()
    expect site.history()[0] == "Signed C-001: Passed. Discarded 3 cubes."
    expect anonymous().send(Server.certificates.one(1)) fails e and e.kind is :signed_out
    expect site.certificate(2) fails e and e.kind is :not_found
  })
}

// Returns a pour that has failed, and then five that are inconclusive.
fn Crew.six_without_a_pass(self) -> List<Int> {
  (weak, late, scattered) =
    (@tested([1100; 3]), @cast(age: 31, cubes: 6), @tested([1600, 1600, 400]))
  @crush_at(late, 0, 1130, [28, 28, 31])
  plain = MixForm { name: "Blinding", tests: [Requirement { age: 28, cubes: 3 }] }
  mix_id = @chief.send(Server.mixes.add(plain))
  untargeted = @tom.send(Server.pours.register(new_pour(mix_id, "Pier 4", age: 28, cubes: 6)))
  @crush_at(untargeted, 0, 1130, [28, 28, 28])
  (cut_short, untested) = (@tested([600]), @tested([]))
  @chief.send(cancel_test(cut_short, 0, to_crush: 2))
  @chief.send(cancel_test(untested, 0, to_crush: 3))
  [weak, late, scattered, untargeted, cut_short, untested]
}

test "a pour that hasn't passed takes a remark, and a refusal uses up no number" {
  play(() => {
    site = crew_for_28_days()
    for at, number in site.six_without_a_pass() {
      for remark in [none, some(""), some(" \n\u{a0}")] {
        expect site.sign(number, remark: remark) fails e
          and e.message == "Add a remark, since the finding isn't “Passed”."
      }

      revision = site.preview(number).revision
      too_long = `{"number": NUMBER, "seen": SEEN, "remark": "REMARK"}`
        .replace("NUMBER", "{number}")
        .replace("SEEN", "{revision}")
        .replace("REMARK", "é".repeat(501))
      reply = site.chief.post("/_calls/certificates/sign", too_long)
      expect reply.status() == 400 and reply.contains("Enter up to 500 characters.")

      expect site.sign(number, remark: "é".repeat(500)) == at + 1
      issued = site.certificate(at + 1)
      expect issued.contents.finding == if at == 0 { :failed } else { :inconclusive }
      expect issued.remark == "é".repeat(500)
    }

    scattered = site.certificate(3).contents.tests[0].outcome
    expect scattered?.mean == 53.3 and scattered?.is_scattered == true
    cut_short = site.certificate(5).contents
    expect strengths(cut_short) == [26.7] and cut_short.tests[0].cancel_reason == "Not needed"
  })
}

test "a void pour isn't signed, and a blank remark on a pass is none" {
  play(() => {
    site = crew_for_28_days()
    site.chief.send(site.voiding(site.tested([]), "Registered twice"))
    expect site.sign(1, remark: "Void") fails e and e.message == "This pour has been voided."
    expect site.certificate(site.sign(site.tested(), remark: " ")).remark is none
  })
}

test "a signed pour refuses every change, even the chief's, and says why" {
  play(() => {
    site = crew_for_28_days()
    _ = site.sign(site.tested())
    (history, before) = (site.history(), site.read())
    for lab in [copy site.tom, copy site.chief] {
      for change in [
        correction(1, 1, from: 1130, to: 1000),
        day_correction(1, 1, from: 0, to: -1),
        Server.results.correct_size(1, :small, "Measured"),
        Server.losses.put_back(1, 4),
        Server.losses.write_off(1, [4], "Dropped"),
        crush(1, 0, 4, 1130),
      ] {
        expect lab.send(change) fails e and e.message == is_signed
      }

      expect lab.send(redescribe(1, from: "Pier 4", to: "Pier 5")) fails e
        and e.message == is_signed
    }

    requiring = Server.schedule.add_required(1, Requirement { age: 56, cubes: 1 })
    for change in [requiring, cancel_test(1, 0, to_crush: 0)] {
      expect site.chief.send(change) fails e and e.message == is_signed
    }

    expect site.ann.send(ask(1, 1)) fails e and e.message == is_signed
    expect site.sign(1) fails e and e.message == is_signed
    expect site.history() == history and site.read() == before

    site.chief.send(cancel_test(site.tested([]), 0, to_crush: 3))
    _ = site.sign(2, remark: "Never tested")
    expect site.chief.send(site.voiding(2, "Never cast")) fails e
      and e.message == is_signed.replace("C-001", "C-002")
  })
}

test "a signing is stopped by a change to the pour since its preview, even one that was undone" {
  play(() => {
    site = crew_for_28_days()
    signing = site.signing(site.tested())
    site.tom.send(Server.losses.write_off(1, [6], "Lost"))
    site.tom.send(Server.losses.put_back(1, 6))
    expect site.chief.send(signing) fails e
      and e.message.starts_with("Someone has just changed this pour.")
    expect site.sign(1) == 1
  })
}
