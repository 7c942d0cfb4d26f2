// Signing a pour off and reopening it, through the page.
import test_tabs { css }
import server/scenarios
import server/scenarios { becomes_true, wait }
import ./main { play }
import ./mix { Requirement }
import ./schedule
import ./helpers/accounts { invited }
import ./helpers/crew { crew_for_28_days }
import ./helpers/requests { cancel_test, correction, crush, reopening }
import ./helpers/screens { certificate_rows, signed_notice }

with scenarios

test "the chief sees a ready pour's certificate as it will be, and signs it" with test_tabs {
  play(() => {
    site = crew_for_28_days()
    tab = site.chief.open_tab("/pours/{site.tested([1130, 1150])}")
    expect not tab.is_visible("Ready to sign") and not tab.is_visible("Sign off")
    site.tom.send(crush(1, 0, 3, 1200))
    for other in [copy site.tom, copy site.ann] {
      theirs = other.open_tab("/pours/1")
      expect theirs.is_visible("Ready to sign") and not theirs.is_visible("Sign off")
      theirs.visit("/pours/1/sign")
      expect theirs.is_visible("Only the lab chief can sign a pour off, or reopen it.")
    }

    expect becomes_true(15s, () => tab.is_visible("Sign off"))
    tab.click("Sign off")
    expect tab.is_visible("Finding: Passed")
    expect tab.is_visible("Signing will discard 3 cubes, and lock the pour.")
    shown = tab.texts(css(".facts dd, td, .losses li"))
    tab.click("Sign the certificate")
    expect tab.address() == "/certificates/1"
      and tab.texts(css(".facts dd, td, .losses li")) == shown
    expect tab.count(css(".remark")) == 0 and site.standings() == ["Complete"]
    expect site.tom.open_tab("/tank").is_visible("The tank is empty")
  })
}

test "a chief who was about to sign a pass is stopped by a correction, and shown the failure"
    with test_tabs {
  play(() => {
    (site, has_arrived) = (crew_for_28_days(), each(false, true))
    tab = site.chief.open_tab("/pours/{site.tested()}/sign")
    expect tab.is_visible("Finding: Passed")
    if not has_arrived {
      tab.set_network(:late_request(5s))
      tab.click("Sign the certificate")
    }

    site.tom.send(correction(1, 1, from: 1130, to: 1000))
    wait(15s)
    if has_arrived { tab.click("Sign the certificate") }
    tab.set_network(:ok)
    expect tab.has_text(css("form [role=alert]"), "changed")
    expect tab.is_visible("Finding: Failed")
    expect certificate_rows(tab, "tests") == [
      "28-day test | 1, 2, 3 | 50.0 MPa | 49.6 MPa | Below target, scattered by more than 15% of the mean",
    ]

    // The chief has now been told, and may still go ahead with a remark.
    for (remark, refusal) in [
      (" ", "Add a remark, since the finding isn't “Passed”."),
      ("x".repeat(501), "Enter up to 500 characters."),
    ] {
      tab.type("Remark", remark)
      tab.click("Sign the certificate")
      expect tab.texts(css(".field-error")) == [refusal]
    }

    tab.type("Remark", "Cores will be taken.")
    tab.click("Sign the certificate")
    expect tab.address() == "/certificates/1" and tab.is_visible("Cores will be taken.")
  })
}

test "a chief is told when a pour stops being ready, and is still stopped once it is again"
    with test_tabs {
  play(() => {
    site = crew_for_28_days()
    tab = site.chief.open_tab("/pours/{site.tested()}/sign")
    tab.type("Remark", "All in order.")
    site.chief.send(Server.schedule.add_required(1, Requirement { age: 56, cubes: 1, target: 55 }))
    wait(15s)
    expect tab.is_visible("This pour isn't ready to sign, since a test is still waiting.")
    expect not tab.is_visible("Sign the certificate")

    site.chief.send(cancel_test(1, 1, to_crush: 1))
    wait(15s)
    tab.click("Sign the certificate")
    expect tab.has_text(css("form [role=alert]"), "changed")
      and tab.value("Remark") == "All in order."
    expect tab.is_visible("Finding: Inconclusive") and site.read().certificate is none
  })
}

test "a signing whose reply is lost issues one certificate, and ends on its page" with test_tabs {
  play(() => {
    site = crew_for_28_days()
    for _ in 0..3 { _ = site.sign(site.tested()) }
    tab = site.chief.open_tab("/pours/{site.tested()}/sign")
    tab.set_network(:lost_reply(1))
    tab.click("Sign the certificate")
    wait(30s)
    expect tab.address() == "/certificates/4"
      and site.certificate(5) fails e
      and e.kind is :not_found
  })
}

test "no screen offers a change to a signed pour, until it's reopened" with test_tabs {
  play(() => {
    (site, is_chief) = (crew_for_28_days(), each(false, true))
    _ = site.sign(site.tested())
    tab = (if is_chief { site.chief } else { site.tom }).open_tab("/today")
    expect tab.count(css(".results li")) == 4 and tab.count(css("main :is(button, input)")) == 0
    tab.visit("/pours/1")
    expect tab.texts(css("main :is(button, .button, input)"))
      == if is_chief { ["Reopen"] } else { [] }
    expect tab.is_visible(signed_notice) and not tab.is_visible("Ready to sign")
    expect site.ann.open_tab("/pours/1").count(css("main button")) == 0

    site.chief.send(reopening(1, 1))
    expect becomes_true(15s, () => tab.is_visible("Ready to sign"))
    for label in [
      "More",
      "Correct cube 1 of P-001",
      "Correct the day of cube 1 of P-001",
      "Put back cube 4",
    ] {
      expect tab.is_visible(label)
    }
  })
}

test "the chief reopens a pour, and one who had its old certificate open is stopped every time"
    with test_tabs {
  play(() => {
    site = crew_for_28_days()
    for _ in 0..2 { _ = site.sign(site.tested()) }
    (tab, unas) = (site.chief.open_tab("/pours/1"), invited("Una", :chief).0.open_tab("/pours/1"))
    for each_tab in [copy tab, copy unas] {
      each_tab.click("Reopen")
      each_tab.type("Reason", "Cube 3 misread")
    }

    tab.click("Withdraw it")
    expect tab.is_visible("Ready to sign") and tab.count(css("dialog")) == 0
    wait(15s)
    site.tom.send(correction(1, 3, from: 1200, to: 1175))
    expect site.sign(1) == 3
    wait(15s)
    for _ in 0..2 {
      unas.click("Withdraw it")
      expect unas.has_text(
        css("dialog [role=alert]"),
        "Someone has signed this pour again, as C-003.",
      )
    }

    expect unas.texts(css(".certificates li")) == ["C-003 Passed", "C-001 Withdrawn"]
    expect site.certificate(1).withdrawal?.reason == "Cube 3 misread"
  })
}
