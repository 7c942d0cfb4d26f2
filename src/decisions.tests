// Each decision that can't be taken back has to be stopped if what it rests on has changed since
// the person began. Add any new one here. A write-off isn't one, since the cube has gone whatever
// the page showed.
import calls { Edit }
import test_tabs { BrowserTab }
import server/scenarios
import server/scenarios { wait }
import ./main { play }
import ./mixes
import ./helpers/accounts { invited }
import ./helpers/crew { Crew, crew }
import ./helpers/requests { cancel_test, crush, redescribe, reopening }
import ./helpers/samples { deck_mix }

with scenarios

table Decision | last_button: Str {
  void_pour    | "Void it"
  cancel_test  | "Cancel the test"
  remove_mix   | "Remove"
  sign_pour    | "Sign the certificate"
  reopen_pour  | "Withdraw it"
}

// Takes the chief as far as the last button.
fn Crew.begin(self, decision: Decision) -> BrowserTab {
  if decision is :sign_pour | :reopen_pour {
    for (index, to_crush) in [(0, 2), (1, 3)] { @chief.send(cancel_test(1, index, to_crush)) }
  }

  if decision is :reopen_pour { _ = @sign(1, remark: "Never tested") }
  tab = @chief.open_tab(if decision is :remove_mix { "/mixes/{@mix_id}" } else { "/pours/1" })
  match decision {
    :void_pour => for label in ["More", "Void this pour"] { tab.click(label) }
    :cancel_test => tab.click("Cancel the 7-day test of P-001")
    :remove_mix => tab.click("Remove this mix")
    :sign_pour => tab.click("Sign off")
    :reopen_pour => tab.click("Reopen")
  }

  field = if decision is :sign_pour { "Remark" } else { "Reason" }
  if decision != :remove_mix { tab.type(field, "A mistake") }
  tab
}

fn Crew.change_grounds(self, decision: Decision) {
  match decision {
    :void_pour | :sign_pour => { _ = @tom.send(redescribe(1, from: "Pier 4", to: "Pier 5")) }
    :cancel_test => @tom.send(crush(1, 0, 1, 900))
    :remove_mix => {
      renaming = Server.mixes.update(@mix_id, Edit.of(deck_mix(), deck_mix("Piles")))
      _ = invited("una", :chief).0.send(renaming)
    }
    :reopen_pour => {
      @chief.send(reopening(1, 1))
      _ = @sign(1, remark: "Signed again")
    }
  }
}

fn Crew.is_decided(self, decision: Decision) -> Bool {
  match decision {
    :void_pour => @read().void_reason is not none
    :cancel_test => @read().tests[0].status is :canceled
    :remove_mix => @ann.send(Server.mixes.list()).is_empty()
    :sign_pour => @read().certificate is not none
    :reopen_pour => @read().certificate is none
  }
}

type Change = never_comes | before_the_press | after_the_press

test "a decision is saved just if what it rests on hasn't changed" with test_tabs {
  play(() => {
    (site, decision, change) = (crew(), each(Decision.all), each(Change.all))
    _ = site.cast("Pier 4", age: 7)
    tab = site.begin(decision)
    if change is :before_the_press {
      site.change_grounds(decision)
      wait(15s)
    }

    if change is :after_the_press { tab.set_network(:late_request(5s)) }
    tab.click(decision.last_button)
    if change is :after_the_press { site.change_grounds(decision) }
    wait(15s)
    expect site.is_decided(decision) == (change is :never_comes)
  })
}
