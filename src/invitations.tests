// What becomes of a chief's invitations when that chief goes.
import tasks
import test_tabs { css }
import server/scenarios
import server/scenarios { TestClient, anonymous, checkpoint, kill, start, wait }
import ./account
import ./main { play }
import ./people
import ./reset
import ./roles { Role }
import ./helpers/accounts { accepting, id_of, invite, invited, inviting, signed_in }

with scenarios

fn joins_by(code: Str) -> Bool {
  anonymous().send(accepting(code)) catch error {
    expect error.code == "bad-link"
    return false
  }

  true
}

fn listed(chief: TestClient) -> List<Text> {
  chief.send(Server.people.list()).map(it => Text(it.email.cut('@').0))
}

test "a chief who is disabled or demoted loses the invitations that they sent last" with test_tabs {
  set_time_limit(2m)
  play(() => {
    (first, (cy, cy_id)) = (signed_in("chief"), invited("cy", :chief))
    (di, ed) = (invite(cy, "di", role: :chief), invite(cy, "ed"))
    expect joins_by(invite(cy, "flo"))
    _ = invite(cy, "gus")
    gus = invite(first, "gus")
    kill()
    start([])

    tab = first.open_tab("/people")
    (removal, return_to_work) =
      each(("Disable", "Enable"), ("Make site engineer", "Make lab chief"))
    for action in [removal, return_to_work] {
      tab.click("Change cy@example.com")
      tab.click(action)
      expect tab.texts(css(".list small"))
        == ["chief", "cy", "flo", "gus"].map(it => "{it}@example.com")
      expect not joins_by(di) and not joins_by(ed)

      wait(11m)  // No second link is sent within ten minutes of the first.
      since = checkpoint()
      for name in ["di", "ed"] {
        anonymous().send(Server.reset.send_link("{name}@example.com"))
      }

      wait(1m)
      expect since.outgoing_calls("MAIL di@example.com").is_empty()
      expect since.outgoing_calls("MAIL ed@example.com").is_empty()
    }

    expect signed_in("flo").send(Server.account.me()).name == "flo" and joins_by(gus)
    expect joins_by(invite(first, "di")) and not joins_by(di)
    expect signed_in("di").send(Server.account.me()).role is :engineer
    expect first.send(Server.people.list()).any(it => it.id == cy_id and it.role is :chief)
  })
}

test "an invitation that's sent or accepted just as its chief is removed leaves no way in" {
  play(() => {
    simulate(only: [], () => {
      (first, (cy, cy_id)) = (signed_in("chief"), invited("cy", :chief))
      code = invite(cy, "di", role: :chief)
      removal =
        each(Server.people.set_disabled(cy_id, true), Server.people.set_role(cy_id, :technician))
      replies = tasks.map_index(3, i => match i {
        0 => cy.post_call(inviting("ed", role: :chief))
        1 => anonymous().post_call(accepting(code))
        else => first.post_call(removal)
      })

      expect replies.all(it => it.status() < 500) and replies[2].status() == 200
      expect not first.send(Server.people.list()).any(it => it.is_invited)
      expect listed(first).has("di") == (replies[1].status() == 200)
    })
  })
}

// ## Any run of changes to the accounts

// Cy and Di start as chiefs. The first chief, who stays one, makes the changes but for inviting.
type Name = cy | di | ed | flo

type Step =
  | invite(by: Name, Name, Role)
  | accept(Name)
  | set_role(Name, Role)
  | disable(Name)
  | enable(Name)
  | withdraw(Name)
  | restart

type Steps = List<Step> where it.size <= 16

// `sender` is none once they've accepted, and `code` is none if their link has been ended.
data Account { role: Role, is_disabled: Bool = false, sender: Text? = none, code: Text? = none }

fn is_working_chief(accounts: Map<Text, Account>, name: Str) -> Bool {
  accounts.get(name) is some(it) and it.role is :chief and not it.is_disabled and it.sender is none
}

// Takes the step on the server and in `accounts`, unless it can't be taken. If whoever is to send
// an invitation isn't a chief, the first one sends it.
fn take_step(first: TestClient, edit accounts: Map<Text, Account>, step: Step) {
  match step {
    :invite(by, whom, role) => {
      if accounts.get(whom.name) is some(it) and (it.sender is none or it.is_disabled) { return }
      sender = if is_working_chief(accounts, by.name) { by.name } else { "chief" }
      code = invite(signed_in(sender), whom.name, role: role)
      accounts[whom.name] = Account { role, sender: Text(sender), code }
    }
    :accept(whom) => if edit accounts.get(whom.name) is some(it) and it.code is some(code) {
      expect joins_by(code)
      it = Account { role: it.role }
    }
    :set_role(whom, role) => if edit accounts.get(whom.name) is some(it) {
      first.send(Server.people.set_role(id_of(first, whom.name), role))
      it.role = role
    }
    :disable(whom) => if edit accounts.get(whom.name) is some(it) {
      first.send(Server.people.set_disabled(id_of(first, whom.name), true))
      it = Account { ..it, is_disabled: true, code: none }
    }
    :enable(whom) => if edit accounts.get(whom.name) is some(it) {
      first.send(Server.people.set_disabled(id_of(first, whom.name), false))
      it.is_disabled = false
    }
    :withdraw(whom) => if accounts.get(whom.name)?.sender is not none {
      first.send(Server.people.withdraw(id_of(first, whom.name)))
      _ = accounts.swap_remove(whom.name)
    }
    :restart => {
      kill()
      start([])
    }
  }
}

const opening: List<Step> = [
  :invite(:cy, :cy, :chief), :accept(:cy), :invite(:cy, :di, :chief), :accept(:di),
  :invite(:cy, :ed, :chief), :invite(:di, :flo, :engineer),
]

test "an invitation lasts just while whoever last sent it stays a chief who can sign in" (
  steps: Steps,
) {
  set_time_limit(5m)
  play(() => {
    first = signed_in("chief")
    var accounts = Map<Text, Account>(), mailed = Set<Text>()
    accounts["chief"] = Account { role: :chief }
    for step in opening + steps {
      take_step(first, edit accounts, step)
      for _, it in accounts {
        if it.code is some(code) { _ = mailed.add(code) }
      }

      before = copy accounts
      accounts.retain((_, it) => is_working_chief(before, it.sender else return true))
      expect listed(first).sorted() == accounts.keys().sorted()
    }

    for code in mailed {
      expect joins_by(code) == accounts.any((_, it) => it.code == code)
    }
  })
}
