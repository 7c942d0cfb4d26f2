// What becomes of a chief's invitations when that chief goes.
import calls { ExportCall }
import test_tabs { css }
import server/scenarios
import server/scenarios { TestClient, anonymous, checkpoint, kill, start, wait }
import ./account { mailed_code, signed_in }
import ./main { play }
import ./people { invited }
import ./reset
import ./roles { Role }

with scenarios

fn inviting(name: Str, role: Role) -> ExportCall<()> {
  Server.people.invite(name, "{name}@example.com", role)
}

// Returns the code in their link.
fn invite(sender: TestClient, name: Str, role: Role = :engineer) -> Text {
  since = checkpoint()
  sender.send(inviting(name, role))
  mailed_code(name, since)
}

fn joins_by(code: Str) -> Bool {
  anonymous().send(Server.reset.set_password(code, "a-password")) catch error {
    expect error.code == "bad-link"
    return false
  }

  true
}

fn listed(chief: TestClient) -> List<Text> {
  chief.send(Server.people.list()).map(it => Text(it.email.cut('@').0))
}

test "a chief who is disabled or demoted loses the invitations that they sent last" with test_tabs {
  play(() => {
    (first, (cy, cy_id)) = (signed_in("chief"), invited("cy", :chief))
    (di, ed) = (invite(cy, "di", role: :chief), invite(cy, "ed"))
    expect joins_by(invite(cy, "flo"))
    _ = invite(cy, "gus")
    gus = invite(first, "gus")
    kill()
    start([])

    tab = first.open_tab("/people")
    (removal, return_to_work) =
      each(("Disable", "Enable"), ("Make site engineer", "Make lab chief"))
    for action in [removal, return_to_work] {
      tab.click("Change cy@example.com")
      tab.click(action)
      expect tab.texts(css(".list small"))
        == ["chief", "cy", "flo", "gus"].map(it => "{it}@example.com")
      expect not joins_by(di) and not joins_by(ed)

      wait(11m)  // No second link is sent within ten minutes of the first.
      since = checkpoint()
      for name in ["di", "ed"] {
        anonymous().send(Server.reset.send_link("{name}@example.com"))
      }

      wait(1m)
      expect since.outgoing_calls("MAIL di@example.com").is_empty()
      expect since.outgoing_calls("MAIL ed@example.com").is_empty()
    }

    expect signed_in("flo").send(Server.account.me()).name == "flo" and joins_by(gus)
    expect joins_by(invite(first, "di")) and not joins_by(di)
    expect signed_in("di").send(Server.account.me()).role is :engineer
    expect first.send(Server.people.list()).any(it => it.id == cy_id and it.role is :chief)
  })
}
