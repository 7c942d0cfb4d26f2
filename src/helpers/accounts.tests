// Getting people into a scene. Ann's address is ann@example.com, and everyone has one password.
import calls { ExportCall }
import test_tabs { BrowserTab }
import server/scenarios { Checkpoint, TestClient, anonymous, as_user, becomes_true }
import server/scenarios { checkpoint, last_as_reply }
import ../account
import ../people
import ../reset
import ../roles { Role }

// The settings in `play` add a lab chief, who is `signed_in("chief")`.
pub fn signed_in(name: Str) -> TestClient {
  signing_in = Server.account.sign_in("{name}@example.com", "a-password")
  as_user(name).with_login(anonymous().post_call(signing_in))
}

pub fn sign_in_by_form(tab: BrowserTab, name: Str, password: Str) {
  tab.type("Email", "{name}@example.com")
  tab.type("Password", password)
  tab.click("Sign in")
}

// Returns the code in the newest mail to them, which starts with a link that ends in it.
pub fn mailed_code(name: Str, since: Checkpoint) -> Text {
  to_them: Text = "MAIL {name.lower_ascii()}@example.com"
  expect becomes_true(20s, () => not since.outgoing_calls(to_them).is_empty())
  line = copy last_as_reply(since.outgoing_calls(to_them)).body.lines()[0]
  Text(line.cut('#').1 else panic("that's a link"))
}

// `mailbox` is for an address that doesn't begin with their name.
pub fn inviting(name: Str, role: Role = :engineer, mailbox: Str? = none) -> ExportCall<()> {
  Server.people.invite(name, "{(mailbox else name).lower_ascii()}@example.com", role)
}

// Sends an invitation, and returns the code in its link.
pub fn invite(sender: TestClient, name: Str, role: Role = :engineer, mailbox: Str? = none) -> Text {
  since = checkpoint()
  sender.send(inviting(name, role: role, mailbox: mailbox))
  mailed_code(mailbox else name, since)
}

pub fn accepting(code: Str) -> ExportCall<()> { Server.reset.set_password(code, "a-password") }

// Returns someone who has accepted the chief's invitation, and their account's id.
pub fn invited(name: Str, role: Role = :engineer) -> (TestClient, Text) {
  chief = signed_in("chief")
  anonymous().send(accepting(invite(chief, name, role: role)))
  (signed_in(name), id_of(chief, name))
}

pub fn id_of(chief: TestClient, name: Str) -> Text {
  everyone = chief.send(Server.people.list())
  copy (everyone.first_where(it => it.email == "{name.lower_ascii()}@example.com")
    else panic("not listed")).id
}
