import test_tabs { css, open_tab }
import server/scenarios { anonymous }
import ./main { play }
import ./helpers/accounts { invited, sign_in_by_form }

test "signing in takes the right password, which its owner can change" with scenarios, test_tabs {
  play(() => {
    (_, tab) = (invited("ann"), open_tab("/"))
    sign_in_by_form(tab, "ann", "a-wrong-one")
    expect tab.is_visible("Those details don't match an account.")
    sign_in_by_form(tab, "ann", "a-password")
    tab.visit("/account")
    tab.type("Current password", "a-password")
    tab.type("New password", "another-password")
    tab.click("Change password")
    expect tab.is_visible("Your password has been changed.")
  })
}

test "nobody joins without an invitation" with scenarios {
  play(() => {
    joining = Server.account.join("Mal", "mal@example.com", "a-password", each(none, "123456"))
    expect anonymous().send(joining) fails e and e.message == "You need an invitation to join."
    expect anonymous().send(Server.account.sign_in("mal@example.com", "a-password")) fails _
  })
}

test "a visitor is offered a sign-in, and no way to create an account" with scenarios, test_tabs {
  play(() => {
    tab = open_tab("/")
    expect tab.texts(css("label")) == ["Email", "Password"]
    expect tab.texts(css("button, a")) == ["Sign in", "Forgot your password?"]
  })
}

test "a sign-out clears every tab" with scenarios, test_tabs {
  play(() => {
    tab = open_tab("/mixes")
    sign_in_by_form(tab, "chief", "a-password")
    expect tab.is_visible("Add a mix")
    open_tab("/account").click("Sign out")
    expect tab.is_visible("Sign in") and not tab.is_visible("Add a mix")
  })
}
