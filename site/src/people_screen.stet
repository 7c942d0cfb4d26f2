// The lab chief's list of accounts. For anyone else the query is refused, and they get the error
// page.
import avatar { Avatar }
import editing { Draft }
import icons { Icon }
import widgets/dialog
import widgets/menus
import ../../src/people { Person }
import ../../src/roles { Role }
import ./layout { DialogButtons, Field }
import ./shell { Shell }

view PeopleScreen() at "/people" in Shell {
  live everyone = await Server.people.list()

  // The dialog is drawn here, since a person leaves the list if their invitation is withdrawn.
  var renaming: Person? = none

  <title>"People"</title>
  <h1>"People"</h1>
  <div class="columns">
    <div class="wide">
      <ul class="list">
        for person in @everyone {
          <PersonRow person={person} on.rename={@renaming = person}/>
        }
      </ul>
    </div>
    <InviteForm/>
  </div>
  if @renaming is some(begun) {
    <dialog.Dialog aria-label="Rename" on.close={@renaming = none}>
      <RenameForm
        person={@everyone.first_where(it => it.id == begun.id) else begun}
        on.close={@renaming = none}
      />
    </dialog.Dialog>
  }
}

view InviteForm() {
  <form
    class="card"
    on.submit={
      await Server.people.invite(form)
      form.reset()
    }
  >
    <h2>"Invite someone"</h2>
    <Field label="Their name" name="name" required autocomplete="off"/>
    <Field label="Their email" name="email" type="email" required autocomplete="off"/>
    <label>
      "Their role"
      <select name="role">
        for role in Role.all { <option value={role}>{role.title}</option> }
      </select>
    </label>
    <p class="muted">
      "Engineers ask for early tests, and technicians enter results. A lab chief can demote or disable any other, including you."
    </p>
    <button class="primary">"Invite"</button>
  </form>
}

view PersonRow(person: Person, on.rename) {
  <li tabindex="-1">
    <Avatar name={person.name}/>
    <div>{person.name}<small>{person.email}</small></div>
    if person.is_invited { <span class="badge warning">"Invited"</span> }
    if person.is_disabled { <span class="badge danger">"Disabled"</span> }
    <span class="badge">{person.role.title}</span>
    <PersonMenu person={person} on.rename={on.rename()}/>
  </li>
}

view PersonMenu(person: Person, on.rename) {
  <menus.Menu class="ghost icon" aria-label="Change {person.email}">
    view label() { <Icon name={icons.ellipsis}/> }
    <menus.MenuItem on.click={on.rename()}>"Rename"</menus.MenuItem>
    if person.may_change { <AccountItems person={person}/> }
  </menus.Menu>
}

view AccountItems(person: Person) {
  for role in Role.all if role != person.role {
    <menus.MenuItem on.click={await Server.people.set_role(person.id, role)}>
      "Make {role.title.lower_ascii()}"
    </menus.MenuItem>
  }
  <menus.MenuItem on.click={await Server.people.set_disabled(person.id, not person.is_disabled)}>
    if person.is_disabled { "Enable" } else { "Disable" }
  </menus.MenuItem>
  if person.is_invited {
    <menus.MenuItem on.click={await Server.people.withdraw(person.id)}>
      "Withdraw the invitation"
    </menus.MenuItem>
  }
}

view RenameForm(person: Person, on.close) {
  var draft = Draft.of(person.name)

  <form
    edits={edit @draft}
    key={person.id}
    on.submit={
      await Server.people.rename(person.id, form)
      on.close()
    }
  >
    <Field label="Name for {person.email}" value={edit @draft} required/>
    <DialogButtons accept="Save" on.close={on.close()}/>
  </form>
}
