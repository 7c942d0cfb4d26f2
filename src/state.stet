// What the server saves, and the rules that it follows. Rows are held in memory, and each change is
// synced to a log on disk before the reply is sent.
import server/members
import server/saved_state
import server/store
import ./mix { Mix }
import ./roles { Role }

// A form shows the message that follows each `where`.
pub type UserName = Text
  where not it.is_blank() and it.char_count() <= 100, "Enter a name of up to 100 characters."

// Everyone who is signed in may see all of these rows.
pub type State {
  // By user id. Show these to others, and not email addresses.
  pub names: store.Table<Text, UserName> = store.Table(),
  pub mixes: store.Table<Text, Mix> = store.Table(),  // by id
  pub time_zone: Text? = none,
}

pub State is store.Tables

pub const database = saved_state.Database<State>.new()

// Users sign in with an email address that they've shown is theirs. Their session is in a cookie.
pub const store_options: saved_state.Options = saved_state.Options {
  members: members.Options {
    token_transport: :cookie,
    names: :confirmed_emails,
    top_role: Role.chief.rank(),  // so that a chief who leaves can be disabled by another
  },
}

pub State is saved_state.Stored {
  keeps_members = true
  keeps_jobs = true
  staff_role = Role.chief.rank()  // The lowest rank for an export that takes `Staff`.

  // This runs after every change, whichever mutation made it. If a rule is broken, nothing is
  // saved. Each `proved require` has `stet prove` show that no mutation can break that rule.
  fn rules(before: State, after: State, edit tx: saved_state.Tx) {
    State { names, mixes, time_zone } = after
    is_chief = tx.role >= Role.chief.rank()

    only_own_name = names.all_changes(before.names, (member_id, _, _) => member_id == tx.user_id)
    tx.guard_rule("only the chief sets someone else's name", only_own_name or is_chief)

    chief_sets_mixes = mixes.all_changes(before.mixes, (_, _, _) => is_chief)
    kept_mixes = tx.keeps_rule("only the chief changes a mix", chief_sets_mixes)
    proved require kept_mixes

    kept_zone =
      tx.keeps_rule("only the chief sets the time zone", is_chief or time_zone == before.time_zone)
    proved require kept_zone
  }
}
