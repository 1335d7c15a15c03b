// What the server saves, and the rules that every change has to follow.
import server/members
import server/private_rows { Private }
import server/saved_state
import server/store
import ../share/entries { Name }
import ./household { Setup }

// A home's id is its parent's account id, and is the owner of each of its private rows.
pub type State {
  pub names: store.Table<Text, Name> = store.Table(),             // by account
  pub setups: store.Table<Text, Private<Setup>> = store.Table(),  // by home
}

pub State is store.Tables

pub const database = saved_state.Database<State>.new()

// People sign in with an email address that they've shown is theirs. Their session is in a cookie.
pub const store_options: saved_state.Options = saved_state.Options {
  members: members.Options { token_transport: :cookie, names: :confirmed_emails },
}

pub State is saved_state.Stored {
  keeps_members = true
  keeps_jobs = true

  // This runs after every change, and nothing is saved if a rule is broken. `stet prove` shows that
  // no mutation can break one that has a `proved require`.
  fn rules(before: State, after: State, edit tx: saved_state.Tx) {
    State { names, setups } = after
    user_id = copy tx.user_id

    own_name = names.all_changes(before.names, (id, _, _) => id == user_id)
    tx.guard_rule("nobody can set someone else's name", own_name)

    by_parent = setups.all_changes(before.setups, (home_id, _, _) => home_id == user_id)
    kept_by_parent = tx.keeps_rule("only the parent decides what's reachable or coming", by_parent)
    proved require kept_by_parent
  }
}
