// Who may do what. Every route that touches the records calls `permit` or `holds` inside its read
// or change, so a role counts only for as long as it's held.
import error
import server/saved_state { Tx }
import server/store
import ./dossier { Signature }
import ./file { File }
import ./hold { Hold }
import ./person { Person, Role, Stamp }
import ./retitling { Retitling }
import ./state { State }

pub type Action = see_records | keep_records | see_holds | manage_holds | approve | witness

table may(role: Role, action: Action) -> Bool {
  _                        | :see_records  => true
  :officer                 | :keep_records => true
  :officer or :counsel     | :see_holds    => true
  :counsel                 | :manage_holds => true
  :approver(_) or :counsel | :approve      => true
  :witness                 | :witness      => true
  _                        | _             => false
}

pub fn permit(state: State, user_id: Str, action: Action) {
  if not may(person(state, user_id).role, action) {
    fail error.forbidden("your role doesn't allow that", code: "wrong_role")
  }
}

// The holds, with what they're about.
pub fn holds(state: State, user_id: Str) -> read store.Table<Text, Hold> {
  claim succeeds == is_privy_to_holds(state, user_id)

  permit(state, user_id, :see_holds)
  state.all_holds()
}

// Trying descriptions would show what a hold is about, so this too is only for those who may know.
pub fn description_would_free_file(state: State, user_id: Str, was: File, now: File) -> Bool {
  claim succeeds == is_privy_to_holds(state, user_id)

  permit(state, user_id, :see_holds)
  state.description_frees_file(was, now)
}

// The same goes for trying titles.
pub fn title_would_free_file(
  state: State,
  user_id: Str,
  matter: Str,
  retitling: Retitling,
) -> Bool {
  claim succeeds == is_privy_to_holds(state, user_id)

  permit(state, user_id, :see_holds)
  state.title_frees_file(matter, retitling)
}

spec fn is_privy_to_holds(state: State, user_id: Str) -> Bool {
  state.people.row(user_id)?.role is some(:officer | :counsel)
}

// Fails for an account that has no role.
pub fn person(state: State, user_id: Str) -> Person {
  state.people.get(user_id)
    else fail error.forbidden("ask the administrator for a role", code: "no_role")
}

pub fn stamp(state: State, tx: Tx) -> Stamp {
  Stamp { name: person(state, tx.user_id).name, at: tx.now }
}

pub fn signature(state: State, tx: Tx) -> Signature {
  Signature { user_id: tx.user_id, role: person(state, tx.user_id).role, stamp: stamp(state, tx) }
}
