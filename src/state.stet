// The stored data, and the rules that every change to it has to pass.
import server/saved_state { Tx }
import server/store
import ./labels { Title }
import ./person { Person, administrator_rank }
import ./retention { Matter, Schedule }

pub type State {
  pub people: store.Table<Text, Person> = store.Table(),  // by account id
  pub departments: store.Table<Text, Title> = store.Table(),
  pub schedules: store.Table<Text, Schedule> = store.Table(),
  pub matters: store.Table<Text, Matter> = store.Table(),
}

pub State is store.Tables

pub const database = saved_state.Database<State>.new()

pub State is saved_state.Stored {
  keeps_members = true

  fn rules(before: State, after: State, edit tx: Tx) {
    // A new table won't compile until it's listed here.
    State { people, departments: _, schedules: _, matters: _ } = after

    tx.guard_rule(
      "only the administrator gives and takes roles",
      people.all_changes(before.people, (_, _, _) => tx.role >= administrator_rank),
    )
  }
}
