// Proves that a box shows which holds cover its files, and nothing of what they're about.
//
// The table of holds is private, so `contents` and `dossier` are all that most routes can learn of
// it. package.stet keeps the other ways in, `all_holds`, `description_frees_file` and
// `title_frees_file`, for access.stet.
part of state

// The two differ only in what their holds are about: each hold covers the same files in both.
spec fn look_alike(one: State, other: State) -> Bool {
  identical(other, State { ..one, holds: other.holds }) and every code: Text {
    every id: Text {
      if one.files.row(code) is some(file) {
        one.is_held_by(file, id) == other.is_held_by(file, id)
          and one.is_released_from(file, id) == other.is_released_from(file, id)
      }
    }
  }
}

pub proof fn contents_hide_what_holds_are_about(one: State, other: State, box: Str) {
  require look_alike(one, other)
  require one.contents(box) returns _ and other.contents(box) returns _
  claim one.contents(box) == other.contents(box)

  spec (a, b) = (one.contents(box), other.contents(box))
  prove every i in 0..a.size { a[i] == b[i] } by { items_look_alike(one, other, a[i], b[i]) }
}

proof fn items_look_alike(one: State, other: State, a: Item, b: Item) {
  require look_alike(one, other) and a.code == b.code
  require one.is_true_to_register(a) and other.is_true_to_register(b)
  require [a.held_by, a.released_from, b.held_by, b.released_from].all(ids => are_ascending(ids))
  claim a == b

  same_ids(a.held_by, b.held_by)
  same_ids(a.released_from, b.released_from)
}

proof fn same_ids(a: List<Text>, b: List<Text>) {
  require are_ascending(a) and are_ascending(b) and every id: Text { a.has(id) == b.has(id) }
  claim a == b

  // The order of the ids could give something away too, if it weren't fixed.
  same_members_sorted(a, b, (one, other) => one < other)
}

pub proof fn dossiers_hide_what_holds_are_about(one: State, other: State, box: Str) {
  require look_alike(one, other)
  require one.dossier(box) returns _ and other.dossier(box) returns _
  claim one.dossier(box) == other.dossier(box)

  contents_hide_what_holds_are_about(one, other, box)
}
