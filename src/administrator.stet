// Who the administrator is. Only a start of the service changes that.
import settings
import server/members { Members }
import server/rules
import server/saved_state { Tx }
import ./person { administrator_rank }
import ./state { database }

// Makes the administrator whom ADMIN_NAME names the only one, and adds them if the name is new.
// Either way it's a single change, so a start that's cut short does all of it or none.
pub fn install() {
  members.add_admin_from_env_with(
    "ADMIN_NAME",
    "ADMIN_PASSWORD",
    database,
    administrator_rank,
    (draft, added) => replace_all_but(edit draft.tx, added.id),
  )

  // Earlier versions may have left several. Even an empty change would stop a start on a full disk.
  name = settings.text("ADMIN_NAME") else return
  named = database.members().by_name(name) else return
  ids = administrator_ids(database.members())
  if ids.has(named.id) and ids.size > 1 {
    database.change(rules.no_caller(), (_, tx) => replace_all_but(edit tx, named.id))
  }
}

// They keep their accounts, and server/members never makes an administrator of a name that has one.
fn replace_all_but(edit tx: Tx, successor_id: Str) {
  tx.allow_when_full()
  for id in administrator_ids(tx.members) {
    if id != successor_id {
      members.set_role(edit tx, id, 0, members.allowed_by_app(), database)
    }
  }
}

// Anyone may join, so there may be too many accounts to list at once.
fn administrator_ids(accounts: Members) -> List<Text> {
  var ids = List<Text>(), after = ""
  loop {
    page = accounts.list(after, limit: 1_000)
    for member in page.items {
      if member.role >= administrator_rank { ids.push(member.id) }
    }

    after = page.next else return ids
  }
}
