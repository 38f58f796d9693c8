// Settles who the chief is, as the server starts. That's the head curator whom the settings added
// most recently.
import server/members { Members }
import server/rules
import ./state { database, Role, State }

pub fn appoint_from_settings() {
  members.add_admin_from_env_with(
    "CURATOR_NAME",
    "CURATOR_PASSWORD",
    database,
    Role.head_curator.rank,
    (draft, added) => draft.state.appoint(added.id),
  )

  // Data from an earlier release names no chief.
  database.change(rules.no_caller(), (saved, tx) => {
    if saved.chief is none and last_uninvited(saved, tx.members) is some(id) {
      tx.allow_when_full()
      saved.appoint(id)
    }
  })
}

// Only those whom the settings added have no inviter. Members are listed by the time that they were
// added, and are read in pages since they may nearly fill the memory.
fn last_uninvited(saved: State, people: Members) -> Text? {
  var id: Text? = none, after = ""
  loop {
    page = people.list(after, 1_000)
    for member in page.items {
      if not saved.inviters.has(member.id) { id = member.id }
    }

    after = page.next else return id
  }
}
