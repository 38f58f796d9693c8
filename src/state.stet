// The stored data, and the rules that every change to it has to pass.
import json { Json }
import server/saved_state { Tx }
import server/store

// The head curator comes from the settings, and is the one who can shut out another curator.
pub table Role | rank: Int {
  researcher   | 0
  curator      | 1
  head_curator | 2
}

pub Role is Json

pub type Title = Text where 1 <= it.char_count() <= 200

// The coins of one mint, and all that has been said about their dies.
pub data Study { title: Title }

pub type State { pub studies: store.Table<Text, Study> = store.Table() }
pub State is store.Tables

pub const database = saved_state.Database<State>.new()

pub State is saved_state.Stored {
  keeps_members = true

  fn rules(before: State, after: State, edit tx: Tx) {
    State { studies } = after  // A new table won't compile until it's listed here.

    by_curator = studies.all_changes(before.studies, (_, _, _) => tx.role >= Role.curator.rank)
    tx.guard_rule("only a curator changes a study", by_curator)
  }
}
