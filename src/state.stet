// The stored data, and the rules that it follows. Rows are kept in memory, and each change is
// synced to a log on disk before its response is sent.
import server/saved_state { Tx }
import server/store
import ./access { Role }
import ./skeleton { Template }

pub type State {
  pub templates: store.Table<Text, Template> = store.Table(),  // by species
}

pub State is store.Tables

pub const database = saved_state.Database<State>.new()

pub State is saved_state.Stored {
  keeps_members = true

  // This runs after every change, whichever route made it. If a rule is broken, nothing is saved.
  fn rules(before: State, after: State, edit tx: Tx) {
    // A new table won't compile until it's listed here.
    State { templates } = after
    is_curator = tx.role >= Role.curator.rank

    by_curator = templates.all_changes(before.templates, (_, _, _) => is_curator)
    tx.guard_rule("only a curator changes a template", by_curator)
  }
}
