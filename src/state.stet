// The stored data, and the rules that it follows. Rows are kept in memory, and each change is
// synced to a log on disk before its response is sent.
import server/saved_state { Tx }
import server/store
import ./access { Role }
import ./skeleton { Template }

pub data Dig { opened_at: Moment }

pub type State {
  pub templates: store.Table<Text, Template> = store.Table(),  // by species
  pub digs: store.Table<Text, Dig> = store.Table(),            // by name
}

pub State is store.Tables

pub const database = saved_state.Database<State>.new()

pub State is saved_state.Stored {
  keeps_members = true

  // This runs after every change, whichever route made it. If a rule is broken, nothing is saved.
  fn rules(before: State, after: State, edit tx: Tx) {
    // A new table won't compile until it's listed here.
    State { templates, digs } = after
    is_curator = tx.role >= Role.curator.rank

    by_curator = templates.all_changes(before.templates, (_, _, _) => is_curator)
    tx.guard_rule("only a curator changes a template", by_curator)

    digs_kept = digs.all_changes(before.digs, (_, old_dig, _) => is_curator and old_dig is none)
    tx.guard_rule("only a curator opens a dig, and it's never removed", digs_kept)
  }
}
