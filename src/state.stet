// The stored data, and the rules that every change has to follow.
import server/saved_state { Tx }
import server/store
import ./access
import ./names { Title }

pub data Language { name: Title }

pub type State { pub languages: store.Table<Text, Language> = store.Table() }  // by tag
pub State is store.Tables

pub const database = saved_state.Database<State>.new()

pub State is saved_state.Stored {
  keeps_members = true

  // This runs after every change, whichever route made it. If a rule is broken, nothing is saved.
  fn rules(before: State, after: State, edit tx: Tx) {
    // A new table won't compile until it's listed here.
    State { languages } = after

    keeps_catalog = languages.all_changes(before.languages, (_, _, _) => false)
    tx.guard_rule(
      "only a coordinator changes the catalog",
      keeps_catalog or tx.role >= access.coordinator_role,
    )
  }
}
