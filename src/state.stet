// The stored data, and the rules that every change to it has to pass.
import server/saved_state { Tx }
import server/store
import ./battery { Watts }

pub const manager_role = 1
pub const max_chargers = 100

pub data Charger { power_w: Watts }

pub type State { pub chargers: store.Table<Text, Charger> = store.Table() }
pub State is store.Tables

pub const database = saved_state.Database<State>.new()

pub State is saved_state.Stored {
  keeps_members = true

  fn rules(before: State, after: State, edit tx: Tx) {
    State { chargers } = after  // A new table won't compile until it's listed here.

    is_manager = tx.role >= manager_role
    only_managers = chargers.all_changes(before.chargers, (_, _, _) => is_manager)
    tx.guard_rule("only a manager changes a charger", only_managers)

    tx.guard_rule(
      "the chargers are within their quota",
      chargers.size() <= max_chargers,
      message: "There are too many chargers.",
    )
  }
}
