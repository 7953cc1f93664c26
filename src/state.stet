// The stored data, and the rules that every change has to follow.
import server/saved_state { Tx }
import server/store
import ./access
import ./sheet { Circuit }

pub type Circuits = store.Table<Text, Circuit>

// Each table's key is its row's name.
pub type State { pub circuits: Circuits = store.Table() }
pub State is store.Tables

pub const database = saved_state.Database<State>.new()

pub State is saved_state.Stored {
  fn rules(before: State, after: State, edit tx: Tx) {
    State { circuits } = after  // A new table won't compile until it's listed here.
    is_house = access.is_house(tx)

    house_sets_limits = circuits.all_changes(before.circuits, (_, _, _) => is_house)
    kept_limits = tx.keeps_rule("only house staff change circuits", house_sets_limits)
    proved require kept_limits

    tx.guard_rule(
      "there are at most 10,000 circuits",
      circuits.size() <= 10_000,
      message: "The sheet can't have more than 10,000 circuits.",
    )
  }
}
