// The stored data, and the rules that every change to it follows.
import server/private_rows { Private }
import server/saved_state { Tx }
import server/store
import ./spaces { Name, Space }

pub data Plan { name: Name, lead: Text, space: Space }

// The owner of every row is its plan's id.
pub type State { pub plans: store.Table<Text, Private<Plan>> = store.Table() }
pub State is store.Tables

pub const database = saved_state.Database<State>.new()

pub State is saved_state.Stored {
  keeps_members = true

  fn rules(before: State, after: State, edit tx: Tx) {
    State { plans } = after  // A new table won't compile until it's listed here.

    is_kept = plans.all_changes(before.plans, (id, _, row) => row?.owner == id)
    tx.guard_rule("a plan stays under its own id", is_kept)
  }
}
