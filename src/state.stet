// The stored data. Rows are kept in memory, and each change is synced to a log on disk before its
// response is sent.

import server/saved_state { Tx }
import server/store
import ./records { Ingredient, Stamp }
import ./rules

pub type State { pub ingredients: store.Table<Text, Ingredient> = store.Table() }
pub State is store.Tables

pub const database = saved_state.Database<State>.new()

pub State is saved_state.Stored {
  fn rules(before: State, after: State, edit tx: Tx) { rules.enforce(before, after, edit tx) }
}

pub fn stamp(tx: Tx) -> Stamp { Stamp { by: tx.user_id, at: tx.now } }
