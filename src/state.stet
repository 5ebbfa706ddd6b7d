// The stored data. Rows are kept in memory, and each change is synced to a log on disk before its
// response is sent.

import server/saved_state { Tx }
import server/store
import ./records { Batch, Component, Freezer, Ingredient, Recipe, Run, Stamp, Washdown }
import ./rules

pub data RunIndexes { freezer: store.Index<Text> }

pub RunIndexes is store.Indexes<Text, Run> {
  fn add_keys(edit self, _id: Text, run: Run) { @freezer.add(run.freezer) }
}

// `counting` has just the washdowns that count, by their freezer and the step at which they began.
pub data WashdownIndexes { freezer: store.Index<Text>, counting: store.Index<(Text, Int)> }

pub WashdownIndexes is store.Indexes<Text, Washdown> {
  fn add_keys(edit self, _id: Text, washdown: Washdown) {
    @freezer.add(washdown.freezer)
    if washdown.counts() { @counting.add((washdown.freezer, washdown.began.step)) }
  }
}

pub data BatchIndexes { status: store.Index<Text> }

pub BatchIndexes is store.Indexes<Text, Batch> {
  fn add_keys(edit self, _id: Text, batch: Batch) { @status.add(batch.status().name) }
}

// Ingredients, recipes and freezers are found by name, and the rest by id.
pub type State {
  pub ingredients: store.Table<Text, Ingredient> = store.Table(),
  pub recipes: store.Table<Text, Recipe> = store.Table(),
  pub freezers: store.Table<Text, Freezer> = store.Table(),
  pub runs: store.Table<Text, Run, store.InMemory, RunIndexes> = store.Table(),
  pub washdowns: store.Table<Text, Washdown, store.InMemory, WashdownIndexes> = store.Table(),
  pub batches: store.Table<Text, Batch, store.InMemory, BatchIndexes> = store.Table(),
  pub steps: Int = 0,  // How many changes have been saved.
}

pub State is store.Tables

pub const database = saved_state.Database<State>.new()

pub State is saved_state.Stored {
  fn add_to_change(before: State, edit after: State, edit _tx: Tx) {
    after.steps = before.steps + 1
  }

  fn rules(before: State, after: State, edit tx: Tx) { rules.enforce(before, after, edit tx) }
}

pub fn State.stamp(self, tx: Tx) -> Stamp { Stamp { by: tx.user_id, at: tx.now, step: @steps } }

// Returns a recipe's ingredients as they stand now.
pub fn State.mix_of(self, recipe_name: Str) -> List<Component> {
  recipe = @recipes.get(recipe_name) else panic("recipes are never removed")
  recipe.ingredients.map(name => {
    ingredient = @ingredients.get(name) else panic("a recipe's ingredients are all declared")
    Component { name, contains_nuts: ingredient.contains_nuts }
  })
}

// These are for a name or an id that comes from another row, and not from a request.
pub fn State.freezer(self, name: Str) -> Freezer {
  @freezers.get(name) else panic("freezers are never removed")
}

pub fn State.run(self, id: Str) -> Run { @runs.get(id) else panic("runs are never removed") }
