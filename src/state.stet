// The stored data. Rows are kept in memory, and each change is synced to a log on disk before its
// response is sent.

import server/saved_state { Tx }
import server/store
import ./records { Alert, Batch, Component, Freezer, Ingredient, Recipe, Run, Stamp, Washdown }
import ./rules
import ./safety

pub data RunIndexes { freezer: store.Index<Text> }

pub RunIndexes is store.Indexes<Text, Run> {
  fn add_keys(edit self, _id: Text, run: Run) { @freezer.add(run.freezer) }
}

// `counting` has just the washdowns that count, by their freezer and the step at which they began.
pub data WashdownIndexes { freezer: store.Index<Text>, counting: store.Index<(Text, Int)> }

pub WashdownIndexes is store.Indexes<Text, Washdown> {
  fn add_keys(edit self, _id: Text, washdown: Washdown) {
    @freezer.add(washdown.freezer)
    if washdown.counts() { @counting.add((washdown.freezer, washdown.began.step)) }
  }
}

pub data BatchIndexes { status: store.Index<Text> }

pub BatchIndexes is store.Indexes<Text, Batch> {
  fn add_keys(edit self, _id: Text, batch: Batch) { @status.add(batch.status().name) }
}

// Ingredients, recipes and freezers are found by name, and the rest by id.
pub type State {
  pub ingredients: store.Table<Text, Ingredient> = store.Table(),
  pub recipes: store.Table<Text, Recipe> = store.Table(),
  // The versions that edits have replaced, by name and then by the step of that edit.
  pub past_recipes: store.Table<(Text, Int), Recipe> = store.Table(),
  pub freezers: store.Table<Text, Freezer> = store.Table(),
  pub runs: store.Table<Text, Run, store.InMemory, RunIndexes> = store.Table(),
  pub washdowns: store.Table<Text, Washdown, store.InMemory, WashdownIndexes> = store.Table(),
  pub batches: store.Table<Text, Batch, store.InMemory, BatchIndexes> = store.Table(),
  pub alerts: store.Table<Text, Alert> = store.Table(),
  pub steps: Int = 0,  // How many changes have been saved.
}

pub State is store.Tables

pub const database = saved_state.Database<State>.new()

pub State is saved_state.Stored {
  fn add_to_change(before: State, edit after: State, edit _tx: Tx) {
    after.steps = before.steps + 1
  }

  fn rules(before: State, after: State, edit tx: Tx) {
    // A new table won't compile until it's listed here.
    State {
      ingredients: _,
      recipes: _,
      past_recipes: _,
      freezers: _,
      runs: _,
      washdowns: _,
      batches: _,
      alerts: _,
      steps: _,
    } = after

    // The order matters to rules.tests, both here and within each subject. A bad change often
    // breaks several rules, but only the first is reported, and those tests name the one that they
    // expect. The freezers come last, since nearly any bad run or washdown leaves one out of step.
    rules.check_menu(before, after, edit tx)
    rules.check_runs(before, after, edit tx)
    rules.check_starts(before, after, edit tx)
    rules.check_washdowns(before, after, edit tx)
    rules.check_batches(before, after, edit tx)
    rules.check_alerts(before, after, edit tx)
    rules.check_freezers(before, after, edit tx)

    // Only the tests that break a rule on purpose skip proofs.
    if not tx.skips_proof {
      proved require if safety.is_valid(before) { safety.is_valid(after) }
      proved require if safety.is_valid(before) { safety.no_start_follows_nuts(before, after) }
      proved require if safety.is_valid(before) { safety.no_release_follows_nuts(before, after) }
      proved require if safety.is_valid(before) {
        safety.no_covered_batch_is_released(before, after)
      }

      proved require if safety.is_valid(before) {
        safety.no_rejected_batch_is_released(before, after)
      }

      proved require if safety.is_valid(before) { safety.no_blocked_run_starts(before, after) }
      proved require if safety.is_valid(before) { safety.no_edit_changes_the_past(before, after) }
    }
  }
}

pub fn State.stamp(self, tx: Tx) -> Stamp {
  // The routes and the rules both call this, so they'd agree on a wrong name.
  claim result.by == tx.user_id and result.at == tx.now and result.step == @steps

  Stamp { by: tx.user_id, at: tx.now, step: @steps }
}

// Returns a recipe's ingredients as they stand now.
pub fn State.mix_of(self, recipe_name: Str) -> List<Component> {
  claim @recipes.row(recipe_name) is some(saved)
    and result.size == saved.ingredients.size
    and every at, component in result {
      component.name == saved.ingredients[at]
        and @ingredients.row(component.name)?.contains_nuts == component.contains_nuts
    }

  recipe = @recipes.get(recipe_name) else panic("recipes are never removed")
  recipe.ingredients.map(name => {
    ingredient = @ingredients.get(name) else panic("a recipe's ingredients are all declared")
    Component { name, contains_nuts: ingredient.contains_nuts }
  })
}

// Saves a recipe, and keeps any version that it replaces.
pub fn State.save_recipe(edit self, name: Str, recipe: Recipe) {
  if @recipes.get(name) is some(replaced) { @past_recipes.insert((name, @steps), replaced) }
  @recipes.put(name, recipe)
}

// These are for a name or an id that comes from another row, and not from a request.
pub fn State.freezer(self, name: Str) -> Freezer {
  @freezers.get(name) else panic("freezers are never removed")
}

pub fn State.run(self, id: Str) -> Run { @runs.get(id) else panic("runs are never removed") }

pub fn State.alert(self, id: Str) -> Alert {
  @alerts.get(id) else panic("alerts are never removed")
}
