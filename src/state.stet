// The stored data. Rows are kept in memory, and each change is synced to a log on disk before its
// response is sent.

import server/saved_state { Tx }
import server/store
import ./records { Alert, Batch, Component, Freezer, Ingredient, Recipe, Run, Stamp, Washdown }
import ./rules
import ./safety

pub data RunIndexes { freezer: store.Index<Text> }

pub RunIndexes is store.Indexes<Text, Run> {
  fn add_keys(edit self, _id: Text, run: Run) { @freezer.add(run.freezer) }
}

// `counting` has just the washdowns that count, by their freezer and the step at which they began.
pub data WashdownIndexes { freezer: store.Index<Text>, counting: store.Index<(Text, Int)> }

pub WashdownIndexes is store.Indexes<Text, Washdown> {
  fn add_keys(edit self, _id: Text, washdown: Washdown) {
    @freezer.add(washdown.freezer)
    if washdown.counts() { @counting.add((washdown.freezer, washdown.began.step)) }
  }
}

pub data BatchIndexes { status: store.Index<Text> }

pub BatchIndexes is store.Indexes<Text, Batch> {
  fn add_keys(edit self, _id: Text, batch: Batch) { @status.add(batch.status().name) }
}

// Ingredients, recipes and freezers are found by name, and the rest by id.
pub type State {
  pub ingredients: store.Table<Text, Ingredient> = store.Table(),
  pub recipes: store.Table<Text, Recipe> = store.Table(),
  // The versions that edits have replaced, by name and then by the step of that edit.
  pub past_recipes: store.Table<(Text, Int), Recipe> = store.Table(),
  pub freezers: store.Table<Text, Freezer> = store.Table(),
  pub runs: store.Table<Text, Run, store.InMemory, RunIndexes> = store.Table(),
  pub washdowns: store.Table<Text, Washdown, store.InMemory, WashdownIndexes> = store.Table(),
  pub batches: store.Table<Text, Batch, store.InMemory, BatchIndexes> = store.Table(),
  pub alerts: store.Table<Text, Alert> = store.Table(),
  pub steps: Int = 0,  // How many changes have been saved.
}

pub State is store.Tables

pub const database = saved_state.Database<State>.new()

pub State is saved_state.Stored {
  fn add_to_change(before: State, edit after: State, edit _tx: Tx) {
    after.steps = before.steps + 1
  }

  // Each rule is proved of every route, and is also checked before a change is saved.
  fn rules(before: State, after: State, edit tx: Tx) {
    // A new table won't compile until it's listed here.
    State {
      ingredients: _,
      recipes: _,
      past_recipes: _,
      freezers: _,
      runs: _,
      washdowns: _,
      batches: _,
      alerts: _,
      steps: _,
    } = after

    leads_declare_ingredients = tx.keeps_rule(
      "only a quality lead declares an ingredient, in their own name, and none is removed",
      rules.leads_declare_ingredients(before, after, tx),
    )
    proved require leads_declare_ingredients

    recipes_are_whole = tx.keeps_rule(
      "a recipe has only declared ingredients, and none is removed",
      rules.recipes_are_whole(before, after),
    )
    proved require recipes_are_whole

    freezers_stay = tx.keeps_rule("no freezer is removed", rules.freezers_stay(before, after))
    proved require freezers_stay

    runs_go_forward =
      tx.keeps_rule("a run's record is only added to", rules.runs_go_forward(before, after, tx))
    proved require runs_go_forward

    starts_record_their_mix = tx.keeps_rule(
      "a run records its ingredients as they stand when it starts",
      rules.starts_record_their_mix(before, after),
    )
    proved require starts_record_their_mix

    plans_record_their_nuts = tx.keeps_rule(
      "a run records whether it has nuts when it's planned",
      rules.plans_record_their_nuts(before, after),
    )
    proved require plans_record_their_nuts

    runs_start_as_planned = tx.keeps_rule(
      "a run starts with nuts exactly if it was planned with nuts",
      rules.runs_start_as_planned(before, after),
    )
    proved require runs_start_as_planned

    blocked_runs_wait = tx.keeps_rule(
      "a run that a standing alert blocks never starts",
      rules.blocked_runs_wait(before, after),
    )
    proved require blocked_runs_wait

    runs_start_when_idle = tx.keeps_rule(
      "a run only starts on an idle freezer",
      rules.runs_start_when_idle(before, after),
    )
    proved require runs_start_when_idle

    nut_free_runs_start_clean = tx.keeps_rule(
      "a nut-free run only starts on a clean freezer",
      rules.nut_free_runs_start_clean(before, after),
    )
    proved require nut_free_runs_start_clean

    washdowns_begin_when_idle = tx.keeps_rule(
      "a washdown only begins on an idle freezer",
      rules.washdowns_begin_when_idle(before, after),
    )
    proved require washdowns_begin_when_idle

    washdowns_go_forward = tx.keeps_rule(
      "a washdown's record is only added to, and a cleaner signs it",
      rules.washdowns_go_forward(before, after, tx),
    )
    proved require washdowns_go_forward

    batches_are_finished =
      tx.keeps_rule("only a finished run makes a batch", rules.batches_are_finished(before, after))
    proved require batches_are_finished

    leads_release_batches = tx.keeps_rule(
      "only a quality lead releases a batch, in their own name and for good",
      rules.leads_release_batches(before, after, tx),
    )
    proved require leads_release_batches

    exposed_batches_need_reasons = tx.keeps_rule(
      "an exposed batch is only released with a reason",
      rules.exposed_batches_need_reasons(before, after),
    )
    proved require exposed_batches_need_reasons

    leads_reject_batches = tx.keeps_rule(
      "only a quality lead rejects a batch, in their own name and for good",
      rules.leads_reject_batches(before, after, tx),
    )
    proved require leads_reject_batches

    rejected_batches_stay_unreleased = tx.keeps_rule(
      "a rejected batch is never released",
      rules.rejected_batches_stay_unreleased(before, after),
    )
    proved require rejected_batches_stay_unreleased

    covered_batches_stay_unreleased = tx.keeps_rule(
      "a batch is never released while a standing alert covers it",
      rules.covered_batches_stay_unreleased(before, after),
    )
    proved require covered_batches_stay_unreleased

    leads_keep_alerts = tx.keeps_rule(
      "only a quality lead raises or withdraws an alert, in their own name, and its record is only added to",
      rules.leads_keep_alerts(before, after, tx),
    )
    proved require leads_keep_alerts

    alerts_record_their_runs = tx.keeps_rule(
      "a new alert records the runs that it covers, and declares that its ingredient has nuts",
      rules.alerts_record_their_runs(before, after),
    )
    proved require alerts_record_their_runs

    recipes_have_their_editors = tx.keeps_rule(
      "only a planner or a quality lead edits a recipe, in their own name",
      rules.recipes_have_their_editors(before, after, tx),
    )
    proved require recipes_have_their_editors

    recipes_keep_their_past = tx.keeps_rule(
      "an edit to a recipe keeps the version that it replaces, for good",
      rules.recipes_keep_their_past(before, after),
    )
    proved require recipes_keep_their_past

    planners_add_freezers =
      tx.keeps_rule("only a planner adds a freezer", rules.planners_add_freezers(before, after, tx))
    proved require planners_add_freezers

    runs_have_their_roles = tx.keeps_rule(
      "only a planner plans or cancels a run, and only an operator starts or ends one",
      rules.runs_have_their_roles(before, after, tx),
    )
    proved require runs_have_their_roles

    washdowns_have_their_roles = tx.keeps_rule(
      "only a cleaner begins a washdown, and only a cleaner or a quality lead voids one",
      rules.washdowns_have_their_roles(before, after, tx),
    )
    proved require washdowns_have_their_roles

    runs_start_from_the_front = tx.keeps_rule(
      "a run only starts from the front of its queue",
      rules.runs_start_from_the_front(before, after),
    )
    proved require runs_start_from_the_front

    finished_runs_have_batches = tx.keeps_rule(
      "every finished run makes a batch",
      rules.finished_runs_have_batches(before, after),
    )
    proved require finished_runs_have_batches

    // The proofs of these need a valid State to start from, so they're below.
    queues_match_runs = rules.queues_match_runs(before, after)
    tx.guard_rule(
      "a queue has each of its freezer's waiting runs once, and nothing else",
      queues_match_runs,
    )

    planners_order_queues = rules.planners_order_queues(before, after, tx)
    tx.guard_rule("only a planner changes the order of a queue", planners_order_queues)

    activities_match_work = rules.activities_match_work(before, after)
    tx.guard_rule(
      "a freezer is busy with just the run or washdown that's in progress there",
      activities_match_work,
    )

    // Only the tests that break a rule on purpose skip proofs.
    if not tx.skips_proof {
      proved require if safety.is_valid(before) { safety.is_valid(after) }
      proved require if safety.is_valid(before) { queues_match_runs }
      proved require if safety.is_valid(before) { planners_order_queues }
      proved require if safety.is_valid(before) { activities_match_work }
      proved require if safety.is_valid(before) { safety.no_start_follows_nuts(before, after) }
      proved require if safety.is_valid(before) { safety.no_release_follows_nuts(before, after) }
      proved require if safety.is_valid(before) {
        safety.no_covered_batch_is_released(before, after)
      }

      proved require if safety.is_valid(before) {
        safety.no_rejected_batch_is_released(before, after)
      }

      proved require if safety.is_valid(before) { safety.no_blocked_run_starts(before, after) }
      proved require if safety.is_valid(before) { safety.no_edit_changes_the_past(before, after) }
    }
  }
}

pub fn State.stamp(self, tx: Tx) -> Stamp {
  // The routes and the rules both call this, so they'd agree on a wrong name.
  claim result.by == tx.user_id and result.at == tx.now and result.step == @steps

  Stamp { by: tx.user_id, at: tx.now, step: @steps }
}

// Returns a recipe's ingredients as they stand now.
pub fn State.mix_of(self, recipe_name: Str) -> List<Component> {
  claim @recipes.row(recipe_name) is some(saved)
    and result.size == saved.ingredients.size
    and every at, component in result {
      component.name == saved.ingredients[at]
        and @ingredients.row(component.name)?.contains_nuts == component.contains_nuts
    }

  recipe = @recipes.get(recipe_name) else panic("recipes are never removed")
  recipe.ingredients.map(name => {
    ingredient = @ingredients.get(name) else panic("a recipe's ingredients are all declared")
    Component { name, contains_nuts: ingredient.contains_nuts }
  })
}

// Saves a recipe, and keeps any version that it replaces.
pub fn State.save_recipe(edit self, name: Str, recipe: Recipe) {
  if @recipes.get(name) is some(replaced) { @past_recipes.insert((name, @steps), replaced) }
  @recipes.put(name, recipe)
}

// These are for a name or an id that comes from another row, and not from a request.
pub fn State.freezer(self, name: Str) -> Freezer {
  @freezers.get(name) else panic("freezers are never removed")
}

pub fn State.run(self, id: Str) -> Run { @runs.get(id) else panic("runs are never removed") }

pub fn State.alert(self, id: Str) -> Alert {
  @alerts.get(id) else panic("alerts are never removed")
}
