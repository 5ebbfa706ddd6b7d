// The rules on ingredients and recipes.

part of rules

pub fn check_menu(before: State, after: State, edit tx: Tx) {
  kept_leads_declare_ingredients = tx.keeps_rule(
    "only a quality lead declares an ingredient, in their own name, and none is removed",
    leads_declare_ingredients(before, after, tx),
  )
  proved require kept_leads_declare_ingredients

  kept_recipes_are_whole = tx.keeps_rule(
    "a recipe has only declared ingredients, and none is removed",
    recipes_are_whole(before, after),
  )
  proved require kept_recipes_are_whole

  kept_recipes_have_their_editors = tx.keeps_rule(
    "only a planner or a quality lead edits a recipe, in their own name",
    recipes_have_their_editors(before, after, tx),
  )
  proved require kept_recipes_have_their_editors

  kept_recipes_keep_their_past = tx.keeps_rule(
    "an edit to a recipe keeps the version that it replaces, for good",
    recipes_keep_their_past(before, after),
  )
  proved require kept_recipes_keep_their_past
}

fn leads_declare_ingredients(before: State, after: State, tx: Tx) -> Bool {
  is_lead = access.role_of(tx.role) == :quality_lead
  after.ingredients.all_changes(before.ingredients, (_, _, now) => {
    is_lead and now?.edited == before.stamp(tx)
  })
}

fn recipes_are_whole(before: State, after: State) -> Bool {
  after.recipes.all_changes(before.recipes, (_, _, now) => {
    now is some(recipe) and recipe.ingredients.all(name => after.ingredients.has(name))
  })
}

fn recipes_have_their_editors(before: State, after: State, tx: Tx) -> Bool {
  is_editor = access.role_of(tx.role) is some(:planner | :quality_lead)
  after.recipes.all_changes(before.recipes, (_, _, now) => {
    is_editor and now?.edited == before.stamp(tx)
  })
}

// An alert goes by what a recipe had earlier. That can be lost, or made up, from either table.
fn recipes_keep_their_past(before: State, after: State) -> Bool {
  replaced_are_kept = after.recipes.all_changes(before.recipes, (name, was, _) => {
    was is none or after.past_recipes.get((name, before.steps)) == was
  })

  replaced_are_kept and after.past_recipes.all_changes(before.past_recipes, (key, was, now) => {
    was is none and key.1 == before.steps and now == before.recipes.get(key.0)
  })
}
