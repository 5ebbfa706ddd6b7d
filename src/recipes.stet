// The routes for recipes. Nobody says whether a recipe has nuts: that follows from its ingredients.

import error
import json { Json }
import server/http { Request, Response }
import server/verbs { Verbs }
import ./access
import ./api { Caller, Listing, Paging }
import ./records { Component, IngredientNames, Recipe, Stamp, has_nuts }
import ./staff
import ./state { State, database }

pub fn add_routes(edit router: http.Router<Text>) {
  router.read("GET /recipes", list)
  router.read("GET /recipes/:name", show)
  router.write("PUT /recipes/:name", save)
}

data RecipeView is Json {
  name: Text,
  contains_nuts: Bool,
  ingredients: List<Component>,
  edited: Stamp,
}

fn view(state: State, name: Str, recipe: Recipe) -> RecipeView {
  mix = state.mix_of(name)
  RecipeView { name, contains_nuts: has_nuts(mix), ingredients: mix, edited: recipe.edited }
}

fn list(_: Caller, request: Request, paging: Paging) -> Listing<RecipeView> {
  database.read(request, state => {
    rows = state.recipes.all()
    Listing(rows.page(paging.from, paging.limit, (name, recipe) => view(state, name, recipe)))
  })
}

fn show(_: Caller, request: Request, name: Str) -> RecipeView {
  database.read(request, state => view(state, name, error.found(state.recipes.get(name))))
}

data NewRecipe is Json { ingredients: IngredientNames }

fn save(caller: Caller, request: Request, name: Str, new: NewRecipe) -> Response {
  staff.write(request, caller, :recipe, (state, tx) => {
    access.permit(tx, :edit_recipe)
    if new.ingredients.find_where(each => not state.ingredients.has(each)) is some(at) {
      unknown = error.bad_request(
        "A quality lead has to declare this ingredient first.",
        code: "unknown_ingredient",
      )
      fail error.with_field(unknown, "ingredients[{at}]")
    }

    recipe = Recipe { ingredients: new.ingredients, edited: state.stamp(tx) }
    state.save_recipe(api.new_name(name), recipe)
    http.json_of(200, view(state, name, recipe))
  })
}
