// The routes by which quality leads declare which ingredients contain nuts.

import json { Json }
import server/http { Request, Response }
import server/verbs { Verbs }
import ./access
import ./api { Caller, Listing, Paging }
import ./records { Ingredient, Stamp }
import ./staff
import ./state { database }

pub fn add_routes(edit router: http.Router<Text>) {
  router.read("GET /ingredients", list)
  router.write("PUT /ingredients/:name", declare)
}

data IngredientView is Json { name: Text, contains_nuts: Bool, edited: Stamp }

fn view(name: Str, ingredient: Ingredient) -> IngredientView {
  IngredientView { name, contains_nuts: ingredient.contains_nuts, edited: ingredient.edited }
}

fn list(_: Caller, request: Request, paging: Paging) -> Listing<IngredientView> {
  database.read(request, state => {
    Listing(state.ingredients.all().page(paging.from, paging.limit, (name, row) => view(name, row)))
  })
}

// There's no default, so that nothing is nut-free because someone left the field out.
data Declaration is Json { contains_nuts: Bool }

fn declare(caller: Caller, request: Request, name: Str, declaration: Declaration) -> Response {
  // A warning of nuts is taken whatever state the staff file is in.
  staff.write_if(not declaration.contains_nuts, request, caller, :nut_free, (state, tx) => {
    access.permit(tx, :edit_ingredient)
    ingredient = Ingredient { contains_nuts: declaration.contains_nuts, edited: state.stamp(tx) }
    state.ingredients.put(api.new_name(name), ingredient)
    http.json_of(200, view(name, ingredient))
  })
}
