// The public catalog, which is the recipes that are released.
import error
import json { Json }
import server/http { Anyone, Request }
import server/verbs { Verbs }
import ./home { Draft }
import ./paging { Listing, Wanted }
import ./state { database, Recipe, State, Status }

pub fn add_routes(edit router: http.Router<Text>) {
  router.read("GET /catalog", list)
  router.read("GET /catalog/:id", show)
}

// The public isn't told who wrote a recipe, or what its reviewers said.
pub data Published is Json { id: Text, revision: Int, recipe: Draft }

fn published(id: Str, recipe: Recipe) -> Published? {
  claim (result is not none) == (recipe.status is :released)

  if recipe.status is not :released { return none }
  Published { id, revision: recipe.revision, recipe: recipe.draft }
}

fn list(_: Anyone, request: Request, wanted: Wanted) -> Listing<Published> {
  database.read(request, state => entries(state, wanted))
}

fn entries(state: State, wanted: Wanted) -> Listing<Published> {
  claim if succeeds {
    every item in result.items {
      state.recipes.row(item.id) is some(recipe)
        and recipe.status is :released
        and item.recipe == recipe.draft
    }
  }

  released = state.recipes.all_with_key(it => it.status, Status.released.name)
  paging.listing(released.page(wanted.from, wanted.limit, (id, recipe) => published(id, recipe)))
}

fn show(_: Anyone, id: Str) -> Published { entry(database.state(), id) }

// privacy.stet proves what this keeps hidden, so put any new logic in it.
pub fn entry(state: State, id: Str) -> Published {
  claim succeeds == state.is_in_catalog(id)
  claim if succeeds { state.recipes.row(id)?.draft == result.recipe }

  error.found(published(id, error.found(state.recipes.get(id))))
}
