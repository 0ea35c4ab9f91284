// The public catalog, which is the recipes that are released.
import error
import json { Json }
import server/http { Anyone, Request }
import server/verbs { Verbs }
import ./home { Draft }
import ./paging { Listing, Wanted }
import ./state { database, Recipe, Status }

pub fn add_routes(edit router: http.Router<Text>) {
  router.read("GET /catalog", list)
  router.read("GET /catalog/:id", show)
}

// The public isn't told who wrote a recipe, or what its reviewers said.
data Published is Json { id: Text, revision: Int, recipe: Draft }

fn published(id: Str, recipe: Recipe) -> Published? {
  claim (result is not none) == (recipe.status is :released)

  if recipe.status is not :released { return none }
  Published { id, revision: recipe.revision, recipe: recipe.draft }
}

fn list(_: Anyone, request: Request, wanted: Wanted) -> Listing<Published> {
  database.read(request, state => {
    released = state.recipes.all_with_key(it => it.status, Status.released.name)
    paging.listing(released.page(wanted.from, wanted.limit, (id, recipe) => published(id, recipe)))
  })
}

fn show(_: Anyone, id: Str) -> Published {
  error.found(published(id, error.found(database.state().recipes.get(id))))
}
