// The routes by which customers submit recipes and follow them.
import error
import json { Json }
import server/http { Created, Reply, Request, Response, SignedIn }
import server/verbs { Verbs }
import ./access
import ./home { Draft }
import ./paging { Listing, Wanted }
import ./state { database, Recipe, State }

pub fn add_routes(edit router: http.Router<Text>) {
  router.write("POST /recipes", submit)
  router.read("GET /recipes", list_own)
  router.read("GET /recipes/:id", show)
}

data RecipeView is Json { id: Text, author: Text, recipe: Draft }

fn view(id: Str, recipe: Recipe) -> RecipeView {
  RecipeView { id, author: recipe.author, recipe: recipe.draft }
}

// An action with unknown effects can't be traced, so it's refused.
fn require_known_devices(state: State, draft: Draft) {
  for at, action in draft.actions {
    if not state.knows(action) { fail unknown_device("actions[{at}]") }
  }

  if draft.trigger is :device(setting) and not state.knows(setting) {
    fail unknown_device("trigger")
  }
}

fn unknown_device(field: Str) -> error.Error {
  error.with_field(error.bad_request("no such device or state", code: "unknown_device"), field)
}

fn submit(caller: SignedIn<Text>, request: Request, draft: Draft) -> Response {
  database.write(request, caller, (state, tx) => {
    require_known_devices(state, draft)
    id = tx.new_id()
    recipe = Recipe { author: tx.user_id, draft }
    state.recipes.insert(id, recipe)
    Created(view(id, recipe)).respond()
  })
}

fn list_own(caller: SignedIn<Text>, request: Request, wanted: Wanted) -> Listing<RecipeView> {
  database.read(request, state => {
    own = state.recipes.all_with_key(it => it.author, caller.id)
    paging.listing(own.page(wanted.from, wanted.limit, (id, recipe) => view(id, recipe)))
  })
}

fn show(caller: SignedIn<Text>, id: Str) -> RecipeView {
  view(id, access.reader(caller).recipe(database.state(), id))
}
