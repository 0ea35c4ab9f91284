// The routes by which customers submit recipes.
import json { Json }
import server/http { Created, Reply, Request, Response, SignedIn }
import server/verbs { Verbs }
import ./home { Draft }
import ./state { database, Recipe }

pub fn add_routes(edit router: http.Router<Text>) { router.write("POST /recipes", submit) }

data RecipeView is Json { id: Text, author: Text, recipe: Draft }

fn view(id: Str, recipe: Recipe) -> RecipeView {
  RecipeView { id, author: recipe.author, recipe: recipe.draft }
}

fn submit(caller: SignedIn<Text>, request: Request, draft: Draft) -> Response {
  database.write(request, caller, (state, tx) => {
    id = tx.new_id()
    recipe = Recipe { author: tx.user_id, draft }
    state.recipes.insert(id, recipe)
    Created(view(id, recipe)).respond()
  })
}
