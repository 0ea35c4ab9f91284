// The routes by which customers submit recipes and follow them.
import error
import json { Json }
import server/http { Created, Reply, Request, Response, SignedIn }
import server/verbs { Verbs }
import ./access { Person, Role }
import ./home { Draft }
import ./known_names
import ./paging { Listing, Wanted }
import ./state { database, Entry, EntryKey, Recipe, State, Step, recipe_of }
import ./views { RecipeView, is_shown_to, view, with_needs }

pub fn add_routes(edit router: http.Router<Text>) {
  router.write("POST /recipes", submit)
  router.read("GET /recipes", list_own)
  router.read("GET /recipes/:id", show)
  router.write("PUT /recipes/:id", revise)
  router.read("GET /recipes/:id/history", show_history)
}

fn submit(caller: SignedIn<Text>, request: Request, draft: Draft) -> Response {
  database.write(request, caller, (state, tx) => {
    known_names.check_draft(state, draft)
    id = tx.new_id()
    recipe = Recipe { author: tx.user_id, draft }
    state.recipes.insert(id, recipe)
    state.record(edit tx, id, :submitted)
    Created(view(id, recipe)).respond()
  })
}

fn revise(caller: SignedIn<Text>, request: Request, id: Str, draft: Draft) -> Response {
  database.write(request, caller, (state, tx) => {
    var recipe = access.writer(tx).own_recipe(state, id)
    if recipe.status is not :returned {
      fail error.conflict("only a returned recipe can be revised", code: "wrong_status")
    }

    known_names.check_draft(state, draft)
    recipe.draft = draft
    recipe.revision += 1
    recipe.status = recipe.queue()
    state.recipes.put(id, recipe)
    state.record(edit tx, id, :revised)
    http.json_of(200, view(id, recipe))
  })
}

fn list_own(caller: SignedIn<Text>, request: Request, wanted: Wanted) -> Listing<RecipeView> {
  database.read(request, state => own_recipes(state, access.reader(caller), wanted))
}

fn own_recipes(state: State, reader: Person, wanted: Wanted) -> Listing<RecipeView> {
  claim if succeeds {
    every item in result.items {
      state.recipes.row(item.id) is some(recipe)
        and recipe.author == reader.id
        and item == RecipeView { ..view(item.id, recipe), needs_engineer: item.needs_engineer }
    }
  }

  claim if succeeds {
    every item in result.items { is_shown_to(reader, state, item) }
  }

  own = state.recipes.all_with_key(it => it.author, reader.id)
  page = own.page(wanted.from, wanted.limit, (id, recipe) => view(id, recipe))
  Listing { items: with_needs(state, reader, page.items), next: take page.next }
}

fn show(caller: SignedIn<Text>, request: Request, id: Str) -> RecipeView {
  database.read(request, state => recipe_for(state, access.reader(caller), id))
}

// privacy.stet proves what this and `history_for` keep hidden, so put any new logic in them.
pub fn recipe_for(state: State, reader: Person, id: Str) -> RecipeView {
  claim if succeeds { result.id == id and is_shown_to(reader, state, result) }

  with_needs(state, reader, [view(id, reader.recipe(state, id))])[0]
}

pub data EntryView is Json { step: Step, by: Text, at: Moment, note: Text }

fn entry_view(entry: Entry) -> EntryView {
  EntryView { step: entry.step, by: entry.by, at: entry.at, note: entry.note }
}

fn show_history(
  caller: SignedIn<Text>,
  request: Request,
  id: Str,
  wanted: Wanted,
) -> Listing<EntryView> {
  database.read(request, state => history_for(state, access.reader(caller), id, wanted))
}

pub fn history_for(state: State, reader: Person, id: Str, wanted: Wanted) -> Listing<EntryView> {
  // privacy.stet hides a recipe's row and leaves its history, so it wouldn't see this check go.
  claim if succeeds {
    state.recipes.row(id) is some(recipe)
      and (recipe.author == reader.id
        or reader.rank == Role.reviewer.rank
        or reader.rank == Role.engineer.rank)
  }

  claim if succeeds {
    every item in result.items {
      any key: EntryKey {
        recipe_of(key) == id and state.history.row(key) is some(entry) and item == entry_view(entry)
      }
    }
  }

  _ = reader.recipe(state, id)
  entries = state.history.all().under(id)
  paging.listing(entries.page(wanted.from, wanted.limit, (_, entry) => entry_view(entry)))
}
