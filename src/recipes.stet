// The routes by which customers submit recipes and follow them.
import error
import json { Json }
import server/http { Created, Reply, Request, Response, SignedIn }
import server/verbs { Verbs }
import ./access { Person, Role }
import ./report
import ./home { Draft }
import ./paging { Listing, Wanted }
import ./rooms { unknown_room }
import ./state { database, Entry, EntryKey, Recipe, State, Status, Step, recipe_of }

pub fn add_routes(edit router: http.Router<Text>) {
  router.write("POST /recipes", submit)
  router.read("GET /recipes", list_own)
  router.read("GET /recipes/:id", show)
  router.write("PUT /recipes/:id", revise)
  router.read("GET /recipes/:id/history", show_history)
}

// Only a read of a waiting recipe has `needs_engineer`, which `with_needs` fills in.
pub data RecipeView is Json {
  id: Text,
  author: Text,
  status: Status,
  needs_engineer: Bool? = none,
  revision: Int,
  recipe: Draft,
}

pub fn view(id: Str, recipe: Recipe) -> RecipeView {
  RecipeView {
    id,
    author: recipe.author,
    status: recipe.status,
    revision: recipe.revision,
    recipe: recipe.draft,
  }
}

// The item is a stored recipe, with the `needs_engineer` that this reader should see.
pub spec fn is_shown_to(reader: Person, state: State, item: RecipeView) -> Bool {
  is_staff = reader.rank == Role.reviewer.rank or reader.rank == Role.engineer.rank
  state.recipes.contents().get(item.id) is some(recipe)
    and item.status == recipe.status
    and match item.needs_engineer {
      none => recipe.status is :returned | :released
      some(needs) => recipe.status is :in_review | :referred
        and needs
          == (state.has_chain(item.id)
            or recipe.was_referred
            or (is_staff and state.is_under_referral(item.id)))
    }
}

// What the staff see is what the report says.
pub proof fn the_staff_see_the_report(reader: Person, state: State, item: RecipeView) {
  require is_shown_to(reader, state, item) and reader.may(:review)
  claim if item.needs_engineer is some(needs) and state.recipes.row(item.id) is some(recipe) {
    if report.report_on(state, item.id, recipe) returns current { needs == current.needs_engineer }
  }
}

// Nobody is told that a recipe with a chain to a lock or heater doesn't need the engineer.
pub proof fn no_chain_is_denied(reader: Person, state: State, item: RecipeView) {
  require is_shown_to(reader, state, item) and state.has_chain(item.id)
  claim item.needs_engineer != false
}

// Says of each waiting recipe whether it needs the engineer. It may trace the whole catalog.
pub fn with_needs(state: State, reader: Person, views: [RecipeView]) -> List<RecipeView> {
  claim result.size == views.size and every at, item in result {
    item == RecipeView { ..views[at], needs_engineer: item.needs_engineer }
  }

  claim every at, item in views {
    if state.recipes.row(item.id) is some(recipe) and item == view(item.id, recipe) {
      is_shown_to(reader, state, result[at])
    }
  }

  waiting = views.filter(item => item.status is :in_review | :referred).map(item => item.id)

  // Customers are told nothing of copies, so for them only the recipe's own referral counts.
  referred = if reader.may(:review) {
    state.ids_covered_by_referral(waiting)
  } else {
    Set.of(waiting.filter(id => state.was_referred(id)))
  }

  to_trace = waiting.filter(id => not referred.has(id))
  chained = if to_trace.is_empty() { Set<Text>() } else { state.ids_with_chains(to_trace) }
  views.map(item => {
    if item.status is :returned | :released { return item }
    RecipeView { ..item, needs_engineer: referred.has(item.id) or chained.has(item.id) }
  })
}

// An action with unknown effects or spills can't be traced, so it's refused.
fn require_known_names(state: State, draft: Draft) {
  for at, action in draft.actions {
    if not state.knows(action) { fail unknown_device("actions[{at}]") }
    if not state.knows_place(action.room) { fail unknown_room("actions[{at}].room") }
  }

  if draft.trigger is :device(setting) and not state.knows(setting) {
    fail unknown_device("trigger")
  }

  if not state.knows_place(draft.trigger.room()) { fail unknown_room("trigger.room") }
}

fn unknown_device(field: Str) -> error.Error {
  error.with_field(error.bad_request("no such device or state", code: "unknown_device"), field)
}

fn submit(caller: SignedIn<Text>, request: Request, draft: Draft) -> Response {
  database.write(request, caller, (state, tx) => {
    require_known_names(state, draft)
    id = tx.new_id()
    recipe = Recipe { author: tx.user_id, draft }
    state.recipes.insert(id, recipe)
    state.record(edit tx, id, :submitted)
    Created(view(id, recipe)).respond()
  })
}

fn revise(caller: SignedIn<Text>, request: Request, id: Str, draft: Draft) -> Response {
  database.write(request, caller, (state, tx) => {
    var recipe = access.writer(tx).own_recipe(state, id)
    if recipe.status is not :returned {
      fail error.conflict("only a returned recipe can be revised", code: "wrong_status")
    }

    require_known_names(state, draft)
    recipe.draft = draft
    recipe.revision += 1
    recipe.status = recipe.queue()
    state.recipes.put(id, recipe)
    state.record(edit tx, id, :revised)
    http.json_of(200, view(id, recipe))
  })
}

fn list_own(caller: SignedIn<Text>, request: Request, wanted: Wanted) -> Listing<RecipeView> {
  database.read(request, state => own_recipes(state, access.reader(caller), wanted))
}

fn own_recipes(state: State, reader: Person, wanted: Wanted) -> Listing<RecipeView> {
  claim if succeeds {
    every item in result.items {
      state.recipes.row(item.id) is some(recipe)
        and recipe.author == reader.id
        and item == RecipeView { ..view(item.id, recipe), needs_engineer: item.needs_engineer }
    }
  }

  claim if succeeds {
    every item in result.items { is_shown_to(reader, state, item) }
  }

  own = state.recipes.all_with_key(it => it.author, reader.id)
  page = own.page(wanted.from, wanted.limit, (id, recipe) => view(id, recipe))
  Listing { items: with_needs(state, reader, page.items), next: take page.next }
}

fn show(caller: SignedIn<Text>, request: Request, id: Str) -> RecipeView {
  database.read(request, state => recipe_for(state, access.reader(caller), id))
}

// privacy.stet proves what this and `history_for` keep hidden, so put any new logic in them.
pub fn recipe_for(state: State, reader: Person, id: Str) -> RecipeView {
  claim if succeeds { result.id == id and is_shown_to(reader, state, result) }

  with_needs(state, reader, [view(id, reader.recipe(state, id))])[0]
}

pub data EntryView is Json { step: Step, by: Text, at: Moment, note: Text }

fn entry_view(entry: Entry) -> EntryView {
  EntryView { step: entry.step, by: entry.by, at: entry.at, note: entry.note }
}

fn show_history(
  caller: SignedIn<Text>,
  request: Request,
  id: Str,
  wanted: Wanted,
) -> Listing<EntryView> {
  database.read(request, state => history_for(state, access.reader(caller), id, wanted))
}

pub fn history_for(state: State, reader: Person, id: Str, wanted: Wanted) -> Listing<EntryView> {
  // privacy.stet hides a recipe's row and leaves its history, so it wouldn't see this check go.
  claim if succeeds {
    state.recipes.row(id) is some(recipe)
      and (recipe.author == reader.id
        or reader.rank == Role.reviewer.rank
        or reader.rank == Role.engineer.rank)
  }

  claim if succeeds {
    every item in result.items {
      any key: EntryKey {
        recipe_of(key) == id and state.history.row(key) is some(entry) and item == entry_view(entry)
      }
    }
  }

  _ = reader.recipe(state, id)
  entries = state.history.all().under(id)
  paging.listing(entries.page(wanted.from, wanted.limit, (_, entry) => entry_view(entry)))
}
