// The routes by which reviewers and the safety engineer decide on recipes.
import error
import json { Json }
import server/http { Request, Response, Staff }
import server/verbs { Verbs }
import ./access { Person }
import ./approval
import ./consent { Approval }
import ./paging { Listing, Wanted }
import ./report { Report }
import ./state { database, Note, Recipe, State, Status }
import ./views { RecipeView }

pub fn add_routes(edit router: http.Router<Text>) {
  router.read("GET /queue", list_queue)
  router.write("POST /recipes/:id/return", return_to_author)
  router.write("POST /recipes/:id/refer", refer_to_engineer)

  // These two trace the whole catalog, which takes an approval about 5 s at worst, over 20 rooms.
  router.with(http.Options { cpu: 15s, memory: 1 << 30 }, group => {
    group.read("GET /recipes/:id/report", show_report)
    group.write("POST /recipes/:id/approve", approve)
  })
}

data Filter is http.Query { status: Status = :in_review }

fn list_queue(
  caller: Staff<Text>,
  request: Request,
  filter: Filter,
  wanted: Wanted,
) -> Listing<RecipeView> {
  reader = access.reader(http.caller_of_staff(caller))
  reader.require_right(:review)
  database.read(request, state => queue_for(state, reader, filter.status, wanted))
}

fn queue_for(state: State, reader: Person, status: Status, wanted: Wanted) -> Listing<RecipeView> {
  claim if succeeds {
    every item in result.items { views.is_shown_to(reader, state, item) }
  }

  queue = state.recipes.all_with_key(it => it.status, status.name)
  page = queue.page(wanted.from, wanted.limit, (id, recipe) => views.view(id, recipe))
  Listing { items: views.with_needs(state, reader, page.items), next: take page.next }
}

// `revision` is the one that its sender read, if they say.
data ReturnOrReferral is Json { note: Note, revision: Int? = none }

fn recipe_at_revision(state: State, reviewer: Person, id: Str, sent: ReturnOrReferral) -> Recipe {
  recipe = reviewer.recipe_to_review(state, id)
  if sent.revision is some(revision) and revision != recipe.revision {
    fail error.conflict("that isn't its present revision, so read it again", code: "wrong_revision")
  }

  recipe
}

fn return_to_author(
  caller: Staff<Text>,
  request: Request,
  id: Str,
  sent: ReturnOrReferral,
) -> Response {
  database.write(request, caller, (state, tx) => {
    var recipe = recipe_at_revision(state, access.writer(tx), id, sent)
    if recipe.status is :returned {
      fail error.conflict("it's returned already", code: "wrong_status")
    }

    recipe.status = :returned
    state.recipes.put(id, recipe)
    state.record(edit tx, id, :returned, sent.note)
    http.json_of(200, views.view(id, recipe))
  })
}

fn refer_to_engineer(
  caller: Staff<Text>,
  request: Request,
  id: Str,
  sent: ReturnOrReferral,
) -> Response {
  database.write(request, caller, (state, tx) => {
    var recipe = recipe_at_revision(state, access.writer(tx), id, sent)
    if recipe.status is :returned | :referred {
      fail error.conflict("it's with its author or the engineer already", code: "wrong_status")
    }

    recipe.status = :referred
    recipe.was_referred = true
    state.recipes.put(id, recipe)
    state.record_referral(edit tx, id, sent.note)
    http.json_of(200, views.view(id, recipe))
  })
}

fn show_report(caller: Staff<Text>, request: Request, id: Str) -> Report {
  reader = access.reader(http.caller_of_staff(caller))
  database.read(request, state => report.report_on(state, id, reader.recipe_to_review(state, id)))
}

fn approve(caller: Staff<Text>, request: Request, id: Str, sent: Approval) -> Response {
  database.write(request, caller, (state, tx) => {
    spec before = state
    released = approval.release(edit state, access.writer(tx), id, sent)
    state.record(edit tx, id, :approved, sent.note else "")
    state.record_gains(edit tx, released.gained_chains, id)

    // These two show the store's rules that every gain was recorded.
    prove every other: Text {
      released.gained_chains.has(other) == state.gives_chain(before, other)
    }

    prove every other in released.gained_chains { state.records_gain(before, other, tx.user_id) }
    http.json_of(200, views.view(id, released.recipe))
  })
}
