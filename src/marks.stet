// The routes for pairs of recipes that are marked incompatible.
import error
import json { Json }
import server/http { Request, Response, Staff }
import server/verbs { Verbs }
import ./access
import ./paging { Listing, Wanted }
import ./state { database, Note }

pub fn add_routes(edit router: http.Router<Text>) {
  router.read("GET /recipes/:id/incompatible", list)
  router.write("DELETE /recipes/:id/incompatible/:other", lift_mark)

  // This visits every copy of both recipes.
  router.with(http.Options { cpu: 5s }, group => {
    group.write("PUT /recipes/:id/incompatible/:other", mark_pair)
  })
}

data MarkView is Json { other: Text, by: Text, at: Moment, note: Text }

fn list(caller: Staff<Text>, request: Request, id: Str, wanted: Wanted) -> Listing<MarkView> {
  reader = access.reader(http.caller_of_staff(caller))
  database.read(request, state => {
    _ = reader.recipe_to_review(state, id)
    page = state.marks.all().under(id).page(wanted.from, wanted.limit, ((_, other), mark) => {
      MarkView { other, by: mark.by, at: mark.at, note: mark.note }
    })

    paging.listing(page)
  })
}

data Reason is Json { note: Note }

fn mark_pair(
  caller: Staff<Text>,
  request: Request,
  id: Str,
  other: Str,
  reason: Reason,
) -> Response {
  database.write(request, caller, (state, tx) => {
    for each_id in [id, other] { _ = access.writer(tx).recipe_to_review(state, each_id) }
    error.check(id != other, "a pair takes two recipes")
    if state.marks.has((id, other)) {
      fail error.conflict("they're marked already", code: "already_marked")
    }

    if state.released_pair(id, other) is some((a, b)) { return both_released(a, b) }
    state.record_mark(edit tx, id, other, reason.note)
    http.empty(204)
  })
}

data Refused is Json { error: Text, message: Text }

// This is a response and not a failure, since a failure's message can't hold an id.
fn both_released(a: Str, b: Str) -> Response {
  message = "{a} and {b} are both in the catalog, so return or refer one first"
  http.json(409, json.encode(Refused { error: "both_released", message }))
}

fn lift_mark(caller: Staff<Text>, request: Request, id: Str, other: Str) -> Response {
  database.write(request, caller, (state, tx) => {
    access.writer(tx).require_right(:lift_mark)
    if not state.marks.has((id, other)) { fail error.not_found() }
    state.lift_mark(edit tx, id, other)
    http.empty(204)
  })
}
