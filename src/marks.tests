import tasks
import server/scenarios
import ./scenes {
  accept, approve, history, lift, log_in, mark, publish, refusal, report, rewrite, send_back,
  submit, with_people, with_plain_devices,
}

with scenarios

test "a mark keeps the second recipe out, whichever it is, until the engineer lifts it" {
  with_people((ann, rita, erin) => {
    (on, off) = (submit(ann, "manual: lamp on"), submit(ann, "manual: lamp off"))
    expect mark(rita, on, off).status() == 204 and mark(rita, off, on).status() == 409

    (first, second) = if each(true, false) { (on, off) } else { (off, on) }
    expect rita.get("/recipes/{second}/incompatible").text_at("items.0.other") == first
    expect approve(rita, first).status() == 200
    expect report(rita, second).text_at("blocked_by.0") == first
    expect refusal(approve(erin, second)) == "409 incompatible"

    rewrite(ann, rita, second, "manual: bell on")
    expect refusal(approve(rita, second)) == "409 incompatible"

    expect lift(rita, on, off).status() == 403
    expect lift(erin, on, off).status() == 204 and lift(erin, on, off).status() == 404
    expect approve(rita, second).status() == 200
  })
}

test "a mark takes a reviewer, and two recipes that aren't both released" {
  with_people((ann, rita, _) => {
    (on, off) = (publish(ann, rita, "manual: lamp on"), publish(ann, rita, "manual: lamp off"))
    expect refusal(mark(rita, on, off)) == "409 both_released"
    expect send_back(rita, off).status() == 200
    expect mark(rita, off, off).status() == 400 and mark(rita, off, "unknown").status() == 404
    expect mark(ann, on, off).status() == 403 and mark(log_in("boss"), on, off).status() == 403
    expect mark(rita, on, off).status() == 204
  })
}

test "of a mark and two approvals at the same time, the last is refused" {
  with_people((ann, rita, _) => {
    ids = [submit(ann, "manual: lamp on"), submit(ann, "manual: bell on")]
    seen = ids.map(id => report(rita, id))
    replies = simulate(only: [], () => tasks.map_index(3, i => {
      if i < 2 { accept(rita, seen[i]) } else { mark(rita, ids[0], ids[1]) }
    }))

    expect replies.count(reply => reply.status() == 409) == 1
    expect replies.count(reply => reply.status() is 200 | 204) == 2
  })
}

test "a pair is marked just once, and a history notes the mark, its lifting and what follows" {
  with_plain_devices((ann, rita, erin) => {
    (a, b) = (submit(ann, "manual: lamp on"), submit(ann, "manual: lamp off"))
    expect mark(rita, a, b, "They flicker").status() == 204
    expect refusal(mark(rita, b, a)) == "409 already_marked"
    listed = rita.get("/recipes/{b}/incompatible")
    expect listed.int_at("items.size") == 1 and listed.text_at("items.0.other") == a
    expect listed.text_at("items.0.note") == "They flicker"

    expect lift(erin, a, b).status() == 204
    sent =
      json.object().put("fingerprint", report(rita, a).text_at("fingerprint")).put("note", "Fine")
    expect rita.post("/recipes/{a}/approve", sent.finish()).status() == 200
    expect erin.put("/devices/lamp", `{"kind":"heater","states":{"on":[],"off":[]}}`).status()
      == 200
    expect history(ann, a).map(entry => "{entry.step.name}: {entry.note}") == [
      "submitted: ",
      "marked: Incompatible with {b}.",
      "unmarked: No longer incompatible with {b}.",
      "approved: Fine",
      "recalled: The description of lamp has changed.",
    ]
  })
}
