import tasks
import server/scenarios
import ./scenes {
  accept, approve, history, lift, log_in, mark, publish, refusal, report, revise, rewrite,
  send_back, sign_up, status_of, submit, with_people, with_plain_devices, with_rooms,
}

with scenarios

test "a mark keeps the second recipe out, whichever it is, until the engineer lifts it" {
  with_people((ann, rita, erin) => {
    (on, off) = (submit(ann, "manual: lamp on"), submit(ann, "manual: lamp off"))
    expect mark(rita, on, off).status() == 204 and mark(rita, off, on).status() == 409

    (first, second) = if each(true, false) { (on, off) } else { (off, on) }
    expect rita.get("/recipes/{second}/incompatible").text_at("items.0.other") == first
    expect approve(rita, first).status() == 200
    expect report(rita, second).text_at("blocked_by.0") == first
    expect refusal(approve(erin, second)) == "409 incompatible"

    rewrite(ann, rita, second, "manual: bell on")
    expect refusal(approve(rita, second)) == "409 incompatible"

    expect lift(rita, on, off).status() == 403
    expect lift(erin, on, off).status() == 204 and lift(erin, on, off).status() == 404
    expect approve(rita, second).status() == 200
  })
}

test "a mark takes a reviewer, and two recipes that aren't both released" {
  with_people((ann, rita, _) => {
    (on, off) = (publish(ann, rita, "manual: lamp on"), publish(ann, rita, "manual: lamp off"))
    expect refusal(mark(rita, on, off)) == "409 both_released"
    expect send_back(rita, off).status() == 200
    expect mark(rita, off, off).status() == 400 and mark(rita, off, "unknown").status() == 404
    expect mark(ann, on, off).status() == 403 and mark(log_in("boss"), on, off).status() == 403
    expect mark(rita, on, off).status() == 204
  })
}

test "of a mark and two approvals at the same time, the last is refused" {
  with_people((ann, rita, _) => {
    ids = [submit(ann, "manual: lamp on"), submit(ann, "manual: bell on")]
    seen = ids.map(id => report(rita, id))
    replies = simulate(only: [], () => tasks.map_index(3, i => {
      if i < 2 { accept(rita, seen[i]) } else { mark(rita, ids[0], ids[1]) }
    }))

    expect replies.count(reply => reply.status() == 409) == 1
    expect replies.count(reply => reply.status() is 200 | 204) == 2
  })
}

test "a mark keeps out a copy, whatever its order, repeats or author, but not a near match" {
  with_plain_devices((ann, rita, erin) => {
    (a, b) = (submit(ann, "manual: lamp on, fan on"), submit(ann, "manual: lamp off"))
    expect mark(rita, a, b).status() == 204 and approve(rita, b).status() == 200

    c = submit(sign_up("bo"), "manual: fan on, lamp on, fan on")
    expect refusal(approve(erin, c)) == "409 incompatible"
    expect report(rita, c).json_at("blocked_by") == json.encode([b])
    for words in ["manual: lamp on", "bell on: lamp on, fan on"] { _ = publish(ann, rita, words) }

    // The mark is listed, recorded and lifted only on its own two recipes.
    expect rita.get("/recipes/{c}/incompatible").int_at("items.size") == 0
    expect rita.get("/recipes/{c}/history").int_at("items.size") == 1
    expect lift(erin, c, b).status() == 404
    expect lift(erin, a, b).status() == 204
    expect approve(rita, c).status() == 200
  })
}

test "a mark keeps copies of its two recipes apart, even if they're approved at the same time" {
  with_plain_devices((ann, rita, _) => {
    (a, b) = (submit(ann, "manual: lamp on"), submit(ann, "manual: lamp off"))
    copies = [submit(ann, "manual: lamp on"), submit(ann, "manual: lamp off")]
    expect mark(rita, a, b).status() == 204

    seen = copies.map(id => report(rita, id))
    are_parallel = each(false, true)
    replies = if are_parallel {
      simulate(only: [], () => tasks.map_index(2, i => accept(rita, seen[i])))
    } else {
      seen.map(one => accept(rita, one))
    }

    loser = if are_parallel and replies[1].status() == 200 { 0 } else { 1 }
    expect replies[1 - loser].status() == 200
    for refused in [replies[loser], approve(rita, copies[loser])] {
      expect refusal(refused) == "409 incompatible"
    }
  })
}

test "a mark that would cover two released recipes is refused, and the reply names them" {
  with_plain_devices((ann, rita, _) => {
    a = submit(ann, "manual: lamp on")
    (a2, b) = (publish(ann, rita, "manual: lamp on"), publish(ann, rita, "manual: lamp off"))
    refused = mark(rita, a, b)
    expect refusal(refused) == "409 both_released"
    expect [a2, b].all(id => refused.text_at("message").contains(id))

    // A mark on two copies pairs each copy with every other, and none with itself.
    expect mark(rita, a, a2).status() == 204
    expect report(rita, a2).json_at("blocked_by") == "[]"
    expect report(rita, submit(ann, "manual: lamp on")).json_at("blocked_by") == json.encode([a2])
  })
}

test "a revision brings no released recipe under a mark" {
  with_plain_devices((ann, rita, _) => {
    (b, d) = (publish(ann, rita, "manual: lamp off"), publish(ann, rita, "manual: bell on"))
    a = submit(ann, "manual: lamp on")
    expect mark(rita, a, b).status() == 204 and send_back(rita, a).status() == 200
    expect revise(ann, a, "manual: bell on").status() == 200
    expect [b, d].all(id => status_of(ann, id) == "released")
    expect report(rita, d).json_at("blocked_by") == "[]"
    expect refusal(approve(rita, submit(ann, "manual: lamp on"))) == "409 incompatible"

    // So either can leave the catalog, and go back beside the other.
    for (id, words) in [(d, "manual: bell on"), (b, "manual: lamp off")] {
      rewrite(ann, rita, id, words)
      expect approve(rita, id).status() == 200
    }
  })
}

test "moving a recipe to another room escapes no mark" {
  with_rooms((ann, rita, _) => {
    (a, b) = (submit(ann, "manual: lamp on@den"), submit(ann, "manual: lamp off@den"))
    expect mark(rita, a, b).status() == 204 and approve(rita, b).status() == 200

    seen = report(rita, submit(ann, "manual: lamp on@hall"))
    expect seen.json_at("warnings") == "[]" and seen.json_at("blocked_by") == json.encode([b])
    expect refusal(accept(rita, seen)) == "409 incompatible"
  })
}

test "a pair is marked just once, and a history notes the mark, its lifting and what follows" {
  with_plain_devices((ann, rita, erin) => {
    (a, b) = (submit(ann, "manual: lamp on"), submit(ann, "manual: lamp off"))
    expect mark(rita, a, b, "They flicker").status() == 204
    expect refusal(mark(rita, b, a)) == "409 already_marked"
    listed = rita.get("/recipes/{b}/incompatible")
    expect listed.int_at("items.size") == 1 and listed.text_at("items.0.other") == a
    expect listed.text_at("items.0.note") == "They flicker"

    expect lift(erin, a, b).status() == 204
    sent =
      json.object().put("fingerprint", report(rita, a).text_at("fingerprint")).put("note", "Fine")
    expect rita.post("/recipes/{a}/approve", sent.finish()).status() == 200
    expect erin.put("/devices/lamp", `{"kind":"heater","states":{"on":[],"off":[]}}`).status()
      == 200
    expect history(ann, a).map(entry => "{entry.step.name}: {entry.note}") == [
      "submitted: ",
      "marked: Incompatible with {b}.",
      "unmarked: No longer incompatible with {b}.",
      "approved: Fine",
      "recalled: The description of lamp has changed.",
    ]
  })
}
