import json
import tasks
import server/scenarios { TestClient }
import ./scenes {
  accept, approve, gained_chains, hire, lift, log_in, mark, note_body, publish, refer, refusal,
  report, revise, rewrite, send_back, status_of, submit, with_people, with_plain_devices,
}

with scenarios

test "an indirect chain to a lock needs the engineer" {
  with_people((ann, rita, erin) => {
    middle = publish(ann, rita, "light rises: vacuum on")
    last = publish(ann, erin, "motion rises: door unlocked")
    first = submit(ann, "manual: lamp on")

    seen = report(rita, first)
    expect seen.json_at("needs_engineer") == "true"
    expect seen.json_at("links.0.triggers") == json.encode([middle])
    expect seen.json_at("warnings.0.recipes") == json.encode([first, middle, last])
    expect refusal(accept(rita, seen)) == "403 needs_engineer"
    expect accept(erin, seen).text_at("status") == "released"
    expect ann.get("/recipes/{first}/history").text_at("items.1.step") == "approved"
  })
}

test "a released recipe's history says when it gains a chain, and not when it gains a second" {
  with_plain_devices((ann, rita, erin) => {
    (p, q) = (publish(erin, rita, "manual: lamp on"), publish(ann, rita, "lamp on: fan on"))
    r = publish(ann, erin, "fan on: door unlocked")
    entry =
      (erin.get("/recipes/{p}").text_at("author"), "Now reaches a lock or heater through {r}.")
    for id in [p, q] {
      expect status_of(rita, id) == "released" and gained_chains(rita, id) == [entry]
    }

    s = publish(ann, erin, "lamp on: door locked")
    expect [p, q, r, s].map(id => gained_chains(rita, id).size) == [1, 1, 0, 0]
  })
}

test "a referred recipe needs the engineer, even once it's revised" {
  with_people((ann, rita, erin) => {
    id = submit(ann, "manual: lamp on")
    expect refer(rita, id).status() == 200
    expect refusal(approve(rita, id)) == "403 needs_engineer"
    rewrite(ann, rita, id, "manual: bell on")
    expect refusal(approve(rita, id)) == "403 needs_engineer"
    expect approve(erin, id).status() == 200
  })
}

test "an approval that's sent again doesn't undo a referral" {
  with_people((ann, rita, erin) => {
    id = submit(ann, "manual: door unlocked")
    seen = report(erin, id)
    expect accept(erin, seen).status() == 200 and refer(rita, id).status() == 200

    again = accept(erin, seen)
    expect status_of(ann, id) == "referred"
    expect refusal(again) == "409 report_changed"

    current = report(erin, id)
    expect current.json_at("referrals") == `["Please look again."]`
    expect accept(erin, current).text_at("status") == "released"
  })
}

test "nobody approves their own recipe, a returned one, or a revision that they haven't seen" {
  with_people((ann, rita, erin) => {
    id = submit(erin, "manual: lamp on")
    seen = report(rita, id)
    expect refusal(accept(erin, seen)) == "403 own_recipe"
    for client in [ann, log_in("boss")] {
      expect accept(client, seen).status() == 403 and report(client, id).status() == 403
    }

    expect send_back(erin, id).status() == 200
    expect refusal(accept(rita, seen)) == "409 wrong_status"
    expect revise(erin, id, "manual:  lamp on").status() == 200  // Only its title changes.
    expect refusal(accept(rita, seen)) == "409 report_changed"
  })
}

// It finds the routes by itself, so it also tries any that's added later.
test "no route releases a recipe without the fingerprint of its current report" {
  with_plain_devices((ann, rita, erin) => {
    staff = if each(true, false) { rita } else { erin }

    // Each route gets a copy of its own, since some take it out of the queue. Referring and logging
    // out come last, or they'd have the later routes refuse for another reason.
    routes = scenarios.served_routes()
      .sorted_by(((_, path)) => (path == "/logout", path.ends_with("/refer")))
    seen = routes.map(_ => report(rita, submit(ann, "fan on: lamp on")))
    first = report(rita, submit(ann, "lamp on: fan on"))
    expect (seen + [first]).all(one => one.json_at("warnings") == "[]")
    expect accept(rita, first).status() == 200

    expect refusal(accept(staff, seen[0])) == "409 report_changed"
    expect report(rita, seen[0].text_at("id")).text_at("warnings.0.kind") == "possible_loop"

    for at, (method, pattern) in routes {
      id = seen[at].text_at("id")
      stale = json.object().put("fingerprint", seen[at].text_at("fingerprint")).finish()
      for path in scenarios.fill_in_path(pattern, [id]) {
        for body in ["", `{}`, `{"fingerprint":""}`, stale, note_body()] {
          _ = staff.call(method, path, if method == "GET" { "" } else { body })
          expect status_of(ann, id) != "released"
        }
      }
    }
  })
}

// Two people read their reports, and then approve at the same time. Returns the two ids, the
// winner's first.
fn race(ann: TestClient, staff: [TestClient], words: [Str]) -> (Text, Text) {
  ids = words.map(each_one => submit(ann, each_one))
  seen = List.filled_by(2, i => report(staff[i], ids[i]))
  replies = simulate(only: [], () => tasks.map_index(2, i => accept(staff[i], seen[i])))
  winner = if replies[0].status() == 200 { 0 } else { 1 }
  expect status_of(ann, ids[winner]) == "released"
    and status_of(ann, ids[1 - winner]) == "in_review"
  expect refusal(replies[1 - winner]) == "409 report_changed"
  (ids[winner], ids[1 - winner])
}

test "of two parallel approvals that make a loop, the second has to see it first" {
  with_people((ann, rita, _) => {
    staff = [rita, hire("rob", :reviewer)]
    (first, second) = race(ann, staff, ["motion rises: lamp on", "light rises: vacuum on"])
    seen = report(staff[0], second)
    expect seen.json_at("warnings.0.shortest") == json.encode([second, first, second])
    expect accept(staff[0], seen).status() == 200
  })
}

test "of two parallel approvals that make a chain, the second needs the engineer" {
  with_people((ann, rita, erin) => {
    staff = [rita, erin]
    (first, second) = race(ann, staff, ["manual: lamp on", "light rises: heater on"])
    expect refusal(approve(staff[0], second)) == "403 needs_engineer"
    expect report(staff[1], second).contains(first)
    expect approve(staff[1], second).status() == 200
  })
}

test "a referral stands, whichever comes first of it and an approval at the same time" {
  with_people((ann, rita, erin) => {
    rob = hire("rob", :reviewer)
    approver = if each(true, false) { erin } else { rob }
    id = submit(ann, "manual: lamp on")
    seen = report(approver, id)
    replies = simulate(only: [], () => tasks.map_index(2, i => {
      if i == 0 { refer(rita, id) } else { accept(approver, seen) }
    }))

    expect replies[0].status() == 200 and status_of(ann, id) == "referred"
  })
}

test "parallel approvals are both released if their link raises no warning" {
  with_people((ann, rita, _) => {
    seen =
      ["manual: lamp on", "light rises: bell on"].map(words => report(rita, submit(ann, words)))
    expect simulate(only: [], () => tasks.map_index(2, i => accept(rita, seen[i]).status()))
      == [200, 200]
  })
}

test "whatever fails, an acknowledged approval is kept, and a loop isn't released unseen" {
  with_people((ann, rita, _) => {
    ids = [submit(ann, "motion rises: lamp on"), submit(ann, "light rises: vacuum on")]
    seen = ids.map(id => report(rita, id))
    clients = ids.map(id => rita.with_header("idempotency-key", id))
    replies = simulate(() => tasks.map_index(2, i => accept(clients[i], seen[i])))
    for i, reply in replies {
      if reply.end is :status(200) { expect status_of(ann, ids[i]) == "released" }
    }

    // Neither can be sure of what happened, so both try again.
    retries = tasks.map_index(2, i => accept(clients[i], seen[i]).status())
    expect retries.sorted() == [200, 409]
    for i, id in ids {
      is_released = retries[i] == 200
      expect (status_of(ann, id) == "released") == is_released
      expect ann.get("/recipes/{id}/history").int_at("items.size")
        == if is_released { 2 } else { 1 }
    }
  })
}

test "the refusals of an approval have an order" {
  with_plain_devices((ann, rita, erin) => {
    rob = hire("rob", :reviewer)
    (a, b) = (submit(rob, "manual: door unlocked"), publish(ann, rita, "manual: lamp on"))
    expect mark(rita, a, b).status() == 204

    (path, wrong) = ("/recipes/{a}/approve", `{"fingerprint":"x"}`)
    expect refusal(rob.post(path, wrong)) == "403 own_recipe"
    expect refusal(rita.post(path, wrong)) == "409 incompatible"
    expect lift(erin, a, b).status() == 204
    expect refusal(rita.post(path, wrong)) == "409 report_changed"
    expect refusal(approve(rita, a)) == "403 needs_engineer"
    expect send_back(rita, a).status() == 200
    expect refusal(rob.post(path, wrong)) == "409 wrong_status"
  })
}
