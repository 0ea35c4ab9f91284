import json
import tasks
import server/scenarios { TestClient }
import ./scenes {
  accept, approve, hire, log_in, publish, revise, send_back, send_on, sign_up, status_of, submit,
  mark, with_plain_devices, with_rooms, with_server,
}

with scenarios

test "an indirect chain to a lock needs the engineer" {
  with_server(() => {
    (ann, rita, erin) = (sign_up("ann"), hire("rita", :reviewer), log_in("erin"))
    middle = publish(ann, rita, "light rises: vacuum on")
    last = publish(ann, erin, "motion rises: door unlocked")
    first = submit(ann, "manual: lamp on")

    seen = scenes.report(rita, first)
    expect seen.json_at("needs_engineer") == "true"
    expect seen.json_at("links.0.triggers") == json.encode([middle])
    expect seen.json_at("warnings.0.recipes") == json.encode([first, middle, last])
    expect accept(rita, seen).text_at("error") == "needs_engineer"
    expect accept(erin, seen).text_at("status") == "released"
    expect ann.get("/recipes/{first}/history").text_at("items.1.step") == "approved"
  })
}

test "a released recipe's history says when it gains a chain, and not when it gains a second" {
  with_plain_devices(() => {
    (ann, rita, erin) = (sign_up("ann"), hire("rita", :reviewer), log_in("erin"))
    (p, q) = (publish(erin, rita, "manual: lamp on"), publish(ann, rita, "lamp on: fan on"))
    r = publish(ann, erin, "fan on: door unlocked")
    entry =
      (erin.get("/recipes/{p}").text_at("author"), "Now reaches a lock or heater through {r}.")
    for id in [p, q] {
      expect status_of(rita, id) == "released" and scenes.gained_chains(rita, id) == [entry]
    }

    s = publish(ann, erin, "lamp on: door locked")
    expect [p, q, r, s].map(id => scenes.gained_chains(rita, id).size) == [1, 1, 0, 0]
  })
}

test "a referred recipe needs the engineer, even once it's revised" {
  with_server(() => {
    (ann, rita, erin) = (sign_up("ann"), hire("rita", :reviewer), log_in("erin"))
    id = submit(ann, "manual: lamp on")
    expect send_on(rita, id).status() == 200
    expect approve(rita, id).text_at("error") == "needs_engineer"
    expect send_back(rita, id).status() == 200
      and revise(ann, id, "manual: bell on").status() == 200
    expect approve(rita, id).text_at("error") == "needs_engineer"
    expect approve(erin, id).status() == 200
  })
}

test "an approval that's sent again doesn't undo a referral" {
  with_server(() => {
    (ann, rita, erin) = (sign_up("ann"), hire("rita", :reviewer), log_in("erin"))
    id = submit(ann, "manual: door unlocked")
    seen = scenes.report(erin, id)
    expect accept(erin, seen).status() == 200 and send_on(rita, id).status() == 200

    again = accept(erin, seen)
    expect status_of(ann, id) == "referred"
    expect again.text_at("error") == "report_changed"

    current = scenes.report(erin, id)
    expect current.json_at("referrals") == `["Please look again."]`
    expect accept(erin, current).text_at("status") == "released"
  })
}

test "a copy of a referred recipe needs the engineer, who has to be shown the referral" {
  with_plain_devices(() => {
    (ann, rita, erin) = (sign_up("ann"), hire("rita", :reviewer), log_in("erin"))
    (a, c) = (submit(ann, "manual: fan on"), submit(sign_up("bo"), "manual: fan on"))
    first = scenes.report(rita, c)
    expect rita.post("/recipes/{a}/refer", `{"note":"Overheats"}`).status() == 200
    expect send_back(rita, a).status() == 200 and status_of(rita, c) == "in_review"

    current = scenes.report(rita, c)
    (refused, stale) = (accept(rita, current), accept(erin, first))
    expect refused.status() == 403 and refused.text_at("error") == "needs_engineer"
    expect stale.status() == 409 and stale.text_at("error") == "report_changed"
    expect current.json_at("needs_engineer") == "true" and current.json_at("referrals") == "[]"
    expect current.json_at("copies")
      == `[{"id":"` + a + `","status":"returned","referrals":["Overheats"]}]`
    expect accept(erin, current).status() == 200
  })
}

test "moving a recipe to other rooms escapes no referral" {
  with_rooms(() => {
    (ann, rita) = (sign_up("ann"), hire("rita", :reviewer))
    for (referred, moved) in [
      ("manual: fan on@den", "manual: fan on@hall, fan on@attic"),
      ("lamp on@den: bell on", "lamp on: bell on@den"),
      ("light rises@den: bell on", "light rises@hall: bell on"),
    ] {
      expect send_on(rita, submit(ann, referred)).status() == 200
      refused = approve(rita, submit(ann, moved))
      expect refused.status() == 403 and refused.text_at("error") == "needs_engineer"
    }
  })
}

test "a referral covers the copies of a recipe as it was referred, whenever they were submitted" {
  with_plain_devices(() => {
    (ann, rita) = (sign_up("ann"), hire("rita", :reviewer))
    (a, c) = (submit(ann, "manual: fan on"), submit(sign_up("bo"), "manual: fan on"))
    expect send_on(rita, a).status() == 200 and send_back(rita, a).status() == 200
    expect revise(ann, a, "manual: bell on").status() == 200
    expect approve(rita, submit(ann, "manual: bell on")).status() == 200
    expect scenes.report(rita, c).text_at("copies.0.id") == a and approve(rita, c).status() == 403
  })
}

test "a report lists released, marked and referred copies, but only their referrals outdate it" {
  with_plain_devices(() => {
    (ann, rita, erin) = (sign_up("ann"), hire("rita", :reviewer), log_in("erin"))
    ids = List.filled_by(6, _ => submit(ann, "manual: fan on"))
    [released, referred, marked, later, _untouched, id] = ids else panic("there are six")
    expect approve(rita, released).status() == 200 and send_on(rita, referred).status() == 200
    expect status_of(ann, released) == "released"

    seen = scenes.report(erin, id)
    expect send_back(rita, referred).status() == 200 and approve(erin, later).status() == 200
    expect mark(rita, marked, submit(ann, "manual: fan off")).status() == 204
    current = scenes.report(erin, id)
    expect current.int_at("copies.size") == 4
    expect List.filled_by(4, i => current.text_at("copies.{i}.id"))
      == [released, referred, marked, later]
    expect accept(erin, seen).status() == 200
  })
}

test "nobody approves their own recipe, a returned one, or a revision that they haven't seen" {
  with_server(() => {
    (rita, erin) = (hire("rita", :reviewer), log_in("erin"))
    id = submit(erin, "manual: lamp on")
    seen = scenes.report(rita, id)
    expect accept(erin, seen).text_at("error") == "own_recipe"
    for client in [sign_up("ann"), log_in("boss")] {
      expect accept(client, seen).status() == 403 and scenes.report(client, id).status() == 403
    }

    expect send_back(erin, id).status() == 200
    expect accept(rita, seen).text_at("error") == "wrong_status"
    expect revise(erin, id, "manual:  lamp on").status() == 200  // Only its title changes.
    expect accept(rita, seen).text_at("error") == "report_changed"
  })
}

// It finds the routes by itself, so it also tries any that's added later.
test "no route releases a recipe without the fingerprint of its current report" {
  with_plain_devices(() => {
    (ann, rita) = (sign_up("ann"), hire("rita", :reviewer))
    staff = if each(true, false) { rita } else { log_in("erin") }

    // Each route gets a copy of its own, since some take it out of the queue. Referring and logging
    // out come last, or they'd have the later routes refuse for another reason.
    routes = scenarios.served_routes()
      .sorted_by(((_, path)) => (path == "/logout", path.ends_with("/refer")))
    seen = routes.map(_ => scenes.report(rita, submit(ann, "fan on: lamp on")))
    first = scenes.report(rita, submit(ann, "lamp on: fan on"))
    expect (seen + [first]).all(one => one.json_at("warnings") == "[]")
    expect accept(rita, first).status() == 200

    refused = accept(staff, seen[0])
    expect refused.status() == 409 and refused.text_at("error") == "report_changed"
    expect scenes.report(rita, seen[0].text_at("id")).text_at("warnings.0.kind") == "possible_loop"

    for at, (method, pattern) in routes {
      id = seen[at].text_at("id")
      stale = json.object().put("fingerprint", seen[at].text_at("fingerprint")).finish()
      for path in scenarios.fill_in_path(pattern, [id]) {
        for body in ["", `{}`, `{"fingerprint":""}`, stale, scenes.reason] {
          _ = staff.call(method, path, if method == "GET" { "" } else { body })
          expect status_of(ann, id) != "released"
        }
      }
    }
  })
}

// Two people read their reports, and then approve at the same time. Returns the two ids, the
// winner's first.
fn race(ann: TestClient, staff: [TestClient], words: [Str]) -> (Text, Text) {
  ids = words.map(each_one => submit(ann, each_one))
  seen = List.filled_by(2, i => scenes.report(staff[i], ids[i]))
  replies = simulate(only: [], () => tasks.map_index(2, i => accept(staff[i], seen[i])))
  winner = if replies[0].status() == 200 { 0 } else { 1 }
  expect status_of(ann, ids[winner]) == "released"
    and status_of(ann, ids[1 - winner]) == "in_review"
  expect replies[1 - winner].text_at("error") == "report_changed"
  (ids[winner], ids[1 - winner])
}

test "of two parallel approvals that make a loop, the second has to see it first" {
  with_server(() => {
    staff = [hire("rita", :reviewer), hire("rob", :reviewer)]
    (first, second) =
      race(sign_up("ann"), staff, ["motion rises: lamp on", "light rises: vacuum on"])
    seen = scenes.report(staff[0], second)
    expect seen.json_at("warnings.0.shortest") == json.encode([second, first, second])
    expect accept(staff[0], seen).status() == 200
  })
}

test "of two parallel approvals that make a chain, the second needs the engineer" {
  with_server(() => {
    staff = [hire("rita", :reviewer), log_in("erin")]
    (first, second) = race(sign_up("ann"), staff, ["manual: lamp on", "light rises: heater on"])
    expect approve(staff[0], second).text_at("error") == "needs_engineer"
    expect scenes.report(staff[1], second).contains(first)
    expect approve(staff[1], second).status() == 200
  })
}

test "a referral stands, whichever comes first of it and an approval at the same time" {
  with_server(() => {
    (ann, rita, rob) = (sign_up("ann"), hire("rita", :reviewer), hire("rob", :reviewer))
    approver = if each(true, false) { log_in("erin") } else { rob }
    id = submit(ann, "manual: lamp on")
    seen = scenes.report(approver, id)
    replies = simulate(only: [], () => tasks.map_index(2, i => {
      if i == 0 { send_on(rita, id) } else { accept(approver, seen) }
    }))

    expect replies[0].status() == 200 and status_of(ann, id) == "referred"
  })
}

test "parallel approvals are both released if their link raises no warning" {
  with_server(() => {
    (ann, rita) = (sign_up("ann"), hire("rita", :reviewer))
    seen = ["manual: lamp on", "light rises: bell on"].map(
      words => scenes.report(rita, submit(ann, words))
    )
    expect simulate(only: [], () => tasks.map_index(2, i => accept(rita, seen[i]).status()))
      == [200, 200]
  })
}

test "whatever fails, an acknowledged approval is kept, and a loop isn't released unseen" {
  with_server(() => {
    (ann, rita) = (sign_up("ann"), hire("rita", :reviewer))
    ids = [submit(ann, "motion rises: lamp on"), submit(ann, "light rises: vacuum on")]
    seen = ids.map(id => scenes.report(rita, id))
    clients = ids.map(id => rita.with_header("idempotency-key", id))
    replies = simulate(() => tasks.map_index(2, i => accept(clients[i], seen[i])))
    for i, reply in replies {
      if reply.end is :status(200) { expect status_of(ann, ids[i]) == "released" }
    }

    // Neither can be sure of what happened, so both try again.
    retries = tasks.map_index(2, i => accept(clients[i], seen[i]).status())
    expect retries.sorted() == [200, 409]
    for i, id in ids {
      is_released = retries[i] == 200
      expect (status_of(ann, id) == "released") == is_released
      expect ann.get("/recipes/{id}/history").int_at("items.size")
        == if is_released { 2 } else { 1 }
    }
  })
}

test "the refusals of an approval have an order" {
  with_plain_devices(() => {
    (ann, rita, erin) = (sign_up("ann"), hire("rita", :reviewer), log_in("erin"))
    rob = hire("rob", :reviewer)
    (a, b) = (submit(rob, "manual: door unlocked"), publish(ann, rita, "manual: lamp on"))
    expect mark(rita, a, b).status() == 204

    (path, wrong) = ("/recipes/{a}/approve", `{"fingerprint":"x"}`)
    expect scenes.refusal(rob.post(path, wrong)) == "403 own_recipe"
    expect scenes.refusal(rita.post(path, wrong)) == "409 incompatible"
    expect erin.delete("/recipes/{a}/incompatible/{b}").status() == 204
    expect scenes.refusal(rita.post(path, wrong)) == "409 report_changed"
    expect scenes.refusal(approve(rita, a)) == "403 needs_engineer"
    expect send_back(rita, a).status() == 200
    expect scenes.refusal(rob.post(path, wrong)) == "409 wrong_status"
  })
}
