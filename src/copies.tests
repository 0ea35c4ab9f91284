// What a mark or a referral covers besides its own recipe, before and after that one is revised.
import json
import tasks
import server/scenarios { TestClient, start }
import ./scenes {
  ListedCopy, accept, approve, copies_in, lift, mark, publish, refer, refusal, report, revise,
  rewrite, send_back, sign_up, status_of, submit, with_plain_devices, with_rooms,
}

with scenarios

// ## Marks

test "a mark keeps out a copy, whatever its order, repeats or author, but not a near match" {
  with_plain_devices((ann, rita, erin) => {
    (a, b) = (submit(ann, "manual: lamp on, fan on"), submit(ann, "manual: lamp off"))
    expect mark(rita, a, b).status() == 204 and approve(rita, b).status() == 200

    c = submit(sign_up("bo"), "manual: fan on, lamp on, fan on")
    expect refusal(approve(erin, c)) == "409 incompatible"
    expect report(rita, c).json_at("blocked_by") == json.encode([b])
    for words in ["manual: lamp on", "bell on: lamp on, fan on"] { _ = publish(ann, rita, words) }

    // The mark is listed, recorded and lifted only on its own two recipes.
    expect rita.get("/recipes/{c}/incompatible").int_at("items.size") == 0
    expect rita.get("/recipes/{c}/history").int_at("items.size") == 1
    expect lift(erin, c, b).status() == 404
    expect lift(erin, a, b).status() == 204
    expect approve(rita, c).status() == 200
  })
}

test "a mark keeps copies of its two recipes apart, even if they're approved at the same time" {
  with_plain_devices((ann, rita, _) => {
    (a, b) = (submit(ann, "manual: lamp on"), submit(ann, "manual: lamp off"))
    copies = [submit(ann, "manual: lamp on"), submit(ann, "manual: lamp off")]
    expect mark(rita, a, b).status() == 204

    seen = copies.map(id => report(rita, id))
    are_parallel = each(false, true)
    replies = if are_parallel {
      simulate(only: [], () => tasks.map_index(2, i => accept(rita, seen[i])))
    } else {
      seen.map(one => accept(rita, one))
    }

    loser = if are_parallel and replies[1].status() == 200 { 0 } else { 1 }
    expect replies[1 - loser].status() == 200
    for refused in [replies[loser], approve(rita, copies[loser])] {
      expect refusal(refused) == "409 incompatible"
    }
  })
}

test "a mark that would cover two released recipes is refused, and the reply names them" {
  with_plain_devices((ann, rita, _) => {
    a = submit(ann, "manual: lamp on")
    (a2, b) = (publish(ann, rita, "manual: lamp on"), publish(ann, rita, "manual: lamp off"))
    refused = mark(rita, a, b)
    expect refusal(refused) == "409 both_released"
    expect [a2, b].all(id => refused.text_at("message").contains(id))

    // A mark on two copies pairs each copy with every other, and none with itself.
    expect mark(rita, a, a2).status() == 204
    expect report(rita, a2).json_at("blocked_by") == "[]"
    expect report(rita, submit(ann, "manual: lamp on")).json_at("blocked_by") == json.encode([a2])
  })
}

test "moving a recipe to another room escapes no mark" {
  with_rooms((ann, rita, _) => {
    (a, b) = (submit(ann, "manual: lamp on@den"), submit(ann, "manual: lamp off@den"))
    expect mark(rita, a, b).status() == 204 and approve(rita, b).status() == 200

    seen = report(rita, submit(ann, "manual: lamp on@hall"))
    expect seen.json_at("warnings") == "[]" and seen.json_at("blocked_by") == json.encode([b])
    expect refusal(accept(rita, seen)) == "409 incompatible"
  })
}

// ## Marks on a recipe that's revised

test "a mark stays with its own recipe and with what that was, until it's lifted" {
  with_plain_devices((ann, rita, erin) => {
    bo = sign_up("bo")
    b = publish(ann, rita, "manual: lamp off")
    (a, f) = (submit(ann, "manual: lamp on"), submit(bo, "manual: fan on"))
    expect (if each(true, false) { mark(rita, a, b) } else { mark(rita, b, a) }).status() == 204
    rewrite(ann, rita, a, "manual: fan on")
    start([])

    c = submit(ann, "manual: lamp on")
    expect report(rita, c).json_at("blocked_by") == json.encode([b])
    expect copies_in(report(rita, c)) == [ListedCopy { id: a, status: "in_review", referrals: [] }]
    for id in [c, a] { expect refusal(approve(rita, id)) == "409 incompatible" }

    seen = report(rita, f)
    expect seen.json_at("blocked_by") == "[]" and copies_in(seen) == []
    expect accept(rita, seen).status() == 200

    expect lift(erin, a, b).status() == 204
    expect copies_in(report(rita, c)) == [] and approve(rita, c).status() == 200
  })
}

test "a revision brings no released recipe under a mark" {
  with_plain_devices((ann, rita, _) => {
    (b, d) = (publish(ann, rita, "manual: lamp off"), publish(ann, rita, "manual: bell on"))
    a = submit(ann, "manual: lamp on")
    expect mark(rita, a, b).status() == 204 and send_back(rita, a).status() == 200
    expect revise(ann, a, "manual: bell on").status() == 200
    expect [b, d].all(id => status_of(ann, id) == "released")
    expect report(rita, d).json_at("blocked_by") == "[]"
    expect refusal(approve(rita, submit(ann, "manual: lamp on"))) == "409 incompatible"

    // So either can leave the catalog, and go back beside the other.
    for (id, words) in [(d, "manual: bell on"), (b, "manual: lamp off")] {
      rewrite(ann, rita, id, words)
      expect approve(rita, id).status() == 200
    }
  })
}

test "a mark that arrives after a revision is made on the new one" {
  with_plain_devices((ann, rita, _) => {
    (b, a) = (publish(ann, rita, "manual: lamp off"), submit(ann, "manual: lamp on"))
    expect rita.post("/recipes/{a}/return", `{"note":"No.","revision":null}`).status() == 200
    expect revise(ann, a, "manual: fan on").status() == 200
    expect mark(rita, a, b).status() == 204
    expect refusal(approve(rita, submit(ann, "manual: fan on"))) == "409 incompatible"
    expect approve(rita, submit(ann, "manual: lamp on")).status() == 200
  })
}

// ## Referrals

test "a copy of a referred recipe needs the engineer, who has to be shown the referral" {
  with_plain_devices((ann, rita, erin) => {
    (a, c) = (submit(ann, "manual: fan on"), submit(sign_up("bo"), "manual: fan on"))
    first = report(rita, c)
    expect refer(rita, a, "Overheats").status() == 200
    expect send_back(rita, a).status() == 200 and status_of(rita, c) == "in_review"

    current = report(rita, c)
    expect refusal(accept(rita, current)) == "403 needs_engineer"
    expect refusal(accept(erin, first)) == "409 report_changed"
    expect current.json_at("needs_engineer") == "true" and current.json_at("referrals") == "[]"
    expect current.json_at("copies")
      == `[{"id":"` + a + `","status":"returned","referrals":["Overheats"]}]`
    expect accept(erin, current).status() == 200
  })
}

test "moving a recipe to other rooms escapes no referral" {
  with_rooms((ann, rita, _) => {
    for (referred, moved) in [
      ("manual: fan on@den", "manual: fan on@hall, fan on@attic"),
      ("lamp on@den: bell on", "lamp on: bell on@den"),
      ("light rises@den: bell on", "light rises@hall: bell on"),
    ] {
      expect refer(rita, submit(ann, referred)).status() == 200
      expect refusal(approve(rita, submit(ann, moved))) == "403 needs_engineer"
    }
  })
}

test "a report lists released, marked and referred copies, but only their referrals outdate it" {
  with_plain_devices((ann, rita, erin) => {
    ids = List.filled_by(6, _ => submit(ann, "manual: fan on"))
    [released, referred, marked, later, _untouched, id] = ids else panic("there are six")
    expect approve(rita, released).status() == 200 and refer(rita, referred).status() == 200
    expect status_of(ann, released) == "released"

    seen = report(erin, id)
    expect send_back(rita, referred).status() == 200 and approve(erin, later).status() == 200
    expect mark(rita, marked, submit(ann, "manual: fan off")).status() == 204
    current = report(erin, id)
    expect current.int_at("copies.size") == 4
    expect List.filled_by(4, i => current.text_at("copies.{i}.id"))
      == [released, referred, marked, later]
    expect accept(erin, seen).status() == 200
  })
}

// ## Referrals of a recipe that's revised

test "a referral covers the copies of a recipe as it was referred, whenever they were submitted" {
  with_plain_devices((ann, rita, _) => {
    (a, c) = (submit(ann, "manual: fan on"), submit(sign_up("bo"), "manual: fan on"))
    expect refer(rita, a).status() == 200 and send_back(rita, a).status() == 200
    expect revise(ann, a, "manual: bell on").status() == 200
    expect approve(rita, submit(ann, "manual: bell on")).status() == 200
    expect report(rita, c).text_at("copies.0.id") == a and approve(rita, c).status() == 403
  })
}

// A is referred as `lamp on`, and then revised to `fan on`. Bo's C and F are copies of those two.
fn refer_and_revise(ann: TestClient, bo: TestClient, rita: TestClient) -> (Text, Text, Text) {
  a = submit(ann, "manual: lamp on")
  expect refer(rita, a, "Overheats").status() == 200
  rewrite(ann, rita, a, "manual: fan on")
  (a, submit(bo, "manual: lamp on"), submit(bo, "manual: fan on"))
}

test "a referral stays with its own recipe and with what that was" {
  with_plain_devices((ann, rita, _) => {
    bo = sign_up("bo")
    (a, c, f) = refer_and_revise(ann, bo, rita)
    seen = report(rita, c)
    expect seen.json_at("needs_engineer") == "true" and seen.json_at("referrals") == "[]"
    expect copies_in(seen) == [ListedCopy { id: a, status: "referred", referrals: ["Overheats"] }]

    queue = rita.get("/queue")
    expect queue.text_at("items.0.id") == c and queue.json_at("items.0.needs_engineer") == "true"
    expect bo.get("/recipes/{c}").json_at("needs_engineer") == "false"
    for id in [c, a] { expect refusal(approve(rita, id)) == "403 needs_engineer" }

    uncovered = report(rita, f)
    expect uncovered.json_at("needs_engineer") == "false" and copies_in(uncovered) == []
    expect accept(rita, uncovered).status() == 200
  })
}

test "each referral is shown to just the copies that it covers, and outdates just their reports" {
  with_plain_devices((ann, rita, erin) => {
    (a, c, f) = refer_and_revise(ann, sign_up("bo"), rita)
    expect approve(erin, a).status() == 200
    (seen_c, seen_f) = (report(erin, c), report(erin, f))
    expect copies_in(seen_f) == [ListedCopy { id: a, status: "released", referrals: [] }]

    expect refer(rita, a, "Rattles").status() == 200
    expect report(erin, a).json_at("referrals") == `["Overheats","Rattles"]`
    for (id, note) in [(c, "Overheats"), (f, "Rattles")] {
      expect copies_in(report(erin, id))
        == [ListedCopy { id: a, status: "referred", referrals: [note] }]
    }

    expect accept(erin, seen_c).status() == 200
    expect refusal(accept(erin, seen_f)) == "409 report_changed"
  })
}
