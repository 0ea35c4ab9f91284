// What a read says of whether a waiting recipe needs the engineer.
import json
import tasks
import server/scenarios { Reply, TestClient }
import ./paging { Listing }
import ./views { RecipeView }
import ./scenes {
  accept, approve, give_role, log_in, post_recipe, publish, refer, refusal, report, revise,
  send_back, set_spills, sign_up, status_of, submit, with_rooms,
}

with scenarios

// The field of a list's item, which is left out and not null if there's none.
fn listed(page: Reply, id: Str) -> Bool? {
  expect not page.contains(`"needs_engineer":null`)
  item = json.decode<Listing<RecipeView>>(page.body).items.first_where(item => item.id == id)
  (item else panic("it isn't listed")).needs_engineer
}

fn read_by_id(client: TestClient, id: Str) -> Bool? {
  reply = client.get("/recipes/{id}")
  if lacks_the_field(reply) { return none }
  json.decode<Bool>(reply.json_at("needs_engineer"))
}

// What the staff see, in the queue and by its id, which has to agree with the report.
fn queued(staff: TestClient, id: Str) -> Bool? {
  needs = listed(staff.get("/queue?status={status_of(staff, id)}"), id)
  expect read_by_id(staff, id) == needs
  if needs is some(value) {
    expect report(staff, id).json_at("needs_engineer") == "{value}"
  }

  needs
}

// What its author is told, both in their list and by its id.
fn told(author: TestClient, id: Str) -> Bool? {
  needs = listed(author.get("/recipes"), id)
  expect read_by_id(author, id) == needs
  needs
}

// What the staff and its author all see.
fn shown(author: TestClient, staff: TestClient, id: Str) -> Bool? {
  needs = queued(staff, id)
  expect told(author, id) == needs
  needs
}

fn lacks_the_field(reply: Reply) -> Bool {
  reply.status() < 300 and not reply.contains("needs_engineer")
}

test "a recipe that commands a lock shows true, and the reply to submitting it says nothing" {
  with_rooms((ann, rita, _) => {
    for (words, needs) in [("manual: lamp on", false), ("manual: door unlocked", true)] {
      reply = post_recipe(ann, words)
      expect lacks_the_field(reply) and reply.text_at("status") == "in_review"
      expect shown(ann, rita, reply.text_at("id")) == needs
    }
  })
}

test "it follows what enters and leaves the catalog, and adds nothing to the history" {
  with_rooms((ann, rita, erin) => {
    (p, r) = (submit(ann, "manual: bell on"), submit(ann, "bell on: door unlocked"))
    expect shown(ann, rita, p) == false and shown(ann, rita, r) == true
    expect approve(erin, r).status() == 200 and shown(ann, rita, p) == true
    expect send_back(rita, r).status() == 200 and shown(ann, rita, p) == false

    history = ann.get("/recipes/{p}/history")
    expect history.int_at("items.size") == 1 and history.text_at("items.0.step") == "submitted"
  })
}

test "a referred recipe shows true while it waits, and nothing when it's returned or released" {
  with_rooms((ann, rita, erin) => {
    a = submit(ann, "manual: lamp on")
    expect lacks_the_field(refer(rita, a)) and shown(ann, rita, a) == true
    expect lacks_the_field(send_back(rita, a)) and shown(ann, rita, a) is none
    expect lacks_the_field(revise(ann, a, "manual: bell on"))
    expect status_of(ann, a) == "referred" and shown(ann, rita, a) == true
    expect lacks_the_field(approve(erin, a)) and shown(ann, rita, a) is none
    expect lacks_the_field(ann.get("/catalog/{a}")) and lacks_the_field(ann.get("/catalog"))
  })
}

test "it follows a room's spills" {
  with_rooms((ann, rita, erin) => {
    _ = publish(ann, erin, "temperature falls@den: heater on@den")
    f = submit(ann, "manual: fan on@hall")
    expect shown(ann, rita, f) == false
    expect set_spills(erin, "hall", ["temperature den"]).status() == 200
      and shown(ann, rita, f) == true
    expect set_spills(erin, "hall", []).status() == 200 and shown(ann, rita, f) == false
  })
}

test "a recipe that's recalled because its device is now a lock shows true" {
  with_rooms((ann, rita, erin) => {
    b = publish(ann, erin, "manual: bell on")
    lock = `{"kind":"lock","states":{"on":[],"off":[]}}`
    expect erin.put("/devices/bell", lock).json_at("recalled") == json.encode([b])
    expect status_of(ann, b) == "in_review" and shown(ann, rita, b) == true
  })
}

test "a loop and opposing commands don't need the engineer" {
  with_rooms((ann, rita, _) => {
    x = submit(ann, "lamp on: lamp off, lamp on")
    seen = report(rita, x)
    expect [0, 1].map(at => seen.text_at("warnings.{at}.kind"))
      == ["possible_loop", "opposing_commands"]
    expect shown(ann, rita, x) == false and approve(rita, x).status() == 200
  })
}

test "the queue counts a copy's referral, however that copy is revised" {
  with_rooms((ann, rita, _) => {
    bo = sign_up("bo")
    (own, his) = (submit(ann, "manual: lamp on@den"), submit(bo, "manual: lamp on"))
    other = submit(ann, "manual: lamp off")
    expect refer(rita, his).status() == 200
    expect queued(rita, own) == true and queued(rita, other) == false
    expect send_back(rita, his).status() == 200 and queued(rita, own) == true
    expect revise(bo, his, "manual: lamp off").status() == 200
    expect queued(rita, own) == true and queued(rita, other) == false
  })
}

test "an author is told of a copy's referral only while they review, and always of a chain" {
  with_rooms((ann, rita, erin) => {
    (boss, referred) = (log_in("boss"), submit(ann, "manual: lamp on"))
    authors = [ann, sign_up("bo"), boss, rita, erin]
    ids = authors.map(author => submit(author, "manual: lamp on"))
    seen = List.filled_by(5, at => told(authors[at], ids[at]))
    expect seen == [false, false, false, false, false] and refer(rita, referred).status() == 200

    // It's the same once the referred copy is in the catalog.
    if each(false, true) { expect approve(erin, referred).status() == 200 }
    expect List.filled_by(5, at => told(authors[at], ids[at])) == [false, false, false, true, true]
    expect ids.all(id => queued(erin, id) == true)
    expect refusal(approve(rita, ids[0])) == "403 needs_engineer"

    expect give_role(boss, "rita", :customer).status() == 204
    expect told(rita, ids[3]) == false

    _ = publish(ann, erin, "lamp on: door unlocked")
    expect List.filled_by(5, at => told(authors[at], ids[at])) == [true, true, true, true, true]
  })
}

test "a page that's read during an approval is right for one moment" {
  with_rooms((ann, rita, erin) => {
    (p, r) = (submit(ann, "manual: bell on"), submit(ann, "bell on: door unlocked"))
    seen = report(erin, r)
    replies = simulate(only: [], () => tasks.map_index(3, i => match i {
      0 => accept(erin, seen)
      1 => rita.get("/queue")
      else => ann.get("/recipes")
    }))

    expect replies[0].status() == 200
    expect listed(replies[1], p) == not replies[1].contains(r)
    expect listed(replies[2], p) == (listed(replies[2], r) is none)
  })
}
