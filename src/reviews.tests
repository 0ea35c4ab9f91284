import tasks
import server/scenarios { Reply, TestClient }
import ./scenes {
  accept, log_in, publish, refer, refusal, report, revise, rewrite, send_back, status_of, submit,
  with_people, with_plain_devices,
}

with scenarios

test "a returned recipe is revised by its author, who can read why" {
  with_people((ann, rita, _) => {
    id = submit(ann, "manual: lamp on")
    expect rita.get("/queue").text_at("items.0.id") == id
    expect revise(ann, id, "manual: lamp off").status() == 409

    expect send_back(rita, id, " ").status() == 400
    expect send_back(rita, id).text_at("status") == "returned"
    expect send_back(rita, id).status() == 409 and refer(rita, id).status() == 409
    expect rita.get("/queue").int_at("items.size") == 0

    expect revise(rita, id, "manual: lamp off").status() == 403
    expect revise(ann, id, "manual: lamp dim").status() == 400
    expect revise(ann, id, "manual: lamp off").int_at("revision") == 2
    expect status_of(ann, id) == "in_review"

    history = ann.get("/recipes/{id}/history")
    expect List.filled_by(3, i => history.text_at("items.{i}.step"))
      == ["submitted", "returned", "revised"]
    expect history.text_at("items.1.note") == "Please look again."
  })
}

test "a report has the note of each return, which doesn't change who may approve" {
  with_plain_devices((ann, rita, erin) => {
    a = publish(ann, rita, "lamp on: bell off")
    expect report(rita, a).json_at("returns") == "[]"
    for (staff, note) in [(erin, "Dangerous"), (rita, "Not changed")] {
      expect send_back(staff, a, note).status() == 200
      expect revise(ann, a, "lamp on: bell off").status() == 200
    }

    seen = report(rita, a)
    expect seen.json_at("returns") == `["Dangerous","Not changed"]`
    expect seen.json_at("needs_engineer") == "false"
    expect report(rita, submit(ann, "lamp on: bell off")).json_at("returns") == "[]"
    expect accept(rita, seen).status() == 200
  })
}

fn decide(staff: TestClient, id: Str, verb: Str, revision: Int?) -> Reply {
  var body = json.object().put("note", "It rings.")
  if revision is some(number) { body = body.put("revision", number) }
  staff.post("/recipes/{id}/{verb}", body.finish())
}

test "a return or a referral that's meant for another revision changes nothing" {
  with_plain_devices((ann, rita, _) => {
    a = submit(ann, "manual: bell on")
    expect decide(rita, a, "return", 1).status() == 200
    expect revise(ann, a, "manual: lamp on").status() == 200
    expect scenes.approve(rita, a).status() == 200

    history = ann.get("/recipes/{a}/history").body
    for (verb, revision) in [("return", 1), ("refer", 1), ("refer", 3)] {
      expect refusal(decide(rita, a, verb, revision)) == "409 wrong_revision"
    }

    for revision in ["1.5", `"2"`, "true"] {
      body = `{"note":"It rings.","revision":` + revision + "}"
      expect rita.post("/recipes/{a}/return", body).status() == 400
    }

    expect ann.get("/catalog/{a}").status() == 200
    expect ann.get("/recipes/{a}/history").body == history

    expect decide(rita, a, "return", 2).status() == 200
    expect refusal(decide(rita, a, "return", 1)) == "409 wrong_revision"
    for again in [decide(rita, a, "return", 2), send_back(rita, a)] {
      expect refusal(again) == "409 wrong_status"
    }
  })
}

test "in any status, a decision applies to just the revision that it names, if it names one" {
  (verb, status, present) = (each("return", "refer"), each(Status.all), each(1, 3))
  with_plain_devices((ann, rita, _) => {
    id = submit(ann, "manual: bell on")
    for _ in 1..present { rewrite(ann, rita, id, "manual: bell on") }
    match status {
      :in_review => {}
      :referred => expect refer(rita, id).status() == 200
      :returned => expect send_back(rita, id).status() == 200
      :released => expect scenes.approve(rita, id).status() == 200
    }

    paths = ["", "/history", "/report"].map(rest => "/recipes/{id}{rest}")
    before = paths.map(path => rita.get(path).body)
    for other in [-1, 0, 1, 2, 3, 4, Int.max_value()].filter(number => number != present) {
      expect refusal(decide(rita, id, verb, other)) == "409 wrong_revision"
      expect paths.map(path => rita.get(path).body) == before
    }

    reply = decide(rita, id, verb, if each(true, false) { present } else { none })
    if status is :returned or (status is :referred and verb == "refer") {
      expect refusal(reply) == "409 wrong_status"
    } else {
      expect reply.text_at("status") == if verb == "refer" { "referred" } else { "returned" }
    }
  })
}

test "a return that's sent again while its recipe is revised never hits the new revision" {
  with_plain_devices((ann, rita, _) => {
    id = submit(ann, "manual: bell on")
    expect decide(rita, id, "return", 1).status() == 200
    statuses = simulate(only: [], () => tasks.map_index(3, i => match i {
      0 => revise(ann, id, "manual: lamp on").status()
      1 => decide(rita, id, "return", 1).status()
      else => decide(rita, id, "refer", 1).status()
    }))

    expect statuses == [200, 409, 409] and status_of(ann, id) == "in_review"
  })
}

test "a referred recipe goes back to the engineer when it's revised" {
  with_people((ann, rita, erin) => {
    id = submit(ann, "manual: lamp on")
    expect refer(rita, id).status() == 200 and refer(rita, id).status() == 409
    expect erin.get("/queue?status=referred").text_at("items.0.id") == id
    expect send_back(erin, id).status() == 200
    expect revise(ann, id, "manual: lamp off").text_at("status") == "referred"
  })
}

test "customers and the admin don't review" {
  with_people((ann, _, _) => {
    id = submit(ann, "manual: lamp on")
    for client in [ann, log_in("boss")] {
      expect client.get("/queue").status() == 403
      expect send_back(client, id).status() == 403 and refer(client, id).status() == 403
    }
  })
}

test "a note has up to 2,000 characters" {
  with_plain_devices((ann, rita, _) => {
    id = submit(ann, "manual: lamp on")
    expect send_back(rita, id, "é".repeat(2_001)).status() == 400
    expect send_back(rita, id, "é".repeat(2_000)).status() == 200
  })
}

test "the queue comes in pages of 50, and refuses an unknown status or size of page" {
  with_plain_devices((ann, rita, _) => {
    ids = List.filled_by(51, _ => submit(ann, "manual: lamp on"))
    first = rita.get("/queue")
    second = rita.get("/queue?from={first.text_at("next")}")
    expect ids_in(first) == ids[..50] and ids_in(second) == ids[50..]
    expect second.json_at("next") == "null"
    for query in ["limit=0", "limit=201", "status=waiting"] {
      expect rita.get("/queue?{query}").status() == 400
    }
  })
}

fn ids_in(page: Reply) -> List<Text> {
  List.filled_by(page.int_at("items.size"), at => page.text_at("items.{at}.id"))
}
