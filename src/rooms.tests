import tasks
import server/scenarios { Reply, anonymous, kill, start }
import ./samples
import ./scenes {
  accept, approve, gained_chains, log_in, publish, refer, refusal, report, set_spills, status_of,
  submit, with_rooms,
}

with scenarios

test "only the engineer describes a room, and anyone can page through them in order of name" {
  with_rooms((ann, rita, erin) => {
    for client in [ann, rita, log_in("boss")] {
      expect set_spills(client, "den", []).status() == 403
    }

    expect set_spills(erin, "den", ["temperature hall"]).body == `{"recalled":[]}`
    kill()
    start([])

    first = anonymous().get("/rooms?limit=2")
    expect first.json_at("items")
      == `[{"id":"attic","spills":[]},`
        + `{"id":"den","spills":[{"quantity":"temperature","room":"hall"}]}]`
    expect anonymous().get("/rooms?from={first.text_at("next")}").body
      == `{"items":[{"id":"hall","spills":[]}],"next":null}`
  })
}

test "a spill goes to another known room, and isn't repeated" {
  with_rooms((_, _, erin) => {
    unknown = set_spills(erin, "den", ["light hall", "light cellar"])
    expect refusal(unknown) == "400 unknown_room"
    expect unknown.text_at("field") == "spills[1].room"
    for room in ["den", "cellar"] {
      expect set_spills(erin, room, ["light {room}"]).status() == 400
    }

    expect set_spills(erin, "den", ["light hall", "light hall"]).status() == 400
    expect erin.put("/rooms/den", `{}`).status() == 400
    expect set_spills(erin, "Den", []).status() == 404
    expect set_spills(erin, "den", ["light hall", "motion hall"]).status() == 200
  })
}

test "a 21st room is refused, and the others can still be corrected" {
  with_rooms((_, _, erin) => {
    for i in 0..17 { expect set_spills(erin, "room-{i}", []).status() == 200 }
    expect set_spills(erin, "cellar", []).status() == 409
    expect set_spills(erin, "den", ["light hall"]).status() == 200
    expect anonymous().get("/rooms").int_at("items.size") == 20
  })
}

test "a change of spills recalls just the recipes whose effects are now felt elsewhere" {
  with_rooms((ann, _, erin) => {
    (fan, referred) =
      (publish(ann, erin, "manual: fan on@hall"), submit(ann, "bell on: fan on@hall"))
    expect refer(erin, referred).status() == 200
    others = [
      "manual: fan on",
      "manual: fan off@hall",
      "manual: fan on@den, lamp on@hall",
      "temperature falls@hall: bell on",
    ].map(words => publish(ann, erin, words))

    // It's felt in more rooms, then in others, and then in fewer.
    for spills in [["temperature den"], ["temperature attic"], ["motion attic"]] {
      expect approve(erin, referred).status() == 200
      expect set_spills(erin, "hall", spills).json_at("recalled") == json.encode([fan, referred])
      expect [fan, referred].map(id => status_of(ann, id)) == ["in_review", "referred"]
      expect approve(erin, fan).status() == 200
    }

    expect others.all(id => status_of(ann, id) == "released")
    history = ann.get("/recipes/{fan}/history")
    expect history.text_at("items.2.step") == "recalled"
    expect history.text_at("items.2.note") == "The description of room hall has changed."
  })
}

test "a waiting recipe's report has to be read again only if its effects are felt elsewhere" {
  with_rooms((ann, _, erin) => {
    id = submit(ann, "manual: fan on@hall, lamp on")
    first = report(erin, id)
    expect set_spills(erin, "hall", ["temperature den", "temperature attic"]).status() == 200
    expect refusal(accept(erin, first)) == "409 report_changed"

    second = report(erin, id)
    expect set_spills(erin, "hall", ["temperature attic", "light den", "temperature den"]).status()
      == 200
    for name in ["den", "cellar"] {
      expect set_spills(erin, name, ["temperature hall", "light hall"]).body == `{"recalled":[]}`
    }

    expect accept(erin, second).status() == 200
  })
}

test "whichever comes first of a new spill and an approval, the recipe is reviewed again" {
  with_rooms((ann, rita, erin) => {
    id = submit(ann, "manual: fan on@hall")
    seen = report(rita, id)
    replies = simulate(only: [], () => tasks.map_index(2, i => {
      if i == 0 { set_spills(erin, "hall", ["temperature den"]) } else { accept(rita, seen) }
    }))

    expect status_of(ann, id) == "in_review"
    expect replies[0].int_at("recalled.size") == if replies[1].status() == 200 { 1 } else { 0 }
  })
}

test "a device's correction applies in every room" {
  with_rooms((ann, _, erin) => {
    ids = ["@den", "@hall", ""].map(room => publish(ann, erin, "manual: bell on{room}"))
    expect erin.put("/devices/bell", json.encode(samples.devices()["lamp"])).json_at("recalled")
      == json.encode(ids)
  })
}

test "a link has its actions' room and the rooms that it spills to, and a chain follows it" {
  with_rooms((ann, rita, erin) => {
    expect set_spills(erin, "attic", ["temperature hall"]).status() == 200
    expect set_spills(erin, "hall", ["temperature den"]).status() == 200
    h = publish(ann, erin, "temperature falls@den: heater on@den")
    f = submit(ann, "manual: fan on@hall")

    seen = report(rita, f)
    expect seen.json_at("links.0.event")
      == `{"type":"environment","quantity":"temperature","direction":"falls","room":"hall"}`
    expect seen.json_at("links.0.also_in") == `["den"]`
    expect seen.json_at("links.0.triggers") == json.encode([h])
    expect not seen.json_at("links.1").contains("also_in")
    expect refusal(accept(rita, seen)) == "403 needs_engineer"
    expect report(rita, submit(ann, "manual: fan on@attic")).json_at("warnings") == "[]"
  })
}

test "actions in different rooms, or in none, get separate links" {
  with_rooms((ann, _, erin) => {
    expect set_spills(erin, "hall", ["light den", "motion den", "light attic"]).status() == 200
    seen = report(erin, submit(ann, "manual: lamp on@hall, lamp on@den, lamp on"))
    expect seen.int_at("links.size") == 6 and seen.json_at("links.0.also_in") == `["attic","den"]`
    expect [0, 1, 2, 3].map(i => seen.text_at("links.{i}.event.room"))
      == ["hall", "hall", "den", "den"]
    expect seen.json_at("links.5.event") == `{"type":"device","device":"lamp","state":"on"}`
    expect seen.body.count("also_in") == 1
  })
}

test "a recalled recipe needs the engineer once a spill gives it a chain" {
  with_rooms((ann, rita, erin) => {
    [h, f, l] = [
      "temperature falls@den: heater on@den",
      "manual: fan on@hall",
      "manual: lamp on@hall",
    ].map(words => publish(ann, erin, words)) else panic("there are three")
    w = submit(ann, "manual: fan on@hall, bell on@hall")
    first = report(rita, w)

    expect set_spills(erin, "hall", ["temperature attic"]).json_at("recalled") == json.encode([f])
    expect status_of(ann, f) == "in_review"
    expect report(rita, w).json_at("warnings") == "[]"
    expect refusal(accept(rita, first)) == "409 report_changed"
    expect approve(rita, f).status() == 200

    expect set_spills(erin, "hall", ["temperature attic", "temperature den"]).json_at("recalled")
      == json.encode([f])
    expect refusal(approve(rita, f)) == "403 needs_engineer"
    expect approve(erin, f).status() == 200
    expect set_spills(erin, "hall", ["temperature den", "temperature attic"]).json_at("recalled")
      == "[]"
    for id in [h, l] {
      expect status_of(ann, id) == "released"
        and not ann.get("/recipes/{id}/history").contains("recalled")
    }
  })
}

test "indirect control and gained chains stop at a room that the trigger doesn't hear" {
  with_rooms((ann, _, erin) => {
    [p, p2, q] = ["manual: lamp on@den", "manual: lamp on@attic", "lamp on@den: bell on"].map(
      words => publish(ann, erin, words)
    ) else panic("there are three")
    r = submit(ann, "bell on@hall: door unlocked@hall")

    seen = report(erin, r)
    expect seen.text_at("warnings.1.kind") == "indirect_control"
    expect seen.json_at("warnings.1.recipes") == json.encode([r, p, q])
    expect accept(erin, seen).status() == 200
    expect [p, q, p2].map(id => gained_chains(ann, id).size) == [1, 1, 0]
  })
}

test "of parallel approvals, only one that closes a loop through its rooms is refused" {
  with_rooms((ann, _, erin) => {
    [x, y, z] = [
      "lamp on@den: bell on@hall",
      "bell on@hall: lamp on@den",
      "bell on@attic: lamp on@den",
    ].map(words => report(erin, submit(ann, words))) else panic("there are three")
    expect [x, y, z].all(seen => seen.json_at("warnings") == "[]")
    expect accept(erin, x).status() == 200 and accept(erin, z).status() == 200
    expect refusal(accept(erin, y)) == "409 report_changed"

    current = report(erin, y.text_at("id"))
    expect current.text_at("warnings.0.kind") == "possible_loop"
    expect current.json_at("warnings.0.recipes") == json.encode([y.text_at("id"), x.text_at("id")])
  })
}

// The message and the recipes of each warning in the report.
fn warnings_in(seen: Reply) -> List<(Text, Text)> {
  List.filled_by(seen.int_at("warnings.size"), i => {
    (seen.text_at("warnings.{i}.message"), seen.json_at("warnings.{i}.recipes"))
  })
}

test "a fan starts and opposes a heater only in the heater's room, or in every room" {
  with_rooms((ann, _, erin) => {
    h = publish(ann, erin, "temperature falls@den: heater on@den")
    apart = report(erin, submit(ann, "manual: fan on@hall"))
    expect apart.json_at("warnings") == "[]" and apart.json_at("needs_engineer") == "false"

    for words in ["manual: fan on@den", "manual: fan on"] {
      id = submit(ann, words)
      (seen, both) = (report(erin, id), json.encode([id, h]))
      expect seen.json_at("warnings.0.shortest") == both
      expect warnings_in(seen) == [
        ("This recipe could control a lock or heater: heater.", both),
        ("These commands have opposite effects on temperature.", both),
      ]
    }
  })
}

test "two states fight over their device in one room, and over their effects through a spill" {
  with_rooms((ann, _, erin) => {
    (a, b) = (publish(ann, erin, "manual: lamp on@den"), submit(ann, "manual: lamp off@hall"))
    expect warnings_in(report(erin, b)) == []
    for words in ["manual: lamp off@den", "manual: lamp off"] {
      id = submit(ann, words)
      expect warnings_in(report(erin, id))
        == [("These commands put lamp in different states.", json.encode([id, a]))]
    }

    expect set_spills(erin, "hall", ["light den"]).json_at("recalled") == "[]"
    expect warnings_in(report(erin, b))
      == [("These commands have opposite effects on light.", json.encode([b, a]))]
  })
}
