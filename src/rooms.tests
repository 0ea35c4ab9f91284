import tasks
import server/scenarios { anonymous, kill, start }
import ./samples
import ./scenes {
  accept, approve, hire, log_in, publish, report, send_on, set_spills, sign_up, status_of, submit,
  with_rooms,
}

with scenarios

test "only the engineer describes a room, and anyone can page through them in order of name" {
  with_rooms(() => {
    for client in [sign_up("ann"), hire("rita", :reviewer), log_in("boss")] {
      expect set_spills(client, "den", []).status() == 403
    }

    expect set_spills(log_in("erin"), "den", ["temperature hall"]).body == `{"recalled":[]}`
    kill()
    start([])

    first = anonymous().get("/rooms?limit=2")
    expect first.json_at("items")
      == `[{"id":"attic","spills":[]},`
        + `{"id":"den","spills":[{"quantity":"temperature","room":"hall"}]}]`
    expect anonymous().get("/rooms?from={first.text_at("next")}").body
      == `{"items":[{"id":"hall","spills":[]}],"next":null}`
  })
}

test "a spill goes to another known room, and isn't repeated" {
  with_rooms(() => {
    erin = log_in("erin")
    unknown = set_spills(erin, "den", ["light hall", "light cellar"])
    expect unknown.status() == 400 and unknown.text_at("error") == "unknown_room"
    expect unknown.text_at("field") == "spills[1].room"
    for room in ["den", "cellar"] {
      expect set_spills(erin, room, ["light {room}"]).status() == 400
    }

    expect set_spills(erin, "den", ["light hall", "light hall"]).status() == 400
    expect erin.put("/rooms/den", `{}`).status() == 400
    expect set_spills(erin, "Den", []).status() == 404
    expect set_spills(erin, "den", ["light hall", "motion hall"]).status() == 200
  })
}

test "a 21st room is refused, and the others can still be corrected" {
  with_rooms(() => {
    erin = log_in("erin")
    for i in 0..17 { expect set_spills(erin, "room-{i}", []).status() == 200 }
    expect set_spills(erin, "cellar", []).status() == 409
    expect set_spills(erin, "den", ["light hall"]).status() == 200
    expect anonymous().get("/rooms").int_at("items.size") == 20
  })
}

test "a change of spills recalls just the recipes whose effects are now felt elsewhere" {
  with_rooms(() => {
    (ann, erin) = (sign_up("ann"), log_in("erin"))
    (fan, referred) =
      (publish(ann, erin, "manual: fan on@hall"), submit(ann, "bell on: fan on@hall"))
    expect send_on(erin, referred).status() == 200
    others = [
      "manual: fan on",
      "manual: fan off@hall",
      "manual: fan on@den, lamp on@hall",
      "temperature falls@hall: bell on",
    ].map(words => publish(ann, erin, words))

    // It's felt in more rooms, then in others, and then in fewer.
    for spills in [["temperature den"], ["temperature attic"], ["motion attic"]] {
      expect approve(erin, referred).status() == 200
      expect set_spills(erin, "hall", spills).json_at("recalled") == json.encode([fan, referred])
      expect [fan, referred].map(id => status_of(ann, id)) == ["in_review", "referred"]
      expect approve(erin, fan).status() == 200
    }

    expect others.all(id => status_of(ann, id) == "released")
    history = ann.get("/recipes/{fan}/history")
    expect history.text_at("items.2.step") == "recalled"
    expect history.text_at("items.2.note") == "The description of room hall has changed."
  })
}

test "a waiting recipe's report has to be read again only if its effects are felt elsewhere" {
  with_rooms(() => {
    (ann, erin) = (sign_up("ann"), log_in("erin"))
    id = submit(ann, "manual: fan on@hall, lamp on")
    first = report(erin, id)
    expect set_spills(erin, "hall", ["temperature den", "temperature attic"]).status() == 200
    expect accept(erin, first).text_at("error") == "report_changed"

    second = report(erin, id)
    expect set_spills(erin, "hall", ["temperature attic", "light den", "temperature den"]).status()
      == 200
    for name in ["den", "cellar"] {
      expect set_spills(erin, name, ["temperature hall", "light hall"]).body == `{"recalled":[]}`
    }

    expect accept(erin, second).status() == 200
  })
}

test "whichever comes first of a new spill and an approval, the recipe is reviewed again" {
  with_rooms(() => {
    (ann, rita, erin) = (sign_up("ann"), hire("rita", :reviewer), log_in("erin"))
    id = submit(ann, "manual: fan on@hall")
    seen = report(rita, id)
    replies = simulate(only: [], () => tasks.map_index(2, i => {
      if i == 0 { set_spills(erin, "hall", ["temperature den"]) } else { accept(rita, seen) }
    }))

    expect status_of(ann, id) == "in_review"
    expect replies[0].int_at("recalled.size") == if replies[1].status() == 200 { 1 } else { 0 }
  })
}

test "a device's correction applies in every room" {
  with_rooms(() => {
    (ann, erin) = (sign_up("ann"), log_in("erin"))
    ids = ["@den", "@hall", ""].map(room => publish(ann, erin, "manual: bell on{room}"))
    expect erin.put("/devices/bell", json.encode(samples.devices()["lamp"])).json_at("recalled")
      == json.encode(ids)
  })
}
