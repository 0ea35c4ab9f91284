import server/scenarios { anonymous, kill, start }
import ./scenes { hire, log_in, set_spills, sign_up, with_rooms }

with scenarios

test "only the engineer describes a room, and anyone can page through them in order of name" {
  with_rooms(() => {
    for client in [sign_up("ann"), hire("rita", :reviewer), log_in("boss")] {
      expect set_spills(client, "den", []).status() == 403
    }

    expect set_spills(log_in("erin"), "den", ["temperature hall"]).body == `{"recalled":[]}`
    kill()
    start([])

    first = anonymous().get("/rooms?limit=2")
    expect first.json_at("items")
      == `[{"id":"attic","spills":[]},`
        + `{"id":"den","spills":[{"quantity":"temperature","room":"hall"}]}]`
    expect anonymous().get("/rooms?from={first.text_at("next")}").body
      == `{"items":[{"id":"hall","spills":[]}],"next":null}`
  })
}

test "a spill goes to another known room, and isn't repeated" {
  with_rooms(() => {
    erin = log_in("erin")
    unknown = set_spills(erin, "den", ["light hall", "light cellar"])
    expect unknown.status() == 400 and unknown.text_at("error") == "unknown_room"
    expect unknown.text_at("field") == "spills[1].room"
    for room in ["den", "cellar"] {
      expect set_spills(erin, room, ["light {room}"]).status() == 400
    }

    expect set_spills(erin, "den", ["light hall", "light hall"]).status() == 400
    expect erin.put("/rooms/den", `{}`).status() == 400
    expect set_spills(erin, "Den", []).status() == 404
    expect set_spills(erin, "den", ["light hall", "motion hall"]).status() == 200
  })
}

test "a 21st room is refused, and the others can still be corrected" {
  with_rooms(() => {
    erin = log_in("erin")
    for i in 0..17 { expect set_spills(erin, "room-{i}", []).status() == 200 }
    expect set_spills(erin, "cellar", []).status() == 409
    expect set_spills(erin, "den", ["light hall"]).status() == 200
    expect anonymous().get("/rooms").int_at("items.size") == 20
  })
}
