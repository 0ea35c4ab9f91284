import server/scenarios { anonymous }
import ./scenes { approve, log_in, publish, refusal, status_of, with_people, with_plain_devices }
import ./samples

with scenarios

const blinds = `{"kind":"other","states":{"up":[{"quantity":"light","direction":"rises"}]}}`

test "only the engineer describes a device, and anyone can list it" {
  with_people((ann, rita, erin) => {
    for client in [ann, rita, log_in("boss")] {
      expect client.put("/devices/blinds", blinds).status() == 403
    }

    expect erin.put("/devices/blinds", blinds).status() == 200
    expect anonymous().get("/devices").text_at("items.1.states.up.0.quantity") == "light"
  })
}

test "a device needs a kind, states with plain names, and no effect twice" {
  with_people((_, _, erin) => {
    expect erin.put("/devices/blinds", blinds.replace(`"kind":"other",`, "")).status() == 400
    expect erin.put("/devices/blinds", blinds.replace("up", "Up")).status() == 400
    expect erin.put("/devices/blinds", `{"kind":"other","states":{}}`).status() == 400
    repeated = blinds.replace("[", `[{"quantity":"light","direction":"rises"},`)
    expect erin.put("/devices/blinds", repeated).status() == 400
  })
}

test "a new effect recalls the recipes that have it, which then need the engineer" {
  with_people((ann, rita, erin) => {
    unlock = publish(ann, erin, "light rises: door unlocked")
    (on, off) = (publish(ann, rita, "manual: bell on"), publish(ann, rita, "manual: bell off"))

    flashing =
      `{"kind":"other","states":{"off":[],"on":[{"quantity":"light","direction":"rises"}]}}`
    expect erin.put("/devices/bell", flashing).json_at("recalled") == json.encode([on])
    expect [on, off, unlock].map(id => status_of(ann, id)) == ["in_review", "released", "released"]
    expect ann.get("/recipes/{on}/history").text_at("items.2.step") == "recalled"
    expect refusal(approve(rita, on)) == "403 needs_engineer"
  })
}

test "a new kind recalls a device's recipes, a new state doesn't, and no state can be removed" {
  with_people((ann, _, erin) => {
    id = publish(ann, erin, "manual: lamp on")
    var lamp = copy samples.devices()["lamp"]
    lamp.states["dim"] = []
    expect erin.put("/devices/lamp", json.encode(lamp)).json_at("recalled") == "[]"
    expect refusal(erin.put("/devices/lamp", blinds)) == "409 state_removed"

    lamp.kind = :heater
    expect erin.put("/devices/lamp", json.encode(lamp)).json_at("recalled") == json.encode([id])
  })
}

// A device with this many states, of which one has a name of this many letters.
fn sized_device(states: Size, letters: Size) -> Text {
  names = ["a".repeat(letters)] + List.filled_by(states - 1, i => Text("{i}"))
  `{"kind":"other","states":` + json.encode(Map.of(names, name => (name, List<Int>()))) + "}"
}

test "a device has up to 50 states, whose names have up to 40 letters" {
  with_plain_devices((_, _, erin) => {
    expect erin.put("/devices/dial", sized_device(states: 51, letters: 1)).status() == 400
    expect erin.put("/devices/dial", sized_device(states: 1, letters: 41)).status() == 400
    expect erin.put("/devices/dial", sized_device(states: 50, letters: 40)).status() == 200
  })
}

fn lamp_with(effects: [Str]) -> Text { json.encode(samples.switch(on: effects)) }

test "reordering a state's effects recalls nothing, and removing one does" {
  with_plain_devices((ann, rita, erin) => {
    expect erin.put("/devices/lamp", lamp_with(["light rises", "temperature rises"])).status()
      == 200
    a = publish(ann, rita, "manual: lamp on")
    expect erin.put("/devices/lamp", lamp_with(["temperature rises", "light rises"]))
        .json_at("recalled")
      == "[]"
    expect erin.put("/devices/lamp", lamp_with(["light rises"])).json_at("recalled")
      == json.encode([a])
  })
}
