import server/scenarios { anonymous }
import ./scenes { approve, hire, log_in, publish, sign_up, status_of, with_server }
import ./samples

with scenarios

const blinds = `{"kind":"other","states":{"up":[{"quantity":"light","direction":"rises"}]}}`

test "only the engineer describes a device, and anyone can list it" {
  with_server(() => {
    for client in [sign_up("ann"), hire("rita", :reviewer), log_in("boss")] {
      expect client.put("/devices/blinds", blinds).status() == 403
    }

    expect log_in("erin").put("/devices/blinds", blinds).status() == 200
    expect anonymous().get("/devices").text_at("items.0.states.up.0.quantity") == "light"
  })
}

test "a device needs a kind, states with plain names, and no effect twice" {
  with_server(() => {
    erin = log_in("erin")
    expect erin.put("/devices/blinds", blinds.replace(`"kind":"other",`, "")).status() == 400
    expect erin.put("/devices/blinds", blinds.replace("up", "Up")).status() == 400
    expect erin.put("/devices/blinds", `{"kind":"other","states":{}}`).status() == 400
    repeated = blinds.replace("[", `[{"quantity":"light","direction":"rises"},`)
    expect erin.put("/devices/blinds", repeated).status() == 400
  })
}

test "a new effect recalls the recipes that have it, which then need the engineer" {
  with_server(() => {
    (ann, rita, erin) = (sign_up("ann"), hire("rita", :reviewer), log_in("erin"))
    unlock = publish(ann, erin, "light rises: door unlocked")
    (on, off) = (publish(ann, rita, "manual: chime on"), publish(ann, rita, "manual: chime off"))

    flashing =
      `{"kind":"other","states":{"off":[],"on":[{"quantity":"light","direction":"rises"}]}}`
    expect erin.put("/devices/chime", flashing).json_at("recalled") == json.encode([on])
    expect [on, off, unlock].map(id => status_of(ann, id)) == ["in_review", "released", "released"]
    expect ann.get("/recipes/{on}/history").text_at("items.2.step") == "recalled"
    expect approve(rita, on).text_at("error") == "needs_engineer"
  })
}

test "a new kind recalls a device's recipes, a new state doesn't, and no state can be removed" {
  with_server(() => {
    erin = log_in("erin")
    id = publish(sign_up("ann"), erin, "manual: lamp on")
    var lamp = copy samples.devices()["lamp"]
    lamp.states["dim"] = []
    expect erin.put("/devices/lamp", json.encode(lamp)).json_at("recalled") == "[]"
    expect erin.put("/devices/lamp", blinds).text_at("error") == "state_removed"

    lamp.kind = :heater
    expect erin.put("/devices/lamp", json.encode(lamp)).json_at("recalled") == json.encode([id])
  })
}
