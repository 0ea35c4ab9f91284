import server/scenarios { anonymous }
import ./scenes { hire, log_in, sign_up, with_server }

with scenarios

const blinds = `{"kind":"other","states":{"up":[{"quantity":"light","direction":"rises"}]}}`

test "only the engineer describes a device, and anyone can list it" {
  with_server(() => {
    for client in [sign_up("ann"), hire("rita", :reviewer), log_in("boss")] {
      expect client.put("/devices/blinds", blinds).status() == 403
    }

    expect log_in("erin").put("/devices/blinds", blinds).status() == 204
    expect anonymous().get("/devices").text_at("items.0.states.up.0.quantity") == "light"
  })
}

test "a device needs a kind, states with plain names, and no effect twice" {
  with_server(() => {
    erin = log_in("erin")
    expect erin.put("/devices/blinds", blinds.replace(`"kind":"other",`, "")).status() == 400
    expect erin.put("/devices/blinds", blinds.replace("up", "Up")).status() == 400
    expect erin.put("/devices/blinds", `{"kind":"other","states":{}}`).status() == 400
    repeated = blinds.replace("[", `[{"quantity":"light","direction":"rises"},`)
    expect erin.put("/devices/blinds", repeated).status() == 400
  })
}
