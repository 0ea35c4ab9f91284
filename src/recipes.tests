import server/scenarios { anonymous }
import ./scenes { sign_up, with_server }

with scenarios

const warm_up = `{"title":"Warm up","description":"","trigger":{"type":"environment",`
  + `"quantity":"temperature","direction":"falls"},"actions":[{"device":"heater","state":"on"}]}`

test "a customer submits a recipe" {
  with_server(() => {
    expect anonymous().post("/recipes", warm_up).status() == 401
    reply = sign_up("ann").post("/recipes", warm_up)
    expect reply.status() == 201 and reply.json_at("recipe") == warm_up
  })
}

test "a recipe may run at a time of day, or by hand" {
  with_server(() => {
    ann = sign_up("ann")
    for trigger in [`{"type":"time","at":"07:30:00"}`, `{"type":"manual"}`] {
      body = `{"title":"A","actions":[{"device":"lamp","state":"on"}],"trigger":` + trigger + "}"
      expect ann.post("/recipes", body).json_at("recipe.trigger") == trigger
    }
  })
}

test "a malformed recipe is refused" {
  with_server(() => {
    ann = sign_up("ann")
    for (good, bad) in [
      ("Warm up", " "),
      ("temperature", "humidity"),
      ("heater", "Heater"),
      (`{"device":"heater","state":"on"}`, ""),
    ] {
      expect ann.post("/recipes", warm_up.replace(good, bad)).status() == 400
    }
  })
}
