import server/scenarios { anonymous, kill, start }
import ./scenes {
  approve, give_role, log_in, post_recipe, refusal, send_back, sign_up, with_people, with_rooms,
}

with scenarios

const warm_up = `{"title":"Warm up","description":"","trigger":{"type":"environment",`
  + `"quantity":"temperature","direction":"falls"},"actions":[{"device":"heater","state":"on"}]}`

test "a customer submits a recipe" {
  with_people((ann, _, _) => {
    expect anonymous().post("/recipes", warm_up).status() == 401
    reply = ann.post("/recipes", warm_up)
    expect reply.status() == 201 and reply.json_at("recipe") == warm_up
  })
}

test "a recipe may run at a time of day, or by hand" {
  with_people((ann, _, _) => {
    for trigger in [`{"type":"time","at":"07:30:00"}`, `{"type":"manual"}`] {
      body = `{"title":"A","actions":[{"device":"lamp","state":"on"}],"trigger":` + trigger + "}"
      expect ann.post("/recipes", body).json_at("recipe.trigger") == trigger
    }
  })
}

test "a malformed recipe is refused" {
  with_people((ann, _, _) => {
    for (good, bad) in [
      ("Warm up", " "),
      ("temperature", "humidity"),
      ("heater", "Heater"),
      (`{"device":"heater","state":"on"}`, ""),
    ] {
      expect ann.post("/recipes", warm_up.replace(good, bad)).status() == 400
    }
  })
}

test "a recipe outlasts a crash, and is read only by its author and those who review" {
  with_people((ann, rita, erin) => {
    bo = sign_up("bo")
    path = "/recipes/" + ann.post("/recipes", warm_up).text_at("id")
    kill()
    start([])

    for client in [ann, rita, erin] { expect client.get(path).json_at("recipe") == warm_up }
    for client in [bo, log_in("boss")] { expect client.get(path).status() == 404 }
    expect bo.get("/recipes").int_at("items.size") == 0

    expect give_role(log_in("boss"), "rita", :customer).status() == 204
    expect rita.get(path).status() == 404
  })
}

test "a customer's recipes come in pages" {
  with_people((ann, _, _) => {
    ids = List.filled_by(3, _ => ann.post("/recipes", warm_up).text_at("id"))
    first = ann.get("/recipes?limit=2")
    second = ann.get("/recipes?limit=2&from={first.text_at("next")}")
    expect first.text_at("items.0.id") == ids[0] and first.text_at("items.1.id") == ids[1]
    expect second.text_at("items.0.id") == ids[2] and second.json_at("next") == "null"
  })
}

test "a recipe with an unknown device or state is refused, and the reply says where" {
  with_people((ann, _, _) => {
    for (words, field) in [
      ("manual: lamp on, kettle on", "actions[1]"),
      ("manual: lamp dim", "actions[0]"),
      ("kettle on: lamp on", "trigger"),
    ] {
      reply = post_recipe(ann, words)
      expect refusal(reply) == "400 unknown_device" and reply.text_at("field") == field
    }
  })
}

test "a recipe's rooms are shown wherever it is" {
  with_rooms((ann, _, erin) => {
    for trigger in [
      `{"type":"device","device":"lamp","state":"on","room":"den"}`,
      `{"type":"environment","quantity":"light","direction":"rises","room":"attic"}`,
    ] {
      body = `{"title":"A","description":"","trigger":`
        + trigger
        + `,"actions":[{"device":"bell","state":"on","room":"hall"},{"device":"fan","state":"on"}]}`
      id = ann.post("/recipes", body).text_at("id")
      expect erin.get("/queue").json_at("items.0.recipe") == body
      expect approve(erin, id).json_at("recipe") == body
      kill()
      start([])
      for path in ["/recipes/{id}", "/catalog/{id}"] {
        expect ann.get(path).json_at("recipe") == body
      }
    }
  })
}

test "a recipe with an unknown room is refused, and the reply says where" {
  with_rooms((ann, _, erin) => {
    id = scenes.submit(ann, "manual: lamp on@den")
    expect send_back(erin, id).status() == 200
    for (words, field) in [
      ("manual: lamp on@cellar", "actions[0].room"),
      ("manual: lamp on@den, bell on@cellar", "actions[1].room"),
      ("lamp on@cellar: bell on", "trigger.room"),
      ("light rises@cellar: bell on", "trigger.room"),
    ] {
      for reply in [post_recipe(ann, words), scenes.revise(ann, id, words)] {
        expect refusal(reply) == "400 unknown_room" and reply.text_at("field") == field
      }
    }
  })
}

test "a manual or timed trigger has no room, and nor does a device's effect" {
  with_rooms((_, _, erin) => {
    for trigger in [
      `{"type":"manual","room":"den"}`,
      `{"type":"time","at":"07:30:00","room":"den"}`,
    ] {
      body = `{"title":"A","actions":[{"device":"lamp","state":"on"}],"trigger":` + trigger + "}"
      expect erin.post("/recipes", body).status() == 400
    }

    blinds =
      `{"kind":"other","states":{"up":[{"quantity":"light","direction":"rises","room":"den"}]}}`
    expect erin.put("/devices/blinds", blinds).status() == 400
  })
}

// A recipe with this many characters in each of its texts, and this many actions.
fn sized_recipe(title: Size = 1, description: Size = 0, actions: Size = 1) -> Text {
  action = `{"device":"heater","state":"on"}`
  warm_up
    .replace("Warm up", "é".repeat(title))
    .replace(`"description":"`, `"description":"` + "é".repeat(description))
    .replace(action, List.filled(actions, Text(action)).join(","))
}

test "a recipe has up to 10 actions, and its texts' limits count characters and not bytes" {
  with_people((ann, _, _) => {
    for (largest, too_large) in [
      (sized_recipe(title: 120), sized_recipe(title: 121)),
      (sized_recipe(description: 2_000), sized_recipe(description: 2_001)),
      (sized_recipe(actions: 10), sized_recipe(actions: 11)),
    ] {
      expect ann.post("/recipes", largest).status() == 201
      expect ann.post("/recipes", too_large).status() == 400
    }
  })
}
