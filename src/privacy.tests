// Each scene is played with a secret of Ann's and without it. The outsiders then try every route,
// and have to be sent the same bytes both times.
import server/scenarios { Reply, TestClient, anonymous }
import server/two_worlds
import ./scenes {
  approve, hire, log_in, mark, post_recipe, publish, refer, revise, send_back, sign_up, submit,
  with_server,
}

with scenarios

const first_pages: List<Text> = ["/recipes?limit=1", "/catalog?limit=1", "/devices?limit=1"]

// The scene is given Ann and Bo, who are customers, and Rita, who's a reviewer.
fn in_two_worlds(scene: concurrent fn(edit two_worlds.Worlds, TestClient, TestClient, TestClient)) {
  two_worlds.run(with_server, worlds => {
    scene(edit worlds, sign_up("ann"), sign_up("bo"), hire("rita", :reviewer))
  })
}

// Bo has a recipe in the catalog, and one that he may revise. Returns that one's id.
fn give_recipes(bo: TestClient, staff: TestClient) -> Text {
  _ = publish(bo, staff, "manual: lamp on")
  id = submit(bo, "light rises: bell on")
  expect send_back(staff, id).status() == 200
  id
}

test "customers, strangers and the admin can't tell that Ann has submitted a recipe" {
  set_time_limit(5m)
  in_two_worlds((worlds, ann, bo, rita) => {
    own = give_recipes(bo, rita)
    hidden = worlds.secretly(
      owner: ann,
      outsiders: [bo, anonymous(), log_in("boss")],
      () => post_recipe(ann, "light rises: door unlocked"),
    )

    // Bo sends what Ann did, and tries to edit hers.
    expect post_recipe(bo, "light rises: door unlocked").status() == 201
    expect revise(bo, own, "door unlocked: lamp off").status() == 200
    expect revise(bo, hidden.text_at("id"), "manual: lamp on").status() == 404
    worlds.also_get(first_pages)
  })
}

test "nor can they tell whether it was returned and revised, or referred" {
  set_time_limit(5m)
  in_two_worlds((worlds, ann, bo, rita) => {
    _ = give_recipes(bo, rita)
    id = submit(ann, "light rises: door unlocked")
    _ = worlds.secretly_either(
      owner: ann,
      outsiders: [bo, anonymous(), log_in("boss")],
      () => {
        expect send_back(rita, id).status() == 200
        revise(ann, id, "lamp on: heater on")
      },
      () => refer(rita, id),
    )

    worlds.also_get(first_pages)
  })
}

test "a mark on Bo's recipe tells him nothing of Ann's but its id" {
  set_time_limit(5m)
  in_two_worlds((worlds, ann, bo, rita) => {
    (own, id) = (give_recipes(bo, rita), submit(ann, "manual: bell off"))
    expect send_back(rita, id).status() == 200
    _ = worlds.secretly_either(
      owner: ann,
      outsiders: [bo, anonymous()],
      () => revise(ann, id, "lamp on: heater on"),
      () => revise(ann, id, "manual: lamp off"),
    )

    // The reviewer's note quotes Ann's recipe.
    expect mark(rita, own, id, rita.get("/recipes/{id}").text_at("recipe.title")).status() == 204
    expect bo.get("/recipes/{own}/history").contains(id)
  })
}

test "Bo can't tell that a recipe of Ann's, which is marked and referred, is a copy of his" {
  set_time_limit(5m)
  in_two_worlds((worlds, ann, bo, rita) => {
    (own, id) = (give_recipes(bo, rita), submit(ann, "manual: bell off"))
    other = submit(ann, "manual: bell on")
    expect send_back(rita, id).status() == 200
    _ = worlds.secretly_either(
      owner: ann,
      outsiders: [bo, anonymous()],
      () => revise(ann, id, "manual: lamp on"),
      () => revise(ann, id, "manual: lamp off"),
    )

    expect mark(rita, id, other).status() == 204 and refer(rita, id).status() == 200

    // The mark's other side can enter the catalog only once Bo's copy has left it.
    expect send_back(rita, bo.get("/recipes").text_at("items.0.id")).status() == 200
    expect approve(rita, other).status() == 200
    expect post_recipe(bo, "manual: lamp on").text_at("status") == "in_review"
    expect revise(bo, own, "manual: lamp on").text_at("status") == "in_review"
  })
}

test "nor can he tell from whether his waiting recipe needs the engineer" {
  set_time_limit(5m)
  in_two_worlds((worlds, ann, bo, rita) => {
    (own, id) = (submit(bo, "manual: lamp on"), submit(ann, "manual: bell off"))
    expect send_back(rita, id).status() == 200

    // Ann's is then a copy of Bo's, or else would give his a chain if it were released.
    _ = worlds.secretly_either(
      owner: ann,
      outsiders: [bo, anonymous()],
      () => revise(ann, id, "manual: lamp on"),
      () => revise(ann, id, "lamp on: door unlocked"),
    )

    expect refer(rita, id).status() == 200
    expect bo.get("/recipes/{own}").json_at("needs_engineer") == "false"
    expect bo.get("/recipes").json_at("items.0.needs_engineer") == "false"
  })
}
