// Helpers for the tests that run the real server on a simulated network, disk and clock.
import json { Json }
import server/scenarios { Reply, TestClient, anonymous, as_user }
import ./access { Role }
import ./home { Device }
import ./main
import ./paging { Listing }
import ./recipes { EntryView }
import ./samples

// The server starts with the sample devices, an admin called boss and an engineer called erin.
pub fn with_server(scene: fn()) { with_devices(samples.devices(), scene) }

pub fn with_plain_devices(scene: fn()) { with_devices(samples.plain_devices(), scene) }

// The server also starts with a den, a hall and an attic, which have no spills.
pub fn with_rooms(scene: fn()) {
  with_devices(samples.devices(), () => {
    add_rooms()
    scene()
  })
}

pub fn add_rooms() {
  erin = log_in("erin")
  for name in samples.room_names { expect set_spills(erin, name, []).status() == 200 }
}

// Describes a room, with spills such as "temperature hall".
pub fn set_spills(client: TestClient, room: Str, spills: [Str]) -> Reply {
  listed = json.encode(spills.map(words => samples.spill(words)))
  client.put("/rooms/{room}", `{"spills":` + listed + "}")
}

pub fn with_devices(devices: Map<Text, Device>, scene: fn()) {
  scenarios.run(main.main, settings: ["ADMIN_NAME=boss", "ADMIN_PASSWORD=boss password"], () => {
    erin = hire("erin", :engineer)
    for id, device in devices {
      expect erin.put("/devices/{id}", json.encode(device)).status() == 200
    }

    scene()
  })
}

pub fn sign_up(name: Str) -> TestClient {
  as_user(name).with_login(anonymous().post("/join", "name={name}&password={name}+password", :form))
}

pub fn log_in(name: Str) -> TestClient {
  as_user(name)
    .with_login(anonymous().post("/login", "name={name}&password={name}+password", :form))
}

pub fn role_body(role: Role) -> Text { json.object().put("role", role.name).finish() }

pub fn hire(name: Str, role: Role) -> TestClient {
  client = sign_up(name)
  expect log_in("boss").put("/members/{name}/role", role_body(role)).status() == 204
  client
}

// Submits a recipe such as "light falls: lamp on", and returns its id.
pub fn submit(author: TestClient, words: Str) -> Text {
  author.post("/recipes", json.encode(samples.draft(words))).text_at("id")
}

pub fn revise(author: TestClient, id: Str, words: Str) -> Reply {
  author.put("/recipes/{id}", json.encode(samples.draft(words)))
}

pub const reason = `{"note":"Please look again."}`

pub fn send_back(staff: TestClient, id: Str, note: Str = "Please look again.") -> Reply {
  staff.post("/recipes/{id}/return", json.object().put("note", note).finish())
}

pub fn send_on(staff: TestClient, id: Str, note: Str = "Please look again.") -> Reply {
  staff.post("/recipes/{id}/refer", json.object().put("note", note).finish())
}

pub fn status_of(client: TestClient, id: Str) -> Text {
  client.get("/recipes/{id}").text_at("status")
}

pub fn report(staff: TestClient, id: Str) -> Reply { staff.get("/recipes/{id}/report") }

// Approves the recipe that this report is about.
pub fn accept(staff: TestClient, seen: Reply) -> Reply {
  body = json.object().put("fingerprint", seen.text_at("fingerprint")).finish()
  staff.post("/recipes/{seen.text_at("id")}/approve", body)
}

pub fn approve(staff: TestClient, id: Str) -> Reply { accept(staff, report(staff, id)) }

// Submits a recipe, has it approved, and returns its id.
pub fn publish(author: TestClient, staff: TestClient, words: Str) -> Text {
  id = submit(author, words)
  expect approve(staff, id).text_at("status") == "released"
  id
}

pub fn mark(staff: TestClient, id: Str, other: Str, note: Str = "Please look again.") -> Reply {
  staff.put("/recipes/{id}/incompatible/{other}", json.object().put("note", note).finish())
}

pub fn history(client: TestClient, id: Str) -> List<EntryView> {
  json.decode<Listing<EntryView>>(client.get("/recipes/{id}/history?limit=200").body).items
}

// Who made each `gained_chain` entry in the recipe's history, and its note.
pub fn gained_chains(client: TestClient, id: Str) -> List<(Text, Text)> {
  history(client, id)
    .filter(entry => entry.step is :gained_chain)
    .map(entry => (entry.by, entry.note))
}

// An item of a report's `copies`.
pub data ListedCopy is Json { id: Text, status: Text, referrals: List<Text> }

pub fn copies_in(seen: Reply) -> List<ListedCopy> {
  json.decode<List<ListedCopy>>(seen.json_at("copies"))
}

// Returns the recipe to its author, who revises it.
pub fn rewrite(author: TestClient, staff: TestClient, id: Str, words: Str) {
  expect send_back(staff, id).status() == 200 and revise(author, id, words).status() == 200
}

pub fn refusal(reply: Reply) -> Text { "{reply.status()} {reply.text_at("error")}" }
