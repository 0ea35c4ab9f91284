// Helpers for the tests that run the real server on a simulated network, disk and clock.
import json { Json }
import server/scenarios { Reply, TestClient, anonymous, as_user }
import ./access { Role }
import ./home { Device }
import ./main
import ./paging { Listing }
import ./recipes { EntryView }
import ./samples

// ## Starting a server

// The server has an admin called boss and an engineer called erin, who has described the devices.
// The scene is given those two, since signing in again would make each run of a simulation longer.
fn with_devices(devices: Map<Text, Device>, scene: fn(TestClient, TestClient)) {
  scenarios.run(main.main, settings: ["ADMIN_NAME=boss", "ADMIN_PASSWORD=boss password"], () => {
    boss = log_in("boss")
    erin = hire("erin", :engineer, boss)
    for id, device in devices {
      expect erin.put("/devices/{id}", json.encode(device)).status() == 200
    }

    scene(boss, erin)
  })
}

// For a scene that adds its own customers and reviewers.
pub fn with_server(scene: fn()) { with_devices(samples.devices(), (_, _) => scene()) }

// The scene is given Ann, who's a customer, Rita, who's a reviewer, and Erin, the engineer.
pub fn with_people(
  devices: Map<Text, Device> = samples.devices(),
  scene: fn(TestClient, TestClient, TestClient),
) {
  with_devices(devices, (boss, erin) => scene(sign_up("ann"), hire("rita", :reviewer, boss), erin))
}

// The same, with devices that have no effects.
pub fn with_plain_devices(scene: fn(TestClient, TestClient, TestClient)) {
  with_people(samples.plain_devices(), scene)
}

// The same, with the usual devices and a den, a hall and an attic, which have no spills.
pub fn with_rooms(scene: fn(TestClient, TestClient, TestClient)) {
  with_people((ann, rita, erin) => {
    for name in samples.room_names { expect set_spills(erin, name, []).status() == 200 }
    scene(ann, rita, erin)
  })
}

// ## Accounts

pub fn sign_up(name: Str) -> TestClient {
  as_user(name).with_login(anonymous().post("/join", "name={name}&password={name}+password", :form))
}

pub fn log_in(name: Str) -> TestClient {
  as_user(name)
    .with_login(anonymous().post("/login", "name={name}&password={name}+password", :form))
}

pub fn give_role(admin: TestClient, name: Str, role: Role) -> Reply {
  admin.put("/members/{name}/role", json.object().put("role", role.name).finish())
}

pub fn hire(name: Str, role: Role, admin: TestClient? = none) -> TestClient {
  client = sign_up(name)
  expect give_role(admin else log_in("boss"), name, role).status() == 204
  client
}

// ## Writing

// Describes a room, with spills such as "temperature hall".
pub fn set_spills(client: TestClient, room: Str, spills: [Str]) -> Reply {
  listed = json.encode(spills.map(words => samples.spill(words)))
  client.put("/rooms/{room}", `{"spills":` + listed + "}")
}

// Sends a recipe such as "light falls: lamp on".
pub fn post_recipe(author: TestClient, words: Str) -> Reply {
  author.post("/recipes", json.encode(samples.draft(words)))
}

// The same, but it returns the recipe's id.
pub fn submit(author: TestClient, words: Str) -> Text { post_recipe(author, words).text_at("id") }

pub fn revise(author: TestClient, id: Str, words: Str) -> Reply {
  author.put("/recipes/{id}", json.encode(samples.draft(words)))
}

const usual_note = "Please look again."

pub fn note_body(note: Str = usual_note) -> Text { json.object().put("note", note).finish() }

// Returns the recipe to its author.
pub fn send_back(staff: TestClient, id: Str, note: Str = usual_note) -> Reply {
  staff.post("/recipes/{id}/return", note_body(note))
}

pub fn refer(staff: TestClient, id: Str, note: Str = usual_note) -> Reply {
  staff.post("/recipes/{id}/refer", note_body(note))
}

// Approves the recipe that this report is about.
pub fn accept(staff: TestClient, seen: Reply) -> Reply {
  body = json.object().put("fingerprint", seen.text_at("fingerprint")).finish()
  staff.post("/recipes/{seen.text_at("id")}/approve", body)
}

pub fn approve(staff: TestClient, id: Str) -> Reply { accept(staff, report(staff, id)) }

// Submits a recipe, has it approved, and returns its id.
pub fn publish(author: TestClient, staff: TestClient, words: Str) -> Text {
  id = submit(author, words)
  expect approve(staff, id).text_at("status") == "released"
  id
}

pub fn mark(staff: TestClient, id: Str, other: Str, note: Str = usual_note) -> Reply {
  staff.put("/recipes/{id}/incompatible/{other}", note_body(note))
}

pub fn lift(staff: TestClient, id: Str, other: Str) -> Reply {
  staff.delete("/recipes/{id}/incompatible/{other}")
}

// Returns the recipe to its author, who revises it.
pub fn rewrite(author: TestClient, staff: TestClient, id: Str, words: Str) {
  expect send_back(staff, id).status() == 200 and revise(author, id, words).status() == 200
}

// ## Reading

pub fn status_of(client: TestClient, id: Str) -> Text {
  client.get("/recipes/{id}").text_at("status")
}

pub fn report(staff: TestClient, id: Str) -> Reply { staff.get("/recipes/{id}/report") }

pub fn history(client: TestClient, id: Str) -> List<EntryView> {
  json.decode<Listing<EntryView>>(client.get("/recipes/{id}/history?limit=200").body).items
}

// Who made each `gained_chain` entry in the recipe's history, and its note.
pub fn gained_chains(client: TestClient, id: Str) -> List<(Text, Text)> {
  history(client, id)
    .filter(entry => entry.step is :gained_chain)
    .map(entry => (entry.by, entry.note))
}

// An item of a report's `copies`.
pub data ListedCopy is Json { id: Text, status: Text, referrals: List<Text> }

pub fn copies_in(seen: Reply) -> List<ListedCopy> {
  json.decode<List<ListedCopy>>(seen.json_at("copies"))
}

// The status and the error, such as "409 wrong_status".
pub fn refusal(reply: Reply) -> Text { "{reply.status()} {reply.text_at("error")}" }
