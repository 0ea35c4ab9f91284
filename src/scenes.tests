// Helpers for the tests that run the real server on a simulated network, disk and clock.
import json
import server/scenarios { TestClient, anonymous, as_user }
import ./access { Role }
import ./main
import ./samples

// The server starts with the sample devices, an admin called boss and an engineer called erin.
pub fn with_server(scene: fn()) {
  scenarios.run(main.main, settings: ["ADMIN_NAME=boss", "ADMIN_PASSWORD=boss password"], () => {
    erin = hire("erin", :engineer)
    for id, device in samples.devices() {
      expect erin.put("/devices/{id}", json.encode(device)).status() == 204
    }

    scene()
  })
}

pub fn sign_up(name: Str) -> TestClient {
  as_user(name).with_login(anonymous().post("/join", "name={name}&password={name}+password", :form))
}

pub fn log_in(name: Str) -> TestClient {
  as_user(name)
    .with_login(anonymous().post("/login", "name={name}&password={name}+password", :form))
}

pub fn role_body(role: Role) -> Text { json.object().put("role", role.name).finish() }

pub fn hire(name: Str, role: Role) -> TestClient {
  client = sign_up(name)
  expect log_in("boss").put("/members/{name}/role", role_body(role)).status() == 204
  client
}
