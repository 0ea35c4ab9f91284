// Tests of the whole server. They find each route by themselves.
import server/access_test { Customer }
import server/request_search
import server/scenarios
import ./scenes {
  hire, log_in, mark, publish, revise, send_back, set_spills, sign_up, submit, with_server,
}

with scenarios

fn set_up_customer(name: Str) -> Customer {
  (owner, spare) = (sign_up(name), log_in(name))
  for trigger in [
    `{"type":"manual"}`,
    `{"type":"time","at":"07:30:00"}`,
    `{"type":"device","device":"lamp","state":"off"}`,
    `{"type":"environment","quantity":"light","direction":"falls"}`,
  ] {
    body = `{"title":"`
      + name
      + `","description":"Lights up","actions":[{"device":"lamp","state":"on"}],"trigger":`
      + trigger
      + "}"
    expect owner.post("/recipes", body).status() == 201
  }

  (engineer, reviewer) = (hire("{name}-engineer", :engineer), hire("{name}-reviewer", :reviewer))
  expect set_spills(engineer, "hall", []).status() == 200
  expect set_spills(engineer, "den", ["light hall"]).status() == 200
  released = publish(owner, engineer, "motion rises@den: heater on@hall")
  _ = submit(owner, "lamp off@den: bell on")
  returned = submit(owner, "manual: bell on")
  expect send_back(reviewer, returned).status() == 200
  expect mark(reviewer, released, returned).status() == 204
  expect revise(owner, returned, "lamp on@hall: bell off@den").status() == 200
  expect send_back(reviewer, returned).status() == 200

  Customer {
    people: [owner],
    staff: [engineer, reviewer, log_in("boss")],
    staff_only: [
      "/members/*", "/devices/:id", "/rooms/:id", "/queue", "/recipes/:id/return",
      "/recipes/:id/refer", "/recipes/:id/report", "/recipes/:id/approve",
      "/recipes/:id/incompatible/*",
    ],
    leavers: [(spare, spare.new_request("POST", "/logout", ""))],
  }
}

test "each route keeps customers apart" {
  set_time_limit(5m)
  access_test.run(with_server, set_up_customer, [
    :shared("GET /devices"),
    :shared("GET /rooms"),
    :shared("/catalog/*"),
    :shared_reply("GET /recipes/:id/report"),  // It's for staff, and names any author's copies.
  ])
}

test "no sequence of requests breaks a rule" (seed: request_search.Seed) {
  request_search.run(with_server, seed, set_up_customer)
}
