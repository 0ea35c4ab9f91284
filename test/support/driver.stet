// Drives the built server, with real sockets and files.
import exec
import json { Json }
import settings
import unix
import web
import /src/home { Device, Draft, Effect, Event, Place, Quantity, Room, Setting, Spill, States }

data Login is Json { name: Text, password: Text = "a long password" }
data Joined is Json { token: Text }
data Appointment is Json { role: Text }
data Submitted is Json { id: Text, status: Text }
data Approval is Json { fingerprint: Text }
data Warning is Json { recipes: List<Text>, shortest: List<Text>? }
data Report is Json { fingerprint: Text, needs_engineer: Bool, warnings: List<Warning> }

data Waiting is Json { id: Text, needs_engineer: Bool }
data WaitingPage is Json { items: List<Waiting> }

data Entry is Json { step: Text, note: Text }
data History is Json { items: List<Entry> }

// Starts the server, and waits until it says that it's ready.
fn start() -> exec.Child {
  program = settings.program("PROGRAM") else panic("PROGRAM isn't set")
  options = exec.Start {
    output: :pipe,
    error: :inherit,
    overrides: exec.any_environment(),
    settings: [
      exec.EnvVar { name: "ADMIN_NAME", value: "boss" },
      exec.EnvVar { name: "ADMIN_PASSWORD", value: "a long password" },
    ],
  }

  :started(server) = exec.start(program, options) else panic("the server didn't start")
  if Exec.stream(server, :output)?.next() is none { panic("the server didn't start") }
  server
}

fn client(path: Url, name: Str) -> web.Client {
  url = settings.url("URL") else panic("URL isn't set")
  var api = web.Client { site: web.site(url) }
  token = api.post_json<Joined>(path, json.encode(Login { name })).token
  api.auth = web.bearer_from_secret(copy token, url)
  api
}

fn put<T: Json>(api: web.Client, path: Url, body: T) {
  _ = api.request(path, web.Request { method: "PUT", body: :json(json.encode(body)) })
}

// Each relay has as many states as a device may. They take turns among the rooms, if there are any.
fn relay(number: Int, rooms: Int) -> Setting {
  room: Place = if rooms > 0 { "room-{number % rooms}" } else { none }
  Setting { device: "relay-{number / 50}", state: "{number % 50}", room }
}

// Adds rooms that all spill everything into each other.
fn add_rooms(engineer: web.Client, count: Int) {
  names = List.filled_by(count, i => Text("room-{i}"))
  for name in names { put(engineer, "/rooms/{name}", Room { spills: [] }) }
  for name in names {
    spills = names
      .filter(other => other != name)
      .flat_map(room => { Quantity.all.map(quantity => Spill { quantity, room }) })

    put(engineer, "/rooms/{name}", Room { spills })
  }
}

// Submits a recipe with the longest texts and the most actions that are allowed.
fn submit(author: web.Client, trigger: Event, action: Setting) -> Text {
  draft = Draft {
    title: "🏠".repeat(120),
    description: "🏠".repeat(2_000),
    trigger,
    actions: List.filled(10, action),
  }

  author.post_json<Submitted>("/recipes", json.encode(draft)).id
}

// Submits 200 recipes, of which every other one joins the chain, and reads them as one page. Their
// texts are short, since long ones end a page early.
fn read_a_full_page(engineer: web.Client, size: Int, rooms: Int) {
  author = client("/join", "bo")
  put(engineer, "/devices/bell", Device { kind: :other, states: Map.of_pairs([("on", [])]) })
  expected = List.filled_by(200, i => {
    joins = i % 2 == 0
    action = if joins {
      relay(i * size / 200, rooms)
    } else {
      Setting { device: "bell", state: "on" }
    }

    draft = Draft { title: "Waiting", trigger: :manual, actions: List.filled(10, action) }
    id = author.post_json<Submitted>("/recipes", json.encode(draft)).id
    Waiting { id, needs_engineer: joins }
  })

  if engineer.get_json<WaitingPage>("/queue?limit=200").items != expected
      or author.get_json<WaitingPage>("/recipes?limit=200").items != expected
      or expected[..2].any(item => author.get_json<Waiting>("/recipes/{item.id}") != item) {
    panic("the wrong recipes were said to need the engineer")
  }
}

// Fills the catalog with one chain of `size` recipes, whose last unlocks a door. After a crash, the
// others' histories have to say that they gained that chain, and a recipe that starts the chain has
// to be traced all the way to the lock. If there are rooms, each relay also has effects that spill
// into all of them.
pub fn trace_a_chain(size: Int, rooms: Int = 0) {
  var server = start()
  (boss, erin) = (client("/login", "boss"), client("/join", "erin"))
  put(boss, "/members/erin/role", Appointment { role: "engineer" })
  put(erin, "/devices/door", Device { kind: :lock, states: Map.of_pairs([("unlocked", [])]) })
  add_rooms(erin, rooms)
  effects =
    Quantity.all.filter(_ => rooms > 0).map(quantity => Effect { quantity, direction: :rises })
  var states: States = Map.of_pairs([("0", effects)])
  for i in 1..50 { states["{i}"] = effects }
  relays = Device { kind: :other, states }
  for i in 0..size.ceil_div(50) { put(erin, "/devices/relay-{i}", relays) }

  authors = List.filled_by(size.ceil_div(1_000), i => client("/join", "author{i}"))
  var chain = List<Text>()
  for i in 0..size {
    action = if i == size - 1 {
      Setting { device: "door", state: "unlocked" }
    } else {
      relay(i + 1, rooms)
    }

    id = submit(authors[i / 1_000], :device(relay(i, rooms)), action)
    fingerprint = erin.get_json<Report>("/recipes/{id}/report").fingerprint
    _ = erin.post_json<Submitted>("/recipes/{id}/approve", json.encode(Approval { fingerprint }))
    chain.push(id)
  }

  _ = exec.stop(server, :kill, 0s)
  server = start()

  gain = Entry {
    step: "gained_chain",
    note: "Now reaches a lock or heater through {chain[size - 1]}.",
  }

  for id in chain[..size - 1] {
    if erin.get_json<History>("/recipes/{id}/history").items[2..] != [gain] {
      panic("a gained chain wasn't recorded just once")
    }
  }

  read_a_full_page(erin, size, rooms)
  first = submit(client("/join", "ann"), :manual, relay(0, rooms))
  report = erin.get_json<Report>("/recipes/{first}/report")
  if not report.needs_engineer or report.warnings[0].shortest != [first] + chain {
    panic("the chain wasn't traced to the lock")
  }

  if rooms > 0 {
    put(erin, "/rooms/room-0", Room { spills: [] })
    for i, id in chain[..size - 1] {
      is_released = erin.get_json<Submitted>("/recipes/{id}").status == "released"
      if is_released == ((i + 1) % rooms == 0) { panic("the wrong recipes were recalled") }
    }
  }

  // On Windows, :term is a kill.
  stopped = exec.stop(server, :term, 10s)
  if stopped is not :exited(0) and Process.system() is not :windows {
    panic("the server didn't stop cleanly")
  }
}
