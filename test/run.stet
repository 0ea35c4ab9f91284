// Runs the built server, with real sockets and files.
import exec
import json { Json }
import settings
import unix
import web
import /src/home { Device, Draft, Setting }

data Login is Json { name: Text, password: Text = "a long password" }
data Joined is Json { token: Text }
data Appointment is Json { role: Text }
data Submitted is Json { id: Text }

// Starts the server, and waits until it says that it's ready.
fn start() -> exec.Child {
  program = settings.program("PROGRAM") else panic("PROGRAM isn't set")
  options = exec.Start {
    output: :pipe,
    error: :inherit,
    overrides: exec.any_environment(),
    settings: [
      exec.EnvVar { name: "ADMIN_NAME", value: "boss" },
      exec.EnvVar { name: "ADMIN_PASSWORD", value: "a long password" },
    ],
  }

  :started(server) = exec.start(program, options) else panic("the server didn't start")
  if Exec.stream(server, :output)?.next() is none { panic("the server didn't start") }
  server
}

fn client(path: Url, name: Str) -> web.Client {
  url = settings.url("URL") else panic("URL isn't set")
  var api = web.Client { site: web.site(url) }
  token = api.post_json<Joined>(path, json.encode(Login { name })).token
  api.auth = web.bearer_from_secret(copy token, url)
  api
}

fn put<T: Json>(api: web.Client, path: Url, body: T) {
  _ = api.request(path, web.Request { method: "PUT", body: :json(json.encode(body)) })
}

fn main() {
  var server = start()
  (boss, erin, ann) = (client("/login", "boss"), client("/join", "erin"), client("/join", "ann"))
  put(boss, "/members/erin/role", Appointment { role: "engineer" })
  put(erin, "/devices/lamp", Device { kind: :other, states: Map.of_pairs([("on", [])]) })
  draft = Draft { title: "A", trigger: :manual, actions: [Setting { device: "lamp", state: "on" }] }
  id = ann.post_json<Submitted>("/recipes", json.encode(draft)).id

  // The recipe is really on the disk.
  _ = exec.stop(server, :kill, 0s)
  server = start()
  _ = ann.get("/recipes/{id}")

  // On Windows, :term is a kill.
  stopped = exec.stop(server, :term, 10s)
  if stopped is not :exited(0) and Process.system() is not :windows {
    panic("the server didn't stop cleanly")
  }
}
