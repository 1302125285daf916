// What the scripts share: running the built server, and posting events to it. The events have their
// own types here, so that the scripts see the server only as an agent does.
import exec
import json { Json }
import settings
import web

const token = "a-long-token-for-the-tests"

pub data Write { at: Moment, path: Text, size: Int }
pub data Delete { at: Moment, path: Text }
pub data Move { at: Moment, from: Text, to: Text }
pub type Event = create(Write) | resize(Write) | delete(Delete) | move(Move)
pub Event is Json { tag = :member("type") }

data Receipt is Json { applied: Int }

// Starts the server, and waits until it says that it's ready. `log` is where its log goes.
pub fn start(log: exec.Stdio = :default) -> exec.Child {
  program = settings.program("PROGRAM") else panic("PROGRAM isn't set")
  options = exec.Start {
    output: :pipe,
    error: log,
    env: [exec.Variable { name: "ADMIN_TOKENS", value: "root:{token}" }],
    overrides: exec.any_environment(),
  }

  :started(server) = exec.start(program, options) else panic("the server didn't start")
  if Exec.stream(server, :output)?.next() is none { panic("the server didn't start") }
  server
}

// A client that calls the server as an administrator.
pub fn connect() -> web.Client {
  url = settings.url("URL") else panic("URL isn't set")
  web.Client { site: web.site(url), auth: web.bearer_from_secret(token, url), timeout: 10m }
}

pub fn send(api: web.Client, events: List<Event>) {
  receipt = api.post_json<Receipt>("/events", json.object().put("events", events).finish())
  if receipt.applied != events.size { panic("an event was skipped") }
}
