// How the scenes call the server, and short ways to write what it replies.
import json
import server/scenarios { Reply, TestClient, as_user, becomes_true }
import /src/events { Event }
import /src/listings { File }
import /src/main { admin_token }
import /src/samples { date, move, noon, november, path, write }

pub fn bearer(name: Str, token: Str) -> TestClient {
  as_user(name).with_header("authorization", "Bearer {token}")
}

pub fn admin() -> TestClient { bearer("root", admin_token) }

pub fn new_key(name: Str, role: Str, branches: List<Text>) -> TestClient {
  body = json.object().put("name", name).put("role", role).put("branches", branches).finish()
  bearer(name, admin().post("/keys", body).text_at("token"))
}

pub fn new_agent() -> TestClient { new_key("scanner", "agent", []) }

pub fn new_owner(top: Str) -> TestClient { new_key("owner of {top}", "owner", [top]) }

pub fn send(agent: TestClient, batch: List<Event>) -> Reply {
  agent.post("/events", json.object().put("events", batch).finish())
}

pub fn send_all(batch: List<Event>) {
  expect send(admin(), batch.sorted_by(event => event.at())).int_at("applied") == batch.size
}

pub fn create_all(on_day: Int, files: [(Str, Int)]) {
  send_all(files.map(((file, size)) => write(november(on_day), file, size)))
}

pub fn move_all(on_day: Int, moves: [(Str, Str)]) {
  send_all(moves.map(((from, to)) => move(november(on_day), from, to)))
}

pub fn set_group(name: Str, patterns: List<Text>, caller: TestClient = admin()) -> Reply {
  caller.put("/groups/{name}", json.object().put("patterns", patterns).finish())
}

// Returns the listing's address.
pub fn open_listing(agent: TestClient, top: Str, on_day: Int) -> Text {
  opened = agent.post("/listings", json.object().put("path", top).put("at", noon(on_day)).finish())
  "/listings/{opened.text_at("id")}"
}

pub fn add_files(agent: TestClient, listing: Str, files: [(Text, Int)]) -> Reply {
  part = files.map(((file, size)) => File { path: path(file), size })
  agent.post("{listing}/files", json.object().put("files", part).finish())
}

pub fn finish(agent: TestClient, listing: Str, file_count: Int) -> Reply {
  agent.post("{listing}/finish", json.object().put("file_count", file_count).finish())
}

pub fn becomes_done(listing: Str) -> Bool {
  becomes_true(5m, () => admin().get(listing).text_at("status") == "done")
}

// Sends a whole listing, and returns its address.
pub fn send_listing(top: Str, on_day: Int, files: [(Text, Int)]) -> Text {
  listing = open_listing(admin(), top, on_day)
  expect add_files(admin(), listing, files).status() == 200
  expect finish(admin(), listing, files.size).status() == 202
  listing
}

pub fn bytes_on(on_day: Int, folder: Str) -> Int {
  admin().get("/folder?path={folder}&date={date(on_day)}").int_at("bytes")
}

pub const in_november = "from=2026-10-31&to=2026-11-30"
pub const in_december = "from=2026-11-30&to=2026-12-31"

// The growth of the part of a reply that has that prefix, and what moved unless that's 0.
pub fn amount_in(reply: Reply, prefix: Str) -> Text {
  (growth, moved) = (reply.int_at("{prefix}growth"), reply.int_at("{prefix}moved"))
  if moved == 0 { "{growth}" } else { "{growth} moved {moved}" }
}

pub fn list_in(reply: Reply, list: Str, label: Str) -> Text {
  lines = List.filled_by(reply.int_at("{list}.size"), at => {
    "{reply.text_at("{list}.{at}.{label}")} {amount_in(reply, "{list}.{at}.")}"
  })

  "[{lines.join(", ")}]"
}

// An explanation, as its whole, its groups, its folders and its other.
pub fn explained(
  query: Str = "path=/",
  caller: TestClient = admin(),
  period: Str = in_november,
) -> Text {
  reply = caller.get("/growth?{query}&{period}")
  lists = "{list_in(reply, "groups", "name")} {list_in(reply, "folders", "path")}"
  "{amount_in(reply, "")} {lists} {amount_in(reply, "other.")}"
}
