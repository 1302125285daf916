// Posting events.
import json
import tasks
import server/scenarios { Reply, TestClient }
import /src/main { with_server }
import /src/samples { delete, move, november, write }
import ./client { admin, bytes_on, new_agent, new_owner, send }

test "an agent is told which events were skipped" with scenarios {
  with_server(() => {
    reply = send(new_agent(), [write(2, "/a/x", 1), delete(1, "/a"), move(3, "/b", "/c")])
    skipped = `[{"index":1,"reason":"stale"},{"index":2,"reason":"missing"}]`
    expect reply.int_at("applied") == 1 and reply.json_at("skipped") == skipped
    expect send(new_owner("/a"), [write(3, "/a/x", 2)]).status() == 403
  })
}

test "one bad event refuses its whole batch" with scenarios {
  with_server(() => {
    agent = new_agent()
    for bad in [
      `{"type":"create","at":"2027-01-02T00:00:00Z","path":"/b","size":-1}`,
      `{"type":"create","at":"2027-03-01T10:00:00Z","path":"/b","size":1}`,
      `{"type":"resize","at":"1969-12-31T23:59:59Z","path":"/b","size":1}`,
      `{"type":"delete","at":"2027-01-02T00:00:00Z","path":"/"}`,
      `{"type":"move","at":"2027-01-02T00:00:00Z","from":"/a","to":"/a/b"}`,
      `{"type":"move","at":"2027-01-02T00:00:00Z","from":"/a/x","to":"/a"}`,
    ] {
      body = `{"events":[` + json.encode(write(1, "/a/x", 1)) + ",{bad}]}"
      expect agent.post("/events", body).status() == 400
    }

    expect send(agent, [move(3, "/a", "/b")]).text_at("skipped.0.reason") == "missing"
  })
}

// Posts the creation of those files in /a, late on 1 November in New York.
fn create_named(names: [List<u8>]) -> Reply {
  opening = `{"type":"create","at":"2026-11-01T23:30:00-05:00","size":5,"path":"/a/`
  batch = names.map(name => concat([opening, name, `"}`])).join(",")
  agent = admin().with_header("content-type", "application/json")
  agent.call_with_bytes("POST", "/events", concat([`{"events":[`, batch, "]}"]))
}

test "a name that isn't UTF-8 refuses its whole batch, and a time counts on its date in UTC"
    with scenarios {
  with_server(() => {
    expect create_named([['f'], [0xFF]]).status() == 400
    expect bytes_on(november(30), "/") == 0
    expect create_named([['f']]).status() == 200
    expect bytes_on(november(1), "/") == 0 and bytes_on(november(2), "/") == 5
  })
}

test "a batch is limited in length and in depth" with scenarios {
  with_server(() => {
    expect send(admin(), List.filled(1001, write(1, "/a", 1))).status() == 400
    expect send(admin(), List.filled(25, write(1, "/a".repeat(2001), 1))).status() == 413
  })
}

// Applied a second time, this would replace the archive with the smaller folder.
fn rotate_logs(agent: TestClient, number: Int) -> Reply {
  send(agent.with_header("idempotency-key", "batch-{number}"), [
    move(2, "/{number}/logs", "/{number}/archive"),
    write(2, "/{number}/logs/new", 1),
  ])
}

test "whatever fails, acknowledged events are kept, and a retry counts once" with scenarios {
  with_server(() => {
    agent = new_agent()
    _ = send(agent, List.filled_by(3, number => write(1, "/{number}/logs/old", 10)))
    replies = simulate(() => tasks.map_index(3, number => rotate_logs(agent, number)))
    for number, reply in replies {
      bytes = admin().get("/folder?path=/{number}").int_at("bytes")
      expect bytes == 11 or (bytes == 10 and reply.end is not :status(200))
    }

    retries = tasks.map_index(3, number => rotate_logs(agent, number))
    expect retries.all(reply => reply.int_at("applied") == 2)
    expect admin().get("/folder?path=/").int_at("bytes") == 33
  })
}
