// A scene runs the real server on a simulated network, disk and clock, starting on 2027-03-01. The
// ones here try every route, and scenes/ has a file for each subject.
import server/access_test { Customer }
import server/request_search
import server/scenarios
import ./events as file_events { Write }
import ./samples { delete, move, noon, path, write }
import ./scenes/client {
  add_files, admin, becomes_done, finish, new_agent, new_key, open_listing, send, set_group,
}

pub const admin_token = "a-long-token-for-the-tests"

pub fn with_server(scene: fn()) {
  scenarios.run(main, settings: ["ADMIN_TOKENS=root:{admin_token}"], scene)
}

// A department and its owner. The next tests find each route by themselves, starting from these
// requests.
fn set_up_department(name: Str) -> Customer {
  (agent, owner) = (new_agent(), new_key(name, "owner", ["/{name}"]))
  for event in [
    write(1, "/{name}/{name}-a/f", 5),
    :resize(Write { at: noon(1), path: path("/{name}/g"), size: 2 }),
    move(2, "/{name}/{name}-a", "/{name}/{name}-b"),
    delete(2, "/{name}/g"),
  ] {
    _ = send(agent, [event])
  }

  listing = open_listing(agent, "/{name}", 3)
  _ = add_files(agent, listing, [("/{name}/{name}-c/f", 5)])
  _ = finish(agent, listing, 1)
  expect becomes_done(listing)
  _ = set_group("of-{name}", ["/{name}/*"])
  _ = owner.get("/folder?path=/{name}")
  _ = owner.get("/growth?path=/{name}&from=2026-12-31&to=2027-01-05")
  _ = owner.get("/groups/of-{name}/growth?path=/{name}&from=2026-12-31&to=2027-01-05")

  Customer {
    people: [owner],
    staff: [admin(), agent],
    staff_only: ["/keys/*", "/events", "/listings/*", "GET /groups", "PUT DELETE /groups/*"],
  }
}

test "each route keeps departments apart" with scenarios {
  set_time_limit(5m)
  access_test.run(with_server, set_up_department)
}

test "no sequence of requests breaks a rule" (seed: request_search.Seed) with scenarios {
  set_time_limit(5m)
  request_search.run(with_server, seed, set_up_department)
}
