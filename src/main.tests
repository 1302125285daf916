// These tests run the real server on a simulated network, disk and clock, starting on 2027-03-01.
import random
import tasks
import server/access_test { Customer }
import server/request_search
import server/two_worlds
import server/scenarios {
  Reply, TestClient, anonymous, as_user, becomes_true, day, kill, start, wait,
}
import ./events as file_events { Event, Write }
import ./scenes/client {
  add_files, admin, amount_in, becomes_done, create_all, explained, finish, in_november, list_in,
  move_all, new_agent, new_key, new_owner, open_listing, send, send_all, send_listing, set_group,
}
import ./samples { an_hour_later, date, delete, move, noon, november, path, write }

pub const admin_token = "a-long-token-for-the-tests"

pub fn with_server(scene: fn()) {
  scenarios.run(main, settings: ["ADMIN_TOKENS=root:{admin_token}"], scene)
}

test "a listing comes in parts, and counts only once they've all come" with scenarios {
  with_server(() => {
    agent = new_agent()
    _ = send(agent, [write(1, "/eng/gone", 1), write(1, "/eng/a", 2)])
    listing = open_listing(agent, "/eng", 5)
    for _ in 0..2 {
      expect add_files(agent, listing, [("/eng/b", 40)]).int_at("file_count") == 1
    }

    expect add_files(agent, listing, [("/eng/c", 1), ("/hr/f", 1)]).status() == 400
    expect add_files(agent, listing, [("/eng/b/f", 1)]).status() == 400
    expect finish(agent, listing, 2).text_at("error") == "wrong_count"
    expect finish(new_agent(), listing, 1).status() == 404

    _ = add_files(agent, listing, [("/eng/a", 20)])
    expect admin().get("/folder?path=/eng").int_at("bytes") == 3
    expect finish(agent, listing, 2).status() == 202
    expect becomes_done(listing)

    expect agent.get(listing).json_at("corrections")
      == `{"created":1,"resized":1,"moved":0,"deleted":1,"stale":0}`
    expect admin().get("/folder?path=/eng&date=2027-01-04").int_at("bytes") == 3
    expect admin().get("/folder?path=/eng&date=2027-01-05").int_at("bytes") == 60
    expect add_files(agent, listing, [("/eng/c", 1)]).text_at("error") == "not_open"
  })
}

test "a listing that isn't finished in a week is forgotten, and deletes nothing" with scenarios {
  with_server(() => {
    _ = send(admin(), [write(1, "/a", 1)])
    listing = open_listing(admin(), "/", 5)
    wait(6 * day)
    expect add_files(admin(), listing, [("/b", 2)]).status() == 200
    wait(day + 1h)
    expect finish(admin(), listing, 1).status() == 404
    expect admin().get("/folder?path=/").int_at("bytes") == 1
  })
}

test "a listing can have the longest name" with scenarios {
  with_server(() => {
    listing = open_listing(admin(), "/", 1)
    _ = add_files(admin(), listing, [("/" + each("x", "\u{1}").repeat(4095), 1)])
    _ = finish(admin(), listing, 1)
    expect becomes_done(listing)
  })
}

test "a folder with a long name of control characters is counted, and holds up no listing"
    with scenarios {
  with_server(() => {
    odd = "/" + "\u{1}".repeat(4092) + "/f"
    first = send_listing("/", november(2), [(odd, 5)])
    second = send_listing("/hr", november(3), [("/hr/f", 9)])
    expect becomes_done(first) and becomes_done(second)
    expect admin().get("/folder?path=/hr").int_at("bytes") == 9
    expect admin().get("/folder?path=/").int_at("bytes") == 14
    expect send(admin(), [write(november(4), odd, 5)]).status() == 200
  })
}

// A folder that leaves just room for a file "f". Nearly all of its path is one name, of any
// characters that a name may have, and a digit.
fn longest_folder(edit rng: random.Rng, digit: Int) -> Text {
  others = ["\u{2}", "\u{1f}", " ", ".", "\\", "x", "\u{7f}", "é", "\u{10ffff}"]
  letter = if rng.below(2) == 0 { "\u{1}" } else { others[rng.below(others.size)] }
  (above, below) = [("", ""), ("", ""), ("/a", ""), ("", "/b")][rng.below(4)]
  "{above}/{letter.repeat((4092 - above.size - below.size) / letter.size)}{digit}{below}"
}

// Only the real store limits its keys.
test "any path that can be sent is counted, wherever it's sent" (seed: u64) with scenarios {
  set_time_limit(5m)
  with_server(() => {
    var rng = random.new(seed)
    [listed, written, target] =
      List.filled_by(3, digit => longest_folder(edit rng, digit)) else panic("there are three")

    top = if rng.below(2) == 0 { "/" } else { listed[..] }
    expect becomes_done(send_listing(top, 1, [("{listed}/f", 5)]))
    send_all([write(2, "{written}/f", 70), move(3, listed, target), delete(4, written)])
    expect becomes_done(send_listing(if top == "/" { "/" } else { target[..] }, 5, []))
    for on_day, bytes in [0, 5, 75, 75, 5, 0] {
      expect admin().get("/folder?path=/&date={date(on_day)}").int_at("bytes") == bytes
    }

    expect admin().get("/folder?path={target.percent_encode()}&date={date(3)}").int_at("bytes") == 5
  })
}

// Long paths make this many files take several steps to reconcile.
fn many_files(size: Int) -> List<(Text, Int)> {
  List.filled_by(40, number => ("/{"x".repeat(4000)}/{number}", size))
}

test "listings that are finished together each count on their own date, and spare a newer event"
    with scenarios {
  with_server(() => {
    agent = new_agent()
    (first, second) = (open_listing(agent, "/", 1), open_listing(agent, "/", 2))
    _ = add_files(agent, first, many_files(1))
    _ = add_files(agent, second, many_files(2))
    _ = simulate(only: [], () => tasks.map_index(2, task => {
      if task == 0 { return send(agent, [write(3, "/new", 5)]) }
      _ = finish(agent, first, 40)
      finish(agent, second, 40)
    }))

    expect becomes_done(first) and becomes_done(second)
    sizes =
      [1, 2, 3].map(on_day => admin().get("/folder?path=/&date={date(on_day)}").int_at("bytes"))
    expect sizes == [40, 80, 85]
  })
}

test "events that come while a listing is reconciled win if they're newer, and else lose"
    with scenarios {
  with_server(() => {
    (agent, files) = (new_agent(), many_files(2))
    listing = open_listing(agent, "/", 2)
    _ = add_files(agent, listing, files)
    _ = simulate(only: [], () => tasks.map_index(3, task => match task {
      0 => finish(agent, listing, 40)
      1 => send(agent, [write(3, files[0].0, 100), delete(3, files[9].0), write(3, "/new", 1000)])
      else => send(agent, [write(1, files[5].0, 7), write(1, "/gone", 7)])
    }))

    expect becomes_done(listing)
    expect admin().get("/folder?path=/").int_at("bytes") == 38 * 2 + 100 + 1000
  })
}

test "whatever fails, a listing that was accepted is reconciled to the end" with scenarios {
  set_time_limit(5m)
  with_server(() => {
    listing = open_listing(admin(), "/", 1)
    _ = add_files(admin(), listing, many_files(3))
    reply = simulate(() => {
      finished = finish(admin(), listing, 40)
      wait(1s)
      finished
    })

    if reply.end is not :status(202) { _ = finish(admin(), listing, 40) }
    expect becomes_done(listing)
    expect admin().get(listing).int_at("corrections.created") == 40
    expect admin().get("/folder?path=/").int_at("bytes") == 120
  })
}

// The size of /o at the end of the period, its growth and what moved.
fn size_and_growth(period: Str) -> Text {
  reply = admin().get("/growth?path=/o&{period}")
  "{reply.int_at("bytes_after")} {amount_in(reply, "")}"
}

// November's scan finds /o/b/v/f, and `also`, while that folder is renamed to /o/z.
fn scan_during_rename(renamed: Str, also: [(Text, Int)] = []) {
  create_all(0, [("/o/a/v/f", 7000), ("/o/a/k", 1), ("/o/b/j", 2)])
  send_all([an_hour_later(move(november(20), renamed, "/o/z"))])
  found: List<(Text, Int)> = [("/o/b/v/f", 7000), ("/o/a/k", 1), ("/o/b/j", 2)]
  expect becomes_done(send_listing("/", november(20), found + also))
}

test "a missed move isn't growth because either end was renamed during the scan" with scenarios {
  with_server(() => {
    (source, target) = each(("/o/z", "/o/b"), ("/o/a", "/o/z"))
    scan_during_rename(if source == "/o/z" { "/o/a" } else { "/o/b" })
    expect size_and_growth(in_november) == "7003 0"

    found = [("{target}/v/f", 7000), ("{source}/k", 1), ("{target}/j", 2)]
    expect becomes_done(send_listing("/", november(50), found))
    expect size_and_growth("from=2026-11-30&to=2026-12-31") == "7003 0"
    for (folder, bytes) in [(target, 7002), (source, 1)] {
      expect admin().get("/folder?path={folder}&date=2026-12-31").int_at("bytes") == bytes
    }
  })
}

test "a copy is growth although the original was renamed during the scan" with scenarios {
  with_server(() => {
    scan_during_rename("/o/a", [(each("/o/a/v/f", "/o/z/v/f"), 7000)])
    expect size_and_growth(in_november) == "14003 7000"
  })
}

// On 2 November, deletes those paths in turn, or else sends a listing that has only /eng/keep/f.
fn remove_or_list(gone: [Text]) {
  if each(true, false) {
    send_all(gone.map(place => delete(november(2), place)))
  } else {
    expect becomes_done(send_listing("/", november(2), [("/eng/keep/f", 1)]))
  }
}

test "a removed folder's loss doesn't follow the one that's built in its place" with scenarios {
  with_server(() => {
    is_nested = each(true, false)
    gone: List<Text> = if is_nested {
      ["/eng/build/x/old", "/eng/build/x"]
    } else {
      ["/eng/build/old"]
    }

    create_all(0, [("/eng/keep/f", 1), (gone[0], 5000)])
    remove_or_list(gone + ["/eng/build"])
    create_all(3, [("/eng/build/new", 5200)])
    move_all(4, [("/eng/build", "/eng/release")])
    loser = if is_nested { "/eng/build/x" } else { "/eng/build" }
    expect explained("path=/eng") == "200 [] [/eng/release 5200, {loser} -5000] 0"
  })
}

test "a project that's removed a piece at a time is listed beside the one that replaces it"
    with scenarios {
  with_server(() => {
    modules = List.filled_by(4, at => "m{at + 1}")
    create_all(0, [("/eng/keep/f", 1)])
    send_all(modules.map(name => write(november(0), "/eng/old/{name}/f", 1000)))
    remove_or_list(
      modules.flat_map(name => ["/eng/old/{name}/f", "/eng/old/{name}"]) + ["/eng/old"]
    )
    send_all(modules.map(name => write(november(3), "/eng/new/{name}/f", 1000)))
    send_all(List.filled_by(10, at => write(november(5), "/home/u{at + 1}/f", at + 1)))

    new = modules.reversed().map(name => "/eng/new/{name} 1000").join(", ")
    expect explained().starts_with("55 [] [/eng/old -4000, {new}, ")
  })
}

test "backups that are removed night by night are churn, and stay in their group" with scenarios {
  with_server(() => {
    joint = each("-", "/")
    var batch: List<Event> = [write(november(30), "/eng/builds/out", 800)]
    for night in 1..=30 {
      batch.extend([
        write(november(0), "/backup/oct{joint}{night}/db", 1000),
        delete(november(night), "/backup/oct{joint}{night}/db"),
        delete(november(night), "/backup/oct{joint}{night}"),
        write(november(night), "/backup/nov{joint}{night}/db", 1001),
      ])
    }

    send_all(batch + [delete(november(30), "/backup/oct")])
    expect explained("path=/&limit=2") == "830 [] [/eng/builds 800, /backup 30] 0"
    if joint == "-" { expect explained().starts_with("830 [] [/eng/builds 800") }

    _ = set_group("backups", [if joint == "-" { "/backup/*" } else { "/backup/*/*" }])
    expect explained() == "830 [backups 30] [/eng/builds 800] 0"
  })
}

// What moved in the period, as its whole, its transfers and its other_moved.
fn transferred(
  query: Str = "path=/eng",
  caller: TestClient = admin(),
  period: Str = in_november,
) -> Text {
  reply = caller.get("/growth?{query}&{period}")
  lines = List.filled_by(reply.int_at("transfers.size"), at => {
    "{reply.text_at("transfers.{at}.path")} {reply.int_at("transfers.{at}.moved")}"
  })

  "{reply.int_at("moved")} [{lines.join(", ")}] {reply.int_at("other_moved")}"
}

test "an explanation says where a folder came from or went, even if a group takes it"
    with scenarios {
  with_server(() => {
    create_all(0, [("/hr/video/a.mp4", 7000)])
    create_all(2, [("/eng/ci/out", 900)])
    move_all(3, [("/hr/video", "/eng/talks")])
    reply = admin().get("/growth?path=/eng&{in_november}")
    expect amount_in(reply, "") == "900 moved 7000"
    expect reply.json_at("transfers") == `[{"path":"/hr/video","moved":7000}]`
    expect reply.json_at("other_moved") == "0"
    expect transferred("path=/hr") == "-7000 [/eng/talks -7000] 0"
    expect transferred("path=/") == "0 [] 0"

    _ = set_group("talks", ["/eng/talks"])
    for _ in 0..2 {
      expect explained("path=/eng") == "900 moved 7000 [talks 0 moved 7000] [/eng/ci 900] 0"
      expect transferred() == "7000 [/hr/video 7000] 0"
      kill()
      start([])
    }
  })
}

test "a file comes from the folder directly above it" with scenarios {
  with_server(() => {
    files = [("/inbox/a", 300), ("/inbox/b", 200), ("/inbox/sub/c", 50), ("/d", 7)]
    create_all(0, files)
    send_all(files.map(((file, _)) => move(november(2), file, "/eng/data/{path(file).name()}")))
    expect transferred() == "557 [/inbox 500, /inbox/sub 50, / 7] 0"
  })
}

test "transfers are ranked by size and then by path, up to the limit" with scenarios {
  with_server(() => {
    create_all(0, [("/eng/old/f", 400), ("/a/f", 400), ("/a-b/f", 400), ("/c/f", 90)])
    move_all(2, [
      ("/eng/old", "/archive/old"),
      ("/a-b", "/eng/b"),
      ("/a", "/eng/a"),
      ("/c", "/eng/c"),
    ])
    expect transferred() == "490 [/a 400, /a-b 400, /archive/old -400, /c 90] 0"
    expect transferred("path=/eng&limit=2") == "490 [/a 400, /a-b 400] -310"
  })
}

test "a folder that leaves and comes back counts at its size each time" with scenarios {
  with_server(() => {
    is_resized = each(true, false)
    create_all(0, [("/eng/p/f", 500)])
    move_all(2, [("/eng/p", "/tmp/p")])
    if is_resized {
      send_all([:resize(Write { at: noon(november(3)), path: path("/tmp/p/f"), size: 650 })])
    }

    move_all(4, [("/tmp/p", "/eng/q")])
    expect transferred() == if is_resized { "150 [/tmp/p 150] 0" } else { "0 [] 0" }
    expect transferred(period: "from=2026-10-31&to=2026-11-02") == "-500 [/tmp/p -500] 0"
  })
}

test "a move of the path itself, or of a folder above it, is in other_moved" with scenarios {
  with_server(() => {
    create_all(0, [("/hr/v/f", 70), ("/eng/a/f", 60)])
    move_all(2, [("/hr/v", "/eng/v")])
    move_all(3, [("/eng", "/rd")])
    expect transferred() == "-60 [/hr/v 70] -130"
    expect transferred("path=/rd") == "130 [] 130"
    expect transferred("path=/rd/a") == "60 [] 60"
    expect transferred("path=/hr") == "-70 [/eng/v -70] 0"
  })
}

test "the moves that a listing finds are transfers" with scenarios {
  with_server(() => {
    create_all(0, [("/hr/v/a", 30), ("/hr/v/b", 20)])
    listing = open_listing(admin(), "/", november(2))
    _ = add_files(admin(), listing, [("/eng/v/a", 30), ("/eng/v/b", 20)])
    _ = finish(admin(), listing, 2)
    expect becomes_done(listing)
    expect transferred() == "50 [/hr/v 50] 0"
  })
}

test "an owner is told the far folders in their branches, and no other takes a place"
    with scenarios {
  with_server(() => {
    create_all(0, [("/eng/ci/f", 80)])
    move_all(2, [("/eng/ci", "/eng/rel/ci")])
    expect transferred("path=/eng/rel", new_owner("/eng")) == "80 [/eng/ci 80] 0"

    create_all(0, [("/hr/layoffs/f", 900), ("/england/f", 300), ("/labs/x/f", 5), ("/labs/f", 1)])
    move_all(3, [
      ("/hr/layoffs", "/eng/rel/a"),
      ("/england", "/eng/rel/b"),
      ("/labs/x/f", "/eng/rel/c"),
      ("/labs/f", "/eng/rel/d"),
    ])
    query = "path=/eng/rel&limit=2"
    expect transferred(query) == "1286 [/hr/layoffs 900, /england 300] 86"
    expect transferred(query, new_owner("/")) == transferred(query)
    expect transferred(query, new_key("ann", "owner", ["/eng", "/labs/x"]))
      == "1286 [/eng/ci 80, /labs/x 5] 1201"
    expect transferred(query, new_owner("/eng")) == "1286 [/eng/ci 80] 1206"
    expect transferred(query, new_owner("/eng/rel")) == "1286 [] 1286"
  })
}

// A department and its owner. The next tests find each route by themselves, starting from these
// requests.
fn set_up_department(name: Str) -> Customer {
  (agent, owner) = (new_agent(), new_key(name, "owner", ["/{name}"]))
  for event in [
    write(1, "/{name}/{name}-a/f", 5),
    :resize(Write { at: noon(1), path: path("/{name}/g"), size: 2 }),
    move(2, "/{name}/{name}-a", "/{name}/{name}-b"),
    delete(2, "/{name}/g"),
  ] {
    _ = send(agent, [event])
  }

  listing = open_listing(agent, "/{name}", 3)
  _ = add_files(agent, listing, [("/{name}/{name}-c/f", 5)])
  _ = finish(agent, listing, 1)
  expect becomes_done(listing)
  _ = set_group("of-{name}", ["/{name}/*"])
  _ = owner.get("/folder?path=/{name}")
  _ = owner.get("/growth?path=/{name}&from=2026-12-31&to=2027-01-05")
  _ = owner.get("/groups/of-{name}/growth?path=/{name}&from=2026-12-31&to=2027-01-05")

  Customer {
    people: [owner],
    staff: [admin(), agent],
    staff_only: ["/keys/*", "/events", "/listings/*", "GET /groups", "PUT DELETE /groups/*"],
  }
}

test "each route keeps departments apart" with scenarios {
  set_time_limit(5m)
  access_test.run(with_server, set_up_department)
}

test "no sequence of requests breaks a rule" (seed: request_search.Seed) with scenarios {
  set_time_limit(5m)
  request_search.run(with_server, seed, set_up_department)
}

// This tries every combination of the scene's words in /growth's inputs, so the scene is small.
test "one department can't tell that another has a new folder" with scenarios {
  set_time_limit(5m)
  two_worlds.run(with_server, worlds => {
    (hr, eng) = (new_owner("/hr"), new_owner("/eng"))
    _ = send(admin(), [write(1, "/eng/f", 5)])
    _ = worlds.secretly(owner: hr, outsiders: [eng, anonymous()], () => send(admin(), [
      write(1, "/hr/layoffs/f", 5),
    ]))
    worlds.also_get(["/folder?path=/hr/layoffs", "/growth?path=/eng&from=2026-12-31&to=2027-01-05"])
  })
}

// This past and the next look the same from inside /co/eng.
fn eventful_past() -> List<Event> {
  [
    write(1, "/co/f", 9),
    write(1, "/hr/x/f", 7),
    write(1, "/hr/x/y/f", 9),
    delete(2, "/hr/x/y"),
    move(2, "/hr/x", "/co/eng/x"),
    move(2, "/co/eng/y", "/hr/y"),
    write(2, "/hr/y/f", 9),
    move(2, "/co", "/hr"),
    move(2, "/hr", "/co"),
    move(3, "/co", "/hr"),
    write(3, "/hr/eng/x/f", 8),
    move(4, "/hr", "/co"),
    delete(5, "/co"),
  ]
}

fn quiet_past() -> List<Event> {
  [
    write(2, "/co/x/f", 7),
    move(2, "/co/x", "/co/eng/x"),
    move(2, "/co/eng/y", "/co/y"),
    move(3, "/co/eng", "/co/y"),
    write(4, "/co/x/x/f", 8),
    move(4, "/co/x", "/co/eng"),
    delete(5, "/co/eng"),
  ]
}

// two_worlds would try too many combinations of these scenes' words, so this names its questions.
fn answers_after(past: List<Event>) -> List<Text> {
  var answers = List<Text>()
  with_server(() => {
    eng = new_owner("/co/eng")
    _ = send(admin(), [write(1, "/co/eng/y/f", 5)])
    expect send(admin(), past).int_at("applied") == past.size
    for folder in ["/co", "/hr/y", "/co/eng", "/co/eng/x", "/co/eng/x/y", "/co/eng/y"] {
      for on_day in 1..=5 {
        for question in [
          "/folder?path={folder}&date={date(on_day)}",
          "/growth?path={folder}&from={date(on_day - 1)}&to={date(on_day)}",
          "/growth?path={folder}&from={date(0)}&to={date(on_day)}",
        ] {
          reply = eng.get(question)
          answers.push("{question}: {reply.status()} {reply.body}")
        }
      }
    }
  })

  answers
}

test "an owner can't tell what's at the other end of a move, or what happened above their branch"
    with scenarios {
  expect answers_after(eventful_past()) == answers_after(quiet_past())
}
