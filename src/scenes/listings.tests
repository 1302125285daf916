// Sending full listings, and what happens as they're reconciled.
import random
import tasks
import server/scenarios { day, wait }
import /src/events { Write }
import /src/main { with_server }
import /src/samples { date, delete, move, noon, november, path, write }
import ./client {
  add_files, admin, becomes_done, bytes_on, create_all, explained, finish, in_december, new_agent,
  open_listing, send, send_all, send_listing,
}

test "a listing comes in parts, and counts only once they've all come" with scenarios {
  with_server(() => {
    agent = new_agent()
    _ = send(agent, [write(1, "/eng/gone", 1), write(1, "/eng/a", 2)])
    listing = open_listing(agent, "/eng", 5)
    for _ in 0..2 {
      expect add_files(agent, listing, [("/eng/b", 40)]).int_at("file_count") == 1
    }

    expect add_files(agent, listing, [("/eng/c", 1), ("/hr/f", 1)]).status() == 400
    expect add_files(agent, listing, [("/eng/b/f", 1)]).status() == 400
    expect finish(agent, listing, 2).text_at("error") == "wrong_count"
    expect finish(new_agent(), listing, 1).status() == 404

    _ = add_files(agent, listing, [("/eng/a", 20)])
    expect admin().get("/folder?path=/eng").int_at("bytes") == 3
    expect finish(agent, listing, 2).status() == 202
    expect becomes_done(listing)

    expect agent.get(listing).json_at("corrections")
      == `{"created":1,"resized":1,"moved":0,"deleted":1,"stale":0}`
    expect admin().get("/folder?path=/eng&date=2027-01-04").int_at("bytes") == 3
    expect admin().get("/folder?path=/eng&date=2027-01-05").int_at("bytes") == 60
    expect add_files(agent, listing, [("/eng/c", 1)]).text_at("error") == "not_open"
  })
}

test "a listing that isn't finished in a week is forgotten, and deletes nothing" with scenarios {
  with_server(() => {
    _ = send(admin(), [write(1, "/a", 1)])
    listing = open_listing(admin(), "/", 5)
    wait(6 * day)
    expect add_files(admin(), listing, [("/b", 2)]).status() == 200
    wait(day + 1h)
    expect finish(admin(), listing, 1).status() == 404
    expect admin().get("/folder?path=/").int_at("bytes") == 1
  })
}

test "a listing can have the longest name" with scenarios {
  with_server(() => {
    listing = open_listing(admin(), "/", 1)
    _ = add_files(admin(), listing, [("/" + each("x", "\u{1}").repeat(4095), 1)])
    _ = finish(admin(), listing, 1)
    expect becomes_done(listing)
  })
}

test "a folder with a long name of control characters is counted, and holds up no listing"
    with scenarios {
  with_server(() => {
    odd = "/" + "\u{1}".repeat(4092) + "/f"
    first = send_listing("/", november(2), [(odd, 5)])
    second = send_listing("/hr", november(3), [("/hr/f", 9)])
    expect becomes_done(first) and becomes_done(second)
    expect admin().get("/folder?path=/hr").int_at("bytes") == 9
    expect admin().get("/folder?path=/").int_at("bytes") == 14
    expect send(admin(), [write(november(4), odd, 5)]).status() == 200
  })
}

// A folder that leaves just room for a file "f". Nearly all of its path is one name, of any
// characters that a name may have, and a digit.
fn longest_folder(edit rng: random.Rng, digit: Int) -> Text {
  others = ["\u{2}", "\u{1f}", " ", ".", "\\", "x", "\u{7f}", "é", "\u{10ffff}"]
  letter = if rng.below(2) == 0 { "\u{1}" } else { others[rng.below(others.size)] }
  (above, below) = [("", ""), ("", ""), ("/a", ""), ("", "/b")][rng.below(4)]
  "{above}/{letter.repeat((4092 - above.size - below.size) / letter.size)}{digit}{below}"
}

// Only the real store limits its keys.
test "any path that can be sent is counted, wherever it's sent" (seed: u64) with scenarios {
  set_time_limit(5m)
  with_server(() => {
    var rng = random.new(seed)
    [listed, written, target] =
      List.filled_by(3, digit => longest_folder(edit rng, digit)) else panic("there are three")

    top = if rng.below(2) == 0 { "/" } else { listed[..] }
    expect becomes_done(send_listing(top, 1, [("{listed}/f", 5)]))
    send_all([write(2, "{written}/f", 70), move(3, listed, target), delete(4, written)])
    expect becomes_done(send_listing(if top == "/" { "/" } else { target[..] }, 5, []))
    for on_day, bytes in [0, 5, 75, 75, 5, 0] { expect bytes_on(on_day, "/") == bytes }

    expect bytes_on(3, target.percent_encode()) == 5
  })
}

// Long paths make this many files take several steps to reconcile.
fn many_files(size: Int) -> List<(Text, Int)> {
  List.filled_by(40, number => ("/{"x".repeat(4000)}/{number}", size))
}

test "listings that are finished together each count on their own date, and spare a newer event"
    with scenarios {
  with_server(() => {
    agent = new_agent()
    (first, second) = (open_listing(agent, "/", 1), open_listing(agent, "/", 2))
    _ = add_files(agent, first, many_files(1))
    _ = add_files(agent, second, many_files(2))
    _ = simulate(only: [], () => tasks.map_index(2, task => {
      if task == 0 { return send(agent, [write(3, "/new", 5)]) }
      _ = finish(agent, first, 40)
      finish(agent, second, 40)
    }))

    expect becomes_done(first) and becomes_done(second)
    sizes = [1, 2, 3].map(on_day => bytes_on(on_day, "/"))
    expect sizes == [40, 80, 85]
  })
}

test "events that come while a listing is reconciled win if they're newer, and else lose"
    with scenarios {
  with_server(() => {
    (agent, files) = (new_agent(), many_files(2))
    listing = open_listing(agent, "/", 2)
    _ = add_files(agent, listing, files)
    _ = simulate(only: [], () => tasks.map_index(3, task => match task {
      0 => finish(agent, listing, 40)
      1 => send(agent, [write(3, files[0].0, 100), delete(3, files[9].0), write(3, "/new", 1000)])
      else => send(agent, [write(1, files[5].0, 7), write(1, "/gone", 7)])
    }))

    expect becomes_done(listing)
    expect admin().get("/folder?path=/").int_at("bytes") == 38 * 2 + 100 + 1000
  })
}

test "whatever fails, a listing that was accepted is reconciled to the end" with scenarios {
  set_time_limit(5m)
  with_server(() => {
    listing = open_listing(admin(), "/", 1)
    _ = add_files(admin(), listing, many_files(3))
    reply = simulate(() => {
      finished = finish(admin(), listing, 40)
      wait(1s)
      finished
    })

    if reply.end is not :status(202) { _ = finish(admin(), listing, 40) }
    expect becomes_done(listing)
    expect admin().get(listing).int_at("corrections.created") == 40
    expect admin().get("/folder?path=/").int_at("bytes") == 120
  })
}

test "a move that's reported after a write at its new path is growth for good" with scenarios {
  with_server(() => {
    create_all(0, [("/o/a/f", 7000)])
    send_all([:resize(Write { at: noon(november(3)), path: path("/o/b/f"), size: 7001 })])
    expect send(admin(), [move(november(2), "/o/a", "/o/b")]).text_at("skipped.0.reason") == "stale"
    expect becomes_done(send_listing("/", november(50), [("/o/b/f", 7001)]))
    expect explained("path=/o") == "7001 [] [/o/b 7001] 0"
    expect explained("path=/o", period: in_december) == "-7000 [] [/o/a -7000] 0"
  })
}

// Sends a whole listing, and returns its corrections once it's done.
fn corrections_of(top: Str, on_day: Int, files: [(Text, Int)]) -> Text {
  listing = send_listing(top, on_day, files)
  expect becomes_done(listing)
  admin().get(listing).json_at("corrections")
}

test "an empty listing deletes its branch, and the next brings it back as growth" with scenarios {
  with_server(() => {
    create_all(0, [("/eng/a/f", 7000)])
    expect corrections_of("/eng", november(30), [])
      == `{"created":0,"resized":0,"moved":0,"deleted":1,"stale":0}`
    expect corrections_of("/eng", november(31), [("/eng/a/f", 7000)])
      == `{"created":1,"resized":0,"moved":0,"deleted":0,"stale":0}`
    expect explained("path=/eng") == "-7000 [] [/eng/a -7000] 0"
    expect explained("path=/eng", period: in_december) == "7000 [] [/eng/a 7000] 0"
  })
}

test "a deletion beneath a file, or an empty listing of its path, deletes the file" with scenarios {
  with_server(() => {
    create_all(0, [("/hr/f", 70), ("/hr/g", 5), ("/hr/k", 1)])
    send_all([delete(november(2), "/hr/f/x")])
    expect bytes_on(november(2), "/hr") == 6
    expect corrections_of("/hr/g", november(3), [])
      == `{"created":0,"resized":0,"moved":0,"deleted":0,"stale":0}`
    expect bytes_on(november(3), "/hr") == 1
  })
}
