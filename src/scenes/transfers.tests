// Where moved data came from, and where it went.
import server/scenarios { TestClient, kill, start }
import /src/events { Write }
import /src/main { with_server }
import /src/samples { move, noon, november, path }
import ./client {
  add_files, admin, amount_in, becomes_done, create_all, explained, finish, in_november, move_all,
  new_key, new_owner, open_listing, send_all, set_group,
}

// What moved in the period, as its whole, its transfers and its other_moved.
fn transferred(
  query: Str = "path=/eng",
  caller: TestClient = admin(),
  period: Str = in_november,
) -> Text {
  reply = caller.get("/growth?{query}&{period}")
  lines = List.filled_by(reply.int_at("transfers.size"), at => {
    "{reply.text_at("transfers.{at}.path")} {reply.int_at("transfers.{at}.moved")}"
  })

  "{reply.int_at("moved")} [{lines.join(", ")}] {reply.int_at("other_moved")}"
}

test "an explanation says where a folder came from or went, even if a group takes it"
    with scenarios {
  with_server(() => {
    create_all(0, [("/hr/video/a.mp4", 7000)])
    create_all(2, [("/eng/ci/out", 900)])
    move_all(3, [("/hr/video", "/eng/talks")])
    reply = admin().get("/growth?path=/eng&{in_november}")
    expect amount_in(reply, "") == "900 moved 7000"
    expect reply.json_at("transfers") == `[{"path":"/hr/video","moved":7000}]`
    expect reply.json_at("other_moved") == "0"
    expect transferred("path=/hr") == "-7000 [/eng/talks -7000] 0"
    expect transferred("path=/") == "0 [] 0"

    _ = set_group("talks", ["/eng/talks"])
    for _ in 0..2 {
      expect explained("path=/eng") == "900 moved 7000 [talks 0 moved 7000] [/eng/ci 900] 0"
      expect transferred() == "7000 [/hr/video 7000] 0"
      kill()
      start([])
    }
  })
}

test "a file comes from the folder directly above it" with scenarios {
  with_server(() => {
    files = [("/inbox/a", 300), ("/inbox/b", 200), ("/inbox/sub/c", 50), ("/d", 7)]
    create_all(0, files)
    send_all(files.map(((file, _)) => move(november(2), file, "/eng/data/{path(file).name()}")))
    expect transferred() == "557 [/inbox 500, /inbox/sub 50, / 7] 0"
  })
}

test "transfers are ranked by size and then by path, up to the limit" with scenarios {
  with_server(() => {
    create_all(0, [("/eng/old/f", 400), ("/a/f", 400), ("/a-b/f", 400), ("/c/f", 90)])
    move_all(2, [
      ("/eng/old", "/archive/old"),
      ("/a-b", "/eng/b"),
      ("/a", "/eng/a"),
      ("/c", "/eng/c"),
    ])
    expect transferred() == "490 [/a 400, /a-b 400, /archive/old -400, /c 90] 0"
    expect transferred("path=/eng&limit=2") == "490 [/a 400, /a-b 400] -310"
  })
}

test "a folder that leaves and comes back counts at its size each time" with scenarios {
  with_server(() => {
    is_resized = each(true, false)
    create_all(0, [("/eng/p/f", 500)])
    move_all(2, [("/eng/p", "/tmp/p")])
    if is_resized {
      send_all([:resize(Write { at: noon(november(3)), path: path("/tmp/p/f"), size: 650 })])
    }

    move_all(4, [("/tmp/p", "/eng/q")])
    expect transferred() == if is_resized { "150 [/tmp/p 150] 0" } else { "0 [] 0" }
    expect transferred(period: "from=2026-10-31&to=2026-11-02") == "-500 [/tmp/p -500] 0"
  })
}

test "a move of the path itself, or of a folder above it, is in other_moved" with scenarios {
  with_server(() => {
    create_all(0, [("/hr/v/f", 70), ("/eng/a/f", 60)])
    move_all(2, [("/hr/v", "/eng/v")])
    move_all(3, [("/eng", "/rd")])
    expect transferred() == "-60 [/hr/v 70] -130"
    expect transferred("path=/rd") == "130 [] 130"
    expect transferred("path=/rd/a") == "60 [] 60"
    expect transferred("path=/hr") == "-70 [/eng/v -70] 0"
  })
}

test "the moves that a listing finds are transfers" with scenarios {
  with_server(() => {
    create_all(0, [("/hr/v/a", 30), ("/hr/v/b", 20)])
    listing = open_listing(admin(), "/", november(2))
    _ = add_files(admin(), listing, [("/eng/v/a", 30), ("/eng/v/b", 20)])
    _ = finish(admin(), listing, 2)
    expect becomes_done(listing)
    expect transferred() == "50 [/hr/v 50] 0"
  })
}

test "an owner is told the far folders in their branches, and no other takes a place"
    with scenarios {
  with_server(() => {
    create_all(0, [("/eng/ci/f", 80)])
    move_all(2, [("/eng/ci", "/eng/rel/ci")])
    expect transferred("path=/eng/rel", new_owner("/eng")) == "80 [/eng/ci 80] 0"

    create_all(0, [("/hr/layoffs/f", 900), ("/england/f", 300), ("/labs/x/f", 5), ("/labs/f", 1)])
    move_all(3, [
      ("/hr/layoffs", "/eng/rel/a"),
      ("/england", "/eng/rel/b"),
      ("/labs/x/f", "/eng/rel/c"),
      ("/labs/f", "/eng/rel/d"),
    ])
    query = "path=/eng/rel&limit=2"
    expect transferred(query) == "1286 [/hr/layoffs 900, /england 300] 86"
    expect transferred(query, new_owner("/")) == transferred(query)
    expect transferred(query, new_key("ann", "owner", ["/eng", "/labs/x"]))
      == "1286 [/eng/ci 80, /labs/x 5] 1201"
    expect transferred(query, new_owner("/eng")) == "1286 [/eng/ci 80] 1206"
    expect transferred(query, new_owner("/eng/rel")) == "1286 [] 1286"
  })
}
