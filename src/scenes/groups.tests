// Setting groups, and how they show in an explanation.
import tasks
import server/scenarios { TestClient, kill, start }
import /src/events { Event }
import /src/main { with_server }
import /src/samples { delete, move, nightly_backups, november, rising_sizes, write }
import ./client {
  admin, amount_in, create_all, explained, in_november, list_in, move_all, new_agent, new_owner,
  send_all, set_group,
}

test "groups are listed by name, replaced and deleted, and outlast a crash" with scenarios {
  with_server(() => {
    expect admin().get("/groups").body == `{"groups":[]}`
    for name in ["b", "a0", "a-1", "a"] { _ = set_group(name, ["/old"]) }
    replaced = set_group("b", ["/z/*", "/a", "/a"])
    expect replaced.status() == 200
      and replaced.body == `{"name":"b","patterns":["/z/*","/a","/a"]}`
    expect admin().delete("/groups/a0").status() == 204
    kill()
    start([])

    expect admin().delete("/groups/a0").status() == 404
    expect admin().delete("/groups/{"A".repeat(4000)}").status() == 404
    expect admin().get("/groups").json_at("groups")
      == `[{"name":"a","patterns":["/old"]},{"name":"a-1","patterns":["/old"]},`
        + "{replaced.body}]"
  })
}

test "only administrators set, list and delete groups" with scenarios {
  with_server(() => {
    caches = set_group("caches", ["/home/*/.cache"])
    for caller in [new_agent(), new_owner("/"), new_owner("/home/bob")] {
      expect caller.get("/groups").status() == 403
      for name in ["caches", "nope", "Bad"] {
        expect set_group(name, ["/x"], caller).status() == 403
        expect caller.delete("/groups/{name}").status() == 403
      }
    }

    expect admin().get("/groups").json_at("groups") == "[{caches.body}]"
  })
}

test "a group that breaks the rules is refused, and changes nothing" with scenarios {
  with_server(() => {
    _ = set_group("a", ["/srv/*"])
    bad_patterns: List<List<Text>> = [
      [],
      ["/"],
      ["srv/*"],
      ["/x", "/srv/*/"],
      ["/srv/../*"],
      ["/" + "*".repeat(4096)],
      List.filled_by(11, at => "/{at}"),
    ]
    for patterns in bad_patterns { expect set_group("a", patterns).status() == 400 }
    for name in ["Backups", "a_b", "a%20b", "", "a/b", "a%2Fb", "%C3%A9", "a".repeat(65)] {
      expect set_group(name, ["/x"]).status() == 400
    }

    expect admin().get("/groups").body == `{"groups":[{"name":"a","patterns":["/srv/*"]}]}`
  })
}

test "a group can have the longest name, and ten of the longest patterns" with scenarios {
  with_server(() => {
    patterns = List.filled(10, "/" + each("x", "\u{1}").repeat(4095))
    caller = admin().with_header("idempotency-key", "longest")
    expect set_group("a".repeat(64), patterns, caller).int_at("patterns.size") == 10
  })
}

test "there's no 51st group, even if several are set at once" with scenarios {
  with_server(() => {
    for name in ["a"] + List.filled_by(48, at => "{at}") { _ = set_group(name, ["/x"]) }
    replies = simulate(only: [], () => tasks.map_index(3, at => set_group("new-{at}", ["/x"])))
    expect replies.map(reply => reply.status()).sorted() == [200, 400, 400]
    expect set_group("a", ["/y"]).status() == 200
    expect admin().get("/groups").int_at("groups.size") == 50
  })
}

fn send_nightly_backups() {
  build = write(november(30), "/srv/eng/builds/out", 800)
  send_all([build] + nightly_backups("/srv/nightly-", "-", rising_sizes))
}

test "backups that are named as a group are one line, until the group is deleted" with scenarios {
  with_server(() => {
    send_nightly_backups()
    ungrouped = admin().get("/growth?path=/&{in_november}")
    expect ungrouped.json_at("groups") == "[]"

    _ = set_group("backups", ["/srv/nightly-*"])
    for _ in 0..2 {
      for query in ["path=/", "path=/&limit=1", "path=/srv"] {
        expect explained(query) == "830 [backups 30] [/srv/eng/builds 800] 0"
      }

      kill()
      start([])
    }

    expect admin().delete("/groups/backups").status() == 204
    expect admin().delete("/groups/backups").status() == 404
    expect admin().get("/growth?path=/&{in_november}").body == ungrouped.body
  })
}

fn fill_caches() {
  _ = set_group("caches", ["/home/*/.cache"])
  create_all(2, [
    ("/home/ann/.cache/x/f", 300),
    ("/home/bob/.cache/f", 200),
    ("/home/bob/docs/f", 40),
    ("/home/cy/.cache", 7),
    ("/home/di/old/.cache/f", 5),
  ])
}

test "a member is a folder beneath the path, whose whole path matches" with scenarios {
  with_server(() => {
    fill_caches()
    expect explained()
      == "552 [caches 500] [/home/bob/docs 40, /home/cy 7, /home/di/old/.cache 5] 0"
    expect explained("path=/home/ann/.cache") == "300 [] [/home/ann/.cache/x 300] 0"
    expect explained("path=/home/ann/.cache/x") == "300 [] [/home/ann/.cache/x 300] 0"
  })
}

test "a change goes to the nearest member, which is in the first group by name" with scenarios {
  with_server(() => {
    _ = set_group("zed", ["/backup/*1"])
    _ = set_group("weekly", ["/backup/w*"])
    _ = set_group("all", ["/backup"])
    create_all(2, [
      ("/backup/f", 10),
      ("/backup/w1/f", 200),
      ("/backup/d1/f", 30),
      ("/backup/d2/f", 20),
    ])
    expect explained() == "260 [weekly 200, all 30, zed 30] [] 0"
    expect explained("path=/backup") == "260 [weekly 200, zed 30] [/backup/d2 20, /backup 10] 0"
  })
}

test "a folder is a member by its name at the end of the period" with scenarios {
  with_server(() => {
    _ = set_group("scratch", ["/eng/tmp-*"])
    create_all(0, [("/hr/v/f", 7000), ("/eng/old/f", 400)])
    create_all(2, [("/eng/tmp-a/f", 100), ("/eng/work/f", 60)])
    send_all([
      move(november(3), "/eng/tmp-a", "/eng/release"),
      move(november(3), "/eng/work", "/eng/tmp-b"),
      move(november(3), "/eng/old", "/eng/tmp-c"),
      move(november(3), "/hr/v", "/eng/tmp-d"),
    ])
    expect explained() == "160 [scratch 60] [/eng/release 100] 0"
    expect explained("path=/eng") == "160 moved 7000 [scratch 60 moved 7000] [/eng/release 100] 0"
  })
}

test "a group doesn't look into a folder that was deleted whole" with scenarios {
  with_server(() => {
    _ = set_group("caches", ["/home/*/.cache"])
    create_all(0, [
      ("/home/ann/.cache/f", 300),
      ("/home/ann/docs/f", 50),
      ("/home/bob/.cache/f", 200),
    ])
    send_all([delete(november(2), "/home/ann"), delete(november(2), "/home/bob/.cache")])
    expect explained() == "-550 [caches -200] [/home/ann -350] 0"
  })
}

test "a group doesn't get the loss of a member that was renamed out of it, and then deleted"
    with scenarios {
  with_server(() => {
    _ = set_group("daily", ["/r/daily.*"])
    create_all(0, [("/r/daily.0/db", 1000)])
    move_all(2, [("/r/daily.0", "/r/_delete")])
    send_all([delete(november(2), "/r/_delete"), write(november(2), "/r/daily.0/db", 1001)])
    expect explained() == "1 [daily 1001] [/r/_delete -1000] 0"
  })
}

test "a folder is named for what the groups leave, even if the whole comes to nothing"
    with scenarios {
  with_server(() => {
    _ = set_group("tmp", ["/tmp"])
    create_all(0, [("/tmp/f", 10)])
    create_all(2, [("/tmp/f", 0), ("/a/f", 5), ("/b/f", 5)])
    expect explained("path=/&limit=1") == "0 [tmp -10] [/ 10] 0"
  })
}

// A group's November, as its line, its members and its other.
fn looked_inside(name: Str, query: Str = "path=/", caller: TestClient = admin()) -> Text {
  reply = caller.get("/groups/{name}/growth?{query}&{in_november}")
  "{amount_in(reply, "")} {list_in(reply, "members", "path")} {amount_in(reply, "other.")}"
}

test "a group's largest members are listed, churn or not" with scenarios {
  with_server(() => {
    send_nightly_backups()
    _ = set_group("backups", ["/srv/nightly-*"])
    expect looked_inside("backups", "path=/&limit=3")
      == "30 [/srv/nightly-nov-30 1031, /srv/nightly-nov-29 1030, /srv/nightly-oct-30 -1030] -1001"
    expect admin().get("/groups/backups/growth?path=/&{in_november}").int_at("members.size") == 10
    for bad in [
      "path=/&{in_november}&limit=0",
      "path=/&{in_november}&limit=101",
      "path=/&from=2026-11-30&to=2026-10-31",
    ] {
      expect admin().get("/groups/backups/growth?{bad}").status() == 400
    }
  })
}

test "members that tie go by path, and may be inside each other" with scenarios {
  with_server(() => {
    _ = set_group("all", ["/*", "/*/*"])
    create_all(2, ["/a0/f", "/a/b/c/f", "/a/f", "/a-b/f", "/B/f"].map(file => (file, 5)))
    expect looked_inside("all", "path=/&limit=4") == "25 [/B 5, /a 5, /a-b 5, /a/b 5] 5"
  })
}

test "a group that comes to nothing has no line, but its members that changed are listed"
    with scenarios {
  with_server(() => {
    _ = set_group("runs", ["/ci/*"])
    _ = set_group("shadowed", ["/ci/new"])
    create_all(0, [("/ci/old/f", 9), ("/ci/even/a/f", 4)])
    create_all(2, [("/ci/old/f", 0), ("/ci/new/f", 9), ("/ci/even/a/f", 0), ("/ci/even/b/f", 4)])
    expect explained() == "0 [] [] 0"
    expect looked_inside("runs") == "0 [/ci/new 9, /ci/old -9] 0"
    expect admin().get("/groups/shadowed/growth?path=/&{in_november}").status() == 404
  })
}

test "an owner is shown only the groups and members that changed in their branch" with scenarios {
  with_server(() => {
    fill_caches()
    _ = set_group("lab", ["/lab"])
    create_all(2, [("/lab/f", 900)])
    bob = new_owner("/home/bob")
    expect explained("path=/home/bob", bob) == "240 [caches 200] [/home/bob/docs 40] 0"
    expect looked_inside("caches", "path=/home/bob", bob) == "200 [/home/bob/.cache 200] 0"

    unknown = bob.get("/groups/nope/growth?path=/home/bob&{in_november}")
    for (name, top) in [("lab", ""), ("Bad", ""), ("caches", "/.cache"), ("caches", "/typo")] {
      reply = bob.get("/groups/{name}/growth?path=/home/bob{top}&{in_november}")
      expect reply.status() == 404 and reply.body == unknown.body
    }

    for route in ["", "/groups/caches", "/groups/lab", "/groups/nope"] {
      expect bob.get("{route}/growth?path=/home&{in_november}").status() == 403
      expect new_agent().get("{route}/growth?path=/home/bob&{in_november}").status() == 403
    }
  })
}
