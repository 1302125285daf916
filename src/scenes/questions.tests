// Asking for a folder's size, and why it changed.
import random
import server/scenarios { kill, start }
import /src/events { Event }
import /src/main { with_server }
import /src/model
import /src/samples { date, delete, move, write }
import ./client { admin, new_agent, new_key, new_owner, send }

test "the tree is shown as it stood on any date" with scenarios {
  with_server(() => {
    _ = send(new_agent(), [
      write(1, "/eng/a/x", 10),
      write(2, "/eng/y", 5),
      move(3, "/eng/a", "/eng/b"),
    ])

    before = admin().get("/folder?path=/eng&date=2027-01-01")
    expect before.int_at("bytes") == 10
    expect before.json_at("subfolders") == `[{"name":"a","bytes":10,"files":1}]`

    today = admin().get("/folder?path=/eng")
    expect today.text_at("date") == "2027-03-01" and today.int_at("bytes") == 15
    expect today.json_at("subfolders") == `[{"name":"b","bytes":10,"files":1}]`

    expect admin().get("/folder?path=/eng/a").status() == 404
    expect admin().get("/folder?path=/&date=2026-12-31").int_at("bytes") == 0
  })
}

test "subfolders come in pages" with scenarios {
  with_server(() => {
    _ = send(
      admin(),
      ["/a/x", "/b/x", "/c/x", "/d/x"].map(file => write(1, file, 1)) + [delete(1, "/d/x")],
    )
    first = admin().get("/folder?path=/&limit=2")
    expect first.int_at("subfolders.size") == 2 and first.text_at("next") == "b"
    second = admin().get("/folder?path=/&limit=1&after=b")
    expect second.text_at("subfolders.0.name") == "c" and not second.contains(`"next"`)
  })
}

test "an owner explores only their own branches, and an agent none" with scenarios {
  with_server(() => {
    (agent, ann) = (new_agent(), new_key("ann", "owner", ["/eng", "/labs/x"]))
    _ = send(agent, ["/eng/a/f", "/england/f", "/labs/x/f"].map(file => write(1, file, 1)))
    expect ann.get("/branches").json_at("branches") == `["/eng","/labs/x"]`
    for own in ["/eng", "/eng/a", "/labs/x"] {
      expect ann.get("/folder?path={own}").status() == 200
    }

    for other in ["/", "/england", "/labs", "/nowhere"] {
      expect ann.get("/folder?path={other}").status() == 403
    }

    expect ann.get("/folder?path=/eng/../england").status() == 400
    expect agent.get("/folder?path=/eng").status() == 403
  })
}

test "an owner is told what grew in their branch, and what was only moved" with scenarios {
  with_server(() => {
    _ = send(new_agent(), [
      write(1, "/eng/old/f", 40),
      write(1, "/hr/video/f", 300),
      write(2, "/eng/builds/nightly/f", 1000),
      write(2, "/eng/builds/f", 200),
      write(2, "/eng/docs/f", 3),
      move(3, "/eng/old", "/eng/renamed"),
      move(3, "/hr/video", "/eng/talks"),
      write(4, "/eng/docs/f", 9000),
    ])

    ann = new_owner("/eng")
    reply = ann.get("/growth?path=/eng&from=2027-01-01&to=2027-01-03&limit=3")
    expect reply.int_at("bytes_before") == 40 and reply.int_at("bytes_after") == 1543
    expect reply.int_at("growth") == 1203 and reply.int_at("moved") == 300
    expect List.filled_by(3, at => reply.json_at("folders.{at}")) == [
      `{"path":"/eng/builds/nightly","growth":1000,"moved":0,"excluding":[]}`,
      `{"path":"/eng/talks","growth":0,"moved":300,"excluding":[]}`,
      `{"path":"/eng/builds","growth":200,"moved":0,"excluding":["/eng/builds/nightly"]}`,
    ]
    expect reply.json_at("other") == `{"growth":3,"moved":0}`

    expect ann.get("/growth?path=/&from=2027-01-01&to=2027-01-03").status() == 403
    expect ann.get("/growth?path=/eng&from=2027-01-03&to=2027-01-01").status() == 400
    expect ann.get("/growth?path=/eng/typo&from=2027-01-01&to=2027-01-03").status() == 404
  })
}

// The other drawn tests stop short of the store, its rules and the replies.
test "the server's replies agree with the model, however events are batched" (seed: u64)
    with scenarios {
  set_time_limit(5m)
  with_server(() => {
    var rng = random.new(seed), judge = model.Judge {}, applied = List<Event>()
    for batch in model.random_events(edit rng).chunks(1 + rng.below(24)) {
      counted = batch.filter(event => judge.apply(event) is :applied)
      expect send(admin(), copy batch).int_at("applied") == counted.size
      applied.extend(counted)
    }

    kill()
    start([])
    (from, to) = (rng.below(3), 3 + rng.below(4))
    (before, after) = (model.files_on(applied, from), model.files_on(applied, to))
    for folder in model.all_folders().filter(folder => after.total(folder).files > 0) {
      size = admin().get("/folder?path={folder}&date={date(to)}")
      expect size.int_at("bytes") == after.total(folder).bytes
      expect size.int_at("files") == after.total(folder).files

      why = admin().get("/growth?path={folder}&from={date(from)}&to={date(to)}&limit=2")
      expect why.int_at("bytes_before") == before.total(folder).bytes
      expect why.int_at("bytes_after") == after.total(folder).bytes
      growth = model.growth(applied, folder, from, to)
      moved = after.beneath(folder).sum() - before.beneath(folder).sum() - growth
      for (field, whole) in [("growth", growth), ("moved", moved)] {
        listed =
          List.filled_by(why.int_at("folders.size"), at => why.int_at("folders.{at}.{field}"))
        expect why.int_at(field) == whole and listed.sum() + why.int_at("other.{field}") == whole
      }

      transfers = List.filled_by(why.int_at("transfers.size"), at => {
        (why.text_at("transfers.{at}.path"), why.int_at("transfers.{at}.moved"))
      })

      expect transfers == model.transfers(applied, folder, from, to).first_items(2)
      expect transfers.sum(transfer => transfer.1) + why.int_at("other_moved") == moved
    }
  })
}
