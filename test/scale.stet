// Runs the built server on a large tree and on the largest requests, and kills it partway. Set
// FILES to a multiple of 1,000 to try another size.
import exec
import json { Json }
import settings
import tasks
import time
import web
import ./harness { Delete, Event, Move, Write, connect, send, start }

const part_size = 1000

data File is Json { path: Text, size: Int }

data Listing is Json { id: Text, status: Text }
data Folder is Json { bytes: Int, files: Int }
data Cause { path: Text, growth: Int }
data GroupLine { name: Text, growth: Int }
data Growth is Json { growth: Int, folders: List<Cause>, groups: List<GroupLine> = [] }
data GroupGrowth is Json { growth: Int, members: List<Cause> }
data Transfer { path: Text, moved: Int }
data Moved is Json { transfers: List<Transfer>, other_moved: Int }

fn timed<E>(job: Str, work: fn() fails E) {
  began = Clock.monotonic()
  work()
  Console.print("{job}: {(Clock.monotonic() - began).ms()} ms")
}

// Days count from 2020-01-01, which is day 1.
fn noon(day: Int) -> Moment {
  time.Date { year: 2020, month: 1, day: 1 }.start_of_day() + 24h * (day - 1) + 12h
}

fn file_path(top: Str, number: Int) -> Text {
  "/{top}/team-{number / 10_000}/project-{number / 500}/run-{number / 20}/data-{number % 20}.bin"
}

// Lists files that are all of one size, and returns the listing's id.
fn send_listing(
  api: web.Client,
  day: Int,
  file_count: Int,
  path_of: fn(Int) -> Text,
  size: Int = 10,
) -> Text {
  opening = json.object().put("path", "/").put("at", noon(day)).finish()
  id = api.post_json<Listing>("/listings", opening).id
  for first in 0..file_count by part_size {
    files = List.filled_by(part_size, at => File { path: path_of(first + at), size })
    _ = api.post_json<Listing>("/listings/{id}/files", json.object().put("files", files).finish())
  }

  ending = json.object().put("file_count", file_count).finish()
  api.post_json<Listing>("/listings/{id}/finish", ending).id
}

fn wait_for(api: web.Client, listing: Str, time_limit: Duration = 10m) {
  deadline = Clock.monotonic() + time_limit
  while api.get_json<Listing>("/listings/{listing}").status != "done" {
    if Clock.monotonic() > deadline { panic("the listing is stuck") }
    _ = tasks.sleep(100ms)
  }
}

fn growth_on(api: web.Client, day: Int) -> Growth {
  api.get_json<Growth>("/growth?path=/&from=2020-01-0{day - 1}&to=2020-01-0{day}")
}

fn try_large_tree(api: web.Client, file_count: Int) {
  timed("a rename of everything", () => {
    send(api, [:move(Move { at: noon(2), from: "/a", to: "/b" })])
  })

  timed("a rename that only a listing shows", () => {
    wait_for(api, send_listing(api, 3, file_count, number => file_path("c", number)))
  })

  timed("a resize of every file", () => {
    for first in 0..file_count by part_size {
      send(api, List.filled_by(part_size, at => {
        Event.resize(Write { at: noon(4), path: file_path("c", first + at), size: 11 })
      }))
    }
  })

  timed("explaining the resizes", () => {
    if growth_on(api, 4).growth != file_count { panic("the growth is wrong") }
  })

  timed("a large missed move, whose source is renamed during the scan", () => {
    send(api, [:move(Move { at: noon(5) + 1h, from: "/c", to: "/d" })])
    moved_count = (file_count / 5).round_up(part_size)
    wait_for(api, send_listing(api, 5, moved_count, number => file_path("e", number), size: 11))
  })

  for day in [2, 3, 5] {
    if growth_on(api, day) != Growth { growth: 0, folders: [] } { panic("a rename was growth") }
  }
}

// A path of 4,096 bytes, which shares no folder with another number's.
fn longest_path(number: Int, depth: Int) -> Text {
  ("/{number}" + "/{"x".repeat(4085 / depth - 1)}".repeat(depth - 1)).pad_end(4096, 'x')
}

fn try_largest_requests(api: web.Client, file_count: Int) {
  timed("the largest batches", () => {
    send(api, List.filled_by(1000, n => Event.resize(Write {
      at: noon(5),
      path: longest_path(n, 50),
      size: 1,
    })))

    send(api, List.filled_by(1000, n => Event.resize(Write {
      at: noon(5),
      path: longest_path(n, 25),
      size: 1,
    })))

    send(api, List.filled_by(1000, n => {
      Event.move(Move { at: noon(5), from: longest_path(n, 25), to: longest_path(n + 1000, 25) })
    }))

    if growth_on(api, 5).growth != 2000 { panic("the growth is wrong") }
  })

  timed("the deepest paths", () => {
    wait_for(api, send_listing(api, 6, 1000, n => longest_path(n, if n < 20 { 2040 } else { 1 })))
    wait_for(api, send_listing(api, 7, 0, _ => ""))
    if growth_on(api, 7).growth != -10_000 { panic("an empty listing didn't delete everything") }
  })

  timed("explaining the large tree's removal", () => {
    if not growth_on(api, 6).folders.has(Cause { path: "/d", growth: -11 * file_count }) {
      panic("the removal isn't one change")
    }
  })
}

// Each of many folders is emptied, and another gains as much.
fn try_churn(api: web.Client, file_count: Int) {
  for (day, top, size) in [(8, "old", 1000), (9, "old", 0), (9, "new", 1000)] {
    for first in 0..file_count / 5 by part_size {
      send(api, List.filled_by(part_size, at => {
        Event.resize(Write { at: noon(day), path: "/backup/{top}-{first + at}/db", size })
      }))
    }
  }

  send(api, [:resize(Write { at: noon(9), path: "/eng/builds/out", size: 800 })])
  timed("explaining churn", () => {
    if not growth_on(api, 9).folders.has(Cause { path: "/eng/builds", growth: 800 }) {
      panic("churn hid the growth")
    }
  })
}

fn set_group(api: web.Client, name: Str, patterns: List<Text>) {
  body = json.object().put("patterns", patterns).finish()
  _ = api.request("/groups/{name}", web.Request { method: "PUT", body: :json(body) })
}

// As many groups and patterns as there can be, which all have to be tried on each of those backups.
fn try_groups(api: web.Client, file_count: Int) {
  for number in 0..49 {
    set_group(api, "idle-{number}", List.filled_by(10, at => {
      "/*/*-*{number}*x{at}".pad_end(4096, '*')
    }))
  }

  set_group(api, "new", List.filled_by(10, digit => "/backup/new-*{digit}"))
  growth = file_count / 5 * 1000
  timed("explaining it with 50 groups", () => {
    found = growth_on(api, 9)
    if found.groups != [GroupLine { name: "new", growth }] or found.folders[0].growth != -growth {
      panic("the group is wrong")
    }
  })

  timed("looking inside a group", () => {
    found =
      api.get_json<GroupGrowth>("/groups/new/growth?path=/&from=2020-01-08&to=2020-01-09&limit=100")
    is_ranked = found.members.size == 100 and found.members[2].path == "/backup/new-10"
    if found.growth != growth or not is_ranked { panic("the members are wrong") }
  })
}

// Each of the new backups is a far folder, and they all tie. A few larger ones have the longest
// paths.
fn try_transfers(api: web.Client, file_count: Int) {
  for first in 0..file_count / 5 by part_size {
    send(api, List.filled_by(part_size, at => {
      Event.move(Move { at: noon(9), from: "/backup/new-{first + at}", to: "/vault/{first + at}" })
    }))
  }

  for number in 0..99 {
    far = longest_path(number, 2)
    send(api, [
      :resize(Write { at: noon(9), path: "/staged/f", size: 2000 - number }),
      :move(Move { at: noon(9), from: "/staged", to: far }),
      :move(Move { at: noon(9), from: far, to: "/vault/long-{number}" }),
    ])
  }

  timed("saying where they came from", () => {
    found = api.get_json<Moved>("/growth?path=/vault&from=2020-01-08&to=2020-01-09&limit=100")
    expected = List.filled_by(99, n => Transfer { path: longest_path(n, 2), moved: 2000 - n })
      + [Transfer { path: "/backup/new-0", moved: 1000 }]
    if found.transfers != expected or found.other_moved != (file_count / 5 - 1) * 1000 {
      panic("the transfers are wrong")
    }
  })
}

// Each move is between paths that an agent may send, but they leave a file at a path of 32 MB.
fn try_buried_file(api: web.Client) {
  send(api, [:resize(Write { at: noon(9), path: "/0/f", size: 1 })])
  for first in 0..8000 by part_size {
    send(api, List.filled_by(part_size, at => {
      to = longest_path(first + at + 1, 2)
      Event.move(Move { at: noon(9), from: "/{first + at}", to })
    }))
  }

  timed("a listing after a file was buried", () => {
    wait_for(api, send_listing(api, 9, 0, _ => ""), 2m)
    if api.get_json<Folder>("/folder?path=/").files != 0 { panic("a file is left") }
  })
}

// The ways in which a job can keep taking a folder away and putting one back. `moved` is that
// folder, or the one above it. One that comes from a `stock` is a different folder each time.
table Job     | path: Str      | moved: Str   | stock: Str? | bytes: Int {
  itself      | "/srv/app"     | "/srv/app"   | none        | 100
  above       | "/above/app"   | "/above"     | none        | 100
  empty       | "/empty/app"   | "/empty"     | none        | 0
  fresh       | "/fresh/app"   | "/fresh/app" | "/apps"     | 100
  fresh_above | "/release/app" | "/release"   | "/releases" | 100
}

fn Job.set_up(self, at: Moment, minutes: Int) -> List<Event> {
  spares = if @stock is some(stock) { List.filled_by(minutes, n => "{stock}/{n}") } else { [] }
  (spares + [copy @moved]).map(top => {
    Event.resize(Write { at, path: "{top}{@path[@moved.size..]}/data", size: @bytes })
  })
}

fn Job.run(self, at: Moment, minute: Int) -> List<Event> {
  away = if @stock is none { "{@moved}.busy" } else { "{@moved}.{minute}" }
  back = if @stock is some(stock) { "{stock}/{minute}" } else { copy away }
  [
    :resize(Write { at, path: "{@path}/lock", size: 1 }),
    :delete(Delete { at, path: "{@path}/lock" }),
    :move(Move { at, from: @moved, to: away }),
    :move(Move { at, from: back, to: @moved }),
  ]
}

data Sizes is Json { bytes_after: Int, growth: Int }

fn explain_february(api: web.Client, path: Str, expected: Sizes) -> Duration {
  began = Clock.monotonic()
  found = api.get_json<Sizes>("/growth?path={path}&from=2020-01-31&to=2020-02-28")
  if found != expected { panic("the explanation of {path} is wrong") }

  taken = Clock.monotonic() - began
  Console.print("explaining {path}: {taken.ms()} ms")
  taken
}

// Each job runs once a minute, among many other events.
fn try_renames(api: web.Client, file_count: Int) {
  minutes = file_count * 4 / 250
  for job in Job.all {
    for part in job.set_up(noon(31), minutes).chunks(part_size) { send(api, copy part) }
  }

  for minute in 0..minutes {
    at = noon(33) - 12h + 24h * minute / minutes  // on 2 February
    send(
      api,
      Job.all.flat_map(job => job.run(at, minute)) + List.filled_by(250, number => {
        Event.resize(Write { at, path: "/home/{minute}/{number}", size: 1 })
      }),
    )
  }

  growth = minutes * 250
  for_root = explain_february(api, "/", Sizes { bytes_after: growth + 200 * minutes + 400, growth })
  slow = Job.all.filter(job => {
    explain_february(api, job.path, Sizes { bytes_after: job.bytes, growth: 0 })
      > for_root * 10 + 2s
  })

  if not slow.is_empty() { panic("these take too long to explain: {slow}") }
}

fn main() {
  file_count = settings.int("FILES", part_size) else 50_000
  api = connect()
  var server = start(log: :inherit)

  timed("a first listing, with a kill as it's reconciled", () => {
    listing = send_listing(api, 1, file_count, number => file_path("a", number))
    _ = exec.stop(server, :kill, 0s)
    server = start(log: :inherit)
    wait_for(api, listing)
  })

  whole = Folder { bytes: 10 * file_count, files: file_count }
  if api.get_json<Folder>("/folder?path=/") != whole { panic("files were lost") }

  try_large_tree(api, file_count)
  try_largest_requests(api, file_count)
  try_churn(api, file_count)
  try_groups(api, file_count)
  try_transfers(api, file_count)
  try_buried_file(api)
  try_renames(api, file_count)
  if exec.stop(server, :term, 30s) is not :exited(0) { panic("the server didn't stop cleanly") }
}
