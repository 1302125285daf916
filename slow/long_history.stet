// Runs the built server on a folder through which millions of subfolders have passed, as they do
// through a build server's. It takes a few minutes, so the gate leaves it out. README.md says how
// to run it.
import exec
import json { Json }
import tasks
import web
import /test/harness { Delete, Event, Move, Write, connect, send, start }

const job_count = 1_500_000
const jobs_per_batch = 500
const reader_count = 12

data Subfolder { bytes: Int }
data Folder is Json { subfolders: List<Subfolder> }

// A thousand jobs run each day, and each one's folder ends in one of the ways that a folder can.
fn job(number: Int) -> List<Event> {
  (at, folder) = (Moment.epoch() + 24h * (number / 1000), "/ci/job-{number}")
  ending: Event = match number % 3 {
    0 => :delete(Delete { at, path: folder })
    1 => :delete(Delete { at, path: "{folder}/f" })
    else => :move(Move { at, from: folder, to: "/archive/{number % 1000}" })
  }

  [:create(Write { at, path: "{folder}/f", size: 5 }), ending]
}

// Several owners ask the same thing at once.
fn expect_subfolders(api: web.Client, path: Str, date: Str, count: Int, bytes_each: Int) {
  began = Clock.monotonic()
  folders = tasks.map_index(reader_count, _ => {
    api.get_json<Folder>("/folder?path={path}&date={date}&limit=1000")
  })

  for folder in folders {
    is_right = folder.subfolders.all(subfolder => subfolder.bytes == bytes_each)
    if folder.subfolders.size != count or not is_right { panic("the list is wrong") }
  }

  Console.print("{path} on {date}: {(Clock.monotonic() - began).ms()} ms")
}

fn main() {
  api = connect()
  server = start()

  send(api, [:create(Write { at: Moment.epoch(), path: "/ci/tools/f", size: 7 })])
  for first in 0..job_count by jobs_per_batch {
    send(api, List.filled_by(jobs_per_batch, at => first + at).flat_map(job))
  }

  expect_subfolders(api, "/ci", "2020-01-01", 1, 7)
  expect_subfolders(api, "/ci", "1970-01-01", 1, 7)          // before nearly all of the jobs
  expect_subfolders(api, "/archive", "2020-01-01", 1000, 5)  // each replaced 500 times
  if exec.stop(server, :term, 30s) is not :exited(0) { panic("the server didn't stop cleanly") }
}
