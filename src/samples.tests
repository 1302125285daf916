// Short ways for tests to write paths, dates and events. Days count from 2027-01-01, which is
// day 1.
import random
import time
import ./events { Delete, Event, Move, Write }
import ./groups { Group }
import ./paths { TreePath }

pub fn path(text: Str) -> TreePath { TreePath.read(text) else panic("that isn't a path") }

pub fn date(day: Int) -> time.Date {
  time.Date { year: 2026, month: 12, day: 31 }.plus_days(day) else panic("that isn't a date")
}

// A day of November 2026, in which day 0 is 31 October.
pub fn november(day: Int) -> Int { day - 61 }

pub fn noon(day: Int) -> Moment { date(day).start_of_day() + 12h }

pub fn write(day: Int, file: Str, size: Int) -> Event {
  :create(Write { at: noon(day), path: path(file), size })
}

pub fn delete(day: Int, gone: Str) -> Event { :delete(Delete { at: noon(day), path: path(gone) }) }

pub fn move(day: Int, from: Str, to: Str) -> Event {
  :move(Move { at: noon(day), from: path(from), to: path(to) })
}

pub fn an_hour_later(event: Event) -> Event {
  match event {
    :create(written) | :resize(written) => :create(Write { ..written, at: written.at + 1h })
    :delete(deleted) => :delete(Delete { ..deleted, at: deleted.at + 1h })
    :move(moved) => :move(Move { ..moved, at: moved.at + 1h })
  }
}

pub fn group(name: Str, patterns: [Str]) -> Group {
  Group { name, patterns: patterns.map(pattern => path(pattern)) }
}

// On each night of November, a backup from October is deleted and a new one is written. A night's
// folders are named like "{stem}oct{joint}7", and `sizes` gives its old size and its new one.
pub fn nightly_backups(
  stem: Str,
  joint: Str,
  sizes: fn(Int) -> (Int, Int),
  deletes_file_first: Bool = false,
) -> List<Event> {
  var events = List<Event>()
  for night in 1..=30 {
    (old_size, new_size) = sizes(night)
    oldest = "{stem}oct{joint}{night}"
    events.push(write(november(0), "{oldest}/db", old_size))
    if deletes_file_first { events.push(delete(november(night), "{oldest}/db")) }
    events.push(delete(november(night), oldest))
    events.push(write(november(night), "{stem}nov{joint}{night}/db", new_size))
  }

  events
}

pub fn rising_sizes(night: Int) -> (Int, Int) { (1000 + night, 1001 + night) }

// Up to `depth` folders, each with one of three names, as in /1/0.
pub fn random_folders(edit rng: random.Rng, depth: Int) -> Text {
  List.filled_by(rng.below(depth + 1), _ => "/{rng.below(3)}").join("")
}
