// A slow, obvious file server to compare the real one with, and random events to feed them both.
import random
import ./events { Delete, Event, Move, Write }
import ./samples { date, path }

// Each file's size, by its whole path. There are no folders, and no totals to keep right.
pub data Files { sizes: Map<Text, Int> = Map() }

pub fn is_beneath(file: Str, folder: Str) -> Bool { folder == "/" or file.starts_with("{folder}/") }

pub fn is_within(file: Str, top: Str) -> Bool { file == top or is_beneath(file, top) }

pub fn Files.beneath(self, folder: Str) -> List<Int> {
  @sizes.filter_map((file, size) => if is_beneath(file, folder) { size } else { none })
}

fn Files.clear(edit self, top: Str) {
  @sizes.retain((file, _) => not is_within(file, top) and not is_beneath(top, file))
}

pub fn Files.apply(edit self, event: Event) {
  match event {
    :create(write) | :resize(write) => {
      @clear(write.path.text())
      @sizes[write.path.text()] = write.size
    }
    :delete(delete) => @clear(delete.path.text())
    :move(move) => {
      (from, to) = (move.from.text(), move.to.text())
      @clear(to)
      for file in @sizes.keys().filter(file => is_within(file, from)) {
        size = @sizes.swap_remove(file) else panic("it was just listed")
        @sizes[to + file[from.size..]] = size
      }
    }
  }
}

pub const last_day = 6

// There are only two names, so that events often meet.
pub fn random_path(edit rng: random.Rng) -> Text {
  depth = [1, 2, 2, 3, 3, 3, 4, 4, 4, 4][rng.below(10)]
  List.filled_by(depth, _ => if rng.below(2) == 0 { "/a" } else { "/ab" }).join("")
}

// Every folder that those paths can make.
pub fn all_folders() -> List<Text> {
  var level: List<Text> = [""], folders: List<Text> = ["/"]
  for _ in 0..3 {
    level = level.flat_map(parent => ["{parent}/a", "{parent}/ab"])
    folders.extend(level)
  }

  folders
}

// Events from day 1 to the last day. Some share a time, some are at midnight, and some come late.
pub fn random_events(edit rng: random.Rng) -> List<Event> {
  var events = List<Event>()
  for number in 0..last_day * 8 {
    quarter_days = if rng.below(4) == 0 { rng.below(number / 2 + 1) } else { number / 2 }
    at = date(1).start_of_day() + 6h * quarter_days
    (from, to) = (random_path(edit rng), random_path(edit rng))
    can_move = not is_within(from, to) and not is_within(to, from)
    events.push(match rng.below(8) {
      0 => :delete(Delete { at, path: path(to) })
      1..=3 if can_move => :move(Move { at, from: path(from), to: path(to) })
      else => :resize(Write { at, path: path(to), size: rng.below(20) })
    })
  }

  events
}

// The files at the end of that day, had the events all come in order.
pub fn files_on(events: [Event], day: Int) -> Files {
  var files = Files {}
  for event in events.sorted_by(event => event.at()) {
    if event.at() < date(day + 1).start_of_day() { files.apply(event) }
  }

  files
}

// How much a folder grew between the ends of two days. A move only counts for what it replaces.
pub fn growth(events: [Event], folder: Str, from: Int, to: Int) -> Int {
  var files = Files {}, grown = 0
  for event in events.sorted_by(event => event.at()) {
    var counted = copy files
    if event is :move(move) { counted.clear(move.to.text()) } else { counted.apply(event) }
    if date(from + 1).start_of_day() <= event.at() < date(to + 1).start_of_day() {
      grown += counted.beneath(folder).sum() - files.beneath(folder).sum()
    }

    files.apply(event)
  }

  grown
}
