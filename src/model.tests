// A slow, obvious file server to compare the real one with, and random events to feed them both.
import random
import ./events { Delete, Event, Move, Outcome, Write }
import ./groups { Group }
import ./samples { date, group, path }
import ./totals { Total }

// Each file's size, by its whole path. There are no folders, and no totals to keep right.
pub data Files { sizes: Map<Text, Int> = Map() }

pub fn is_beneath(file: Str, folder: Str) -> Bool { folder == "/" or file.starts_with("{folder}/") }

pub fn is_within(file: Str, top: Str) -> Bool { file == top or is_beneath(file, top) }

pub fn overlap(one: Str, other: Str) -> Bool { is_within(one, other) or is_within(other, one) }

pub fn Files.beneath(self, folder: Str) -> List<Int> {
  @sizes.filter_map((file, size) => if is_beneath(file, folder) { size } else { none })
}

pub fn Files.total(self, folder: Str) -> Total {
  sizes = @beneath(folder)
  Total { bytes: sizes.sum(), files: sizes.size }
}

fn Files.clear(edit self, top: Str) { @sizes.retain((file, _) => not overlap(file, top)) }

pub fn Files.apply(edit self, event: Event) {
  match event {
    :create(write) | :resize(write) => {
      @clear(write.path.text())
      @sizes[write.path.text()] = write.size
    }
    :delete(delete) => @clear(delete.path.text())
    :move(move) => {
      (from, to) = (move.from.text(), move.to.text())
      @clear(to)
      for file in @sizes.keys().filter(file => is_within(file, from)) {
        size = @sizes.swap_remove(file) else panic("it was just listed")
        @sizes[to + file[from.size..]] = size
      }
    }
  }
}

// What `rm -r` deletes, in order: each file, and each folder once it's empty.
pub fn Files.removal(self, top: Str) -> List<Text> {
  var places = Set.of([copy top])
  for file in @sizes.keys() {
    var place = file[..]
    while is_beneath(place, top) {
      places.add(place)
      place = parent_of(place)
    }
  }

  places.keys().sorted().reversed()
}

pub fn paths_of(event: Event) -> List<Text> {
  match event {
    :create(write) | :resize(write) => [write.path.text()]
    :delete(delete) => [delete.path.text()]
    :move(move) => [move.from.text(), move.to.text()]
  }
}

// Decides which events count, by the rules in NOTES.md. It remembers every path that was touched.
pub data Judge { files: Files = Files {}, touched: List<(Text, Moment)> = [] }

pub fn Judge.is_stale(self, place: Str, at: Moment) -> Bool {
  @touched.any(((other, when)) => when > at and overlap(place, other))
}

// A file that's in the way of that path is deleted, so it's touched too.
pub fn Judge.touch(edit self, place: Str, at: Moment) {
  in_the_way = @files.sizes.keys().first_where(file => is_beneath(place, file))
  @touched.push((in_the_way else place, at))
}

pub fn Judge.apply(edit self, event: Event) -> Outcome {
  places = paths_of(event)
  if places.any(place => @is_stale(place, event.at())) { return :stale }
  if event is :move(_) and not @files.sizes.any((file, _) => is_within(file, places[0])) {
    return :missing
  }

  for place in places { @touch(place, event.at()) }
  @files.apply(event)
  :applied
}

// Gives the events to the real code, which has to skip just those that the model does. Returns the
// ones that count.
pub fn feed(events: [Event], apply: fn(Event) -> Outcome) -> List<Event> {
  var judge = Judge {}
  events.filter(event => {
    outcome = judge.apply(event)
    expect apply(event) == outcome
    outcome is :applied
  })
}

pub const last_day = 6

// There are only two names, so that events often meet.
pub fn random_path(edit rng: random.Rng) -> Text {
  depth = [1, 2, 2, 3, 3, 3, 4, 4, 4, 4][rng.below(10)]
  List.filled_by(depth, _ => if rng.below(2) == 0 { "/a" } else { "/ab" }).join("")
}

// Every folder that those paths can make.
pub fn all_folders() -> List<Text> {
  var level: List<Text> = [""], folders: List<Text> = ["/"]
  for _ in 0..3 {
    level = level.flat_map(parent => ["{parent}/a", "{parent}/ab"])
    folders.extend(level)
  }

  folders
}

// Events from day 1 to the last day. Some share a time, some are at midnight, and some come late.
pub fn random_events(edit rng: random.Rng) -> List<Event> {
  var events = List<Event>()
  for number in 0..last_day * 8 {
    quarter_days = if rng.below(4) == 0 { rng.below(number / 2 + 1) } else { number / 2 }
    at = date(1).start_of_day() + 6h * quarter_days
    (from, to) = (random_path(edit rng), random_path(edit rng))
    can_move = not overlap(from, to)
    events.push(match rng.below(8) {
      0 => :delete(Delete { at, path: path(to) })
      1..=3 if can_move => :move(Move { at, from: path(from), to: path(to) })
      else => :resize(Write { at, path: path(to), size: rng.below(20) })
    })
  }

  events
}

// The files at the end of that day, had the events all come in order.
pub fn files_on(events: [Event], day: Int) -> Files {
  var files = Files {}
  for event in events.sorted_by(event => event.at()) {
    if event.at() < date(day + 1).start_of_day() { files.apply(event) }
  }

  files
}

// How much a folder grew between the ends of two days. A move only counts for what it replaces.
pub fn growth(events: [Event], folder: Str, from: Int, to: Int) -> Int {
  var files = Files {}, grown = 0
  for event in events.sorted_by(event => event.at()) {
    var counted = copy files
    if event is :move(move) { counted.clear(move.to.text()) } else { counted.apply(event) }
    if date(from + 1).start_of_day() <= event.at() < date(to + 1).start_of_day() {
      grown += counted.beneath(folder).sum() - files.beneath(folder).sum()
    }

    files.apply(event)
  }

  grown
}

// Every far folder of the moves across a folder's edge between the ends of two days, and what came
// from it less what went there, ranked.
pub fn transfers(events: [Event], folder: Str, from: Int, to: Int) -> List<(Text, Int)> {
  var files = Files {}, sums = Map<Text, Int>()
  for event in events.sorted_by(event => event.at()) {
    is_in_period = date(from + 1).start_of_day() <= event.at() < date(to + 1).start_of_day()
    if event is :move(move) and is_in_period {
      (source, target) = (move.from.text(), move.to.text())
      file_size = files.sizes.get(source)
      bytes = file_size else files.beneath(source).sum()
      for (near, far, moved) in [(target, source, bytes), (source, target, -bytes)] {
        if is_beneath(near, folder) and not is_beneath(far, folder) {
          sums.get_or_insert(if file_size is none { far[..] } else { parent_of(far) }, 0) += moved
        }
      }
    }

    files.apply(event)
  }

  sums.retain((_, moved) => moved != 0)
  sums.into_list().sorted_by(((far, moved)) => (-moved.abs(), copy far))
}

fn parent_of(place: Str) -> Str {
  parent = place.cut_last('/').0
  if parent == "" { "/" } else { parent }
}

// Each * stands for any characters within one name, or none.
pub fn matches(pattern: [u8], text: [u8]) -> Bool {
  first = pattern.first() else return text.is_empty()
  if first == '*' and matches(pattern[1..], text) { return true }

  next = text.first() else return false
  if first == '*' { return next != '/' and matches(pattern, text[1..]) }
  first == next and matches(pattern[1..], text[1..])
}

// The nearest folder at or above that one which is beneath `top` and matches a pattern, and the
// first by name of the groups that it matches.
pub fn nearest_member(folder: Str, top: Str, groups: [Group]) -> (Text, Text)? {
  if folder == top { return none }

  matched = groups.filter(each => each.patterns.any(pattern => matches(pattern.text(), folder)))
  if matched.min_by(each => each.name) is some(first) { return (folder, first.name) }

  nearest_member(parent_of(folder), top, groups)
}

// A few groups, in order of name, whose patterns often overlap on the random paths.
pub fn random_groups(edit rng: random.Rng) -> List<Group> {
  names = ["/a", "/ab", "/*", "/a*", "/*b", "/*a"]
  List.filled_by(1 + rng.below(4), number => {
    patterns = List.filled_by(1 + rng.below(2), _ => {
      List.filled_by(1 + rng.below(4), _ => names[rng.below(names.size)]).join("")
    })

    group("group-{number}", patterns.map(pattern => pattern[..]))
  })
}
