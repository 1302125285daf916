// A folder may end in several ways, and none may confuse it with a later one at its path, or make
// its loss pass for churn.
import random
import ./access { any_branch }
import ./events { Event }
import ./explanation { Explanation, GroupLine, explain, lists }
import ./model
import ./paths
import ./samples { an_hour_later, date, delete, group, move, path, random_folders, write }
import ./scans { reconcile }
import ./tree { Tree, tree_of, tree_with_skips }

// Random events beneath `top`, all on that day.
fn life(edit rng: random.Rng, top: Str, day: Int) -> List<Event> {
  model.random_events(edit rng).first_items(1 + rng.below(30)).map(event => {
    places = model.paths_of(event).map(place => top + place)
    match event {
      :create(written) | :resize(written) => write(day, places[0], written.size)
      :delete(_) => delete(day, places[0])
      :move(_) => move(day, places[0], places[1])
    }
  })
}

// What's put down to each folder when there's room for them all, summed over those pasts.
fn amounts(top: Str, pasts: [List<Event>]) -> Map<Text, Amount> {
  amounts_after(0, top, pasts.map(past => tree_with_skips(past)))
}

fn amounts_after(day: Int, top: Str, trees: [Tree]) -> Map<Text, Amount> {
  var sums = Map<Text, Amount>()
  for tree in trees {
    found = explain(tree.history, any_branch(path(top)), date(day), date(9), 99)
    for cause in found?.causes else [] {
      edit sum = sums.get_or_insert(cause.path.text(), Amount {})
      sum = sum.plus(cause.amount)
    }
  }

  sums.retain((_, sum) => sum != Amount {})
  sums
}

test "once a branch has gone, nothing in its successor changes where its growth is put" (
  seed: u64,
) {
  var rng = random.new(seed), day = 1, lives = List<List<Event>>()
  for number in 0..2 + rng.below(2) {
    // It may start elsewhere, and it comes and goes alone or inside a larger folder.
    (comes, goes) = (["/eng", ""][rng.below(2)], ["/co/eng", "/co"][rng.below(2)])
    var events = List<Event>()
    if rng.below(2) == 0 {
      events = life(edit rng, "/{number}/eng", day) + [move(day, "/{number}{comes}", "/co{comes}")]
    }

    events += life(edit rng, "/co/eng", day)
    if tree_with_skips(events).history.total(any_branch(path("/co/eng")), date(day)).bytes == 0 {
      continue
    }

    day += rng.below(2)
    events.push(if rng.below(4) == 0 { delete(day, goes) } else { move(day, goes, "/{number}") })
    day += rng.below(2)
    lives.push(events)
  }

  expect amounts("/co/eng", [lives.flat_map(events => events)]) == amounts("/co/eng", lives)
}

// How the service learns that a folder has gone.
type Ending =
  | whole
  | piece_by_piece
  | files_then_folder
  | files_then_parent
  | files_then_listing
  | listing
  | slow_listing  // It comes after the first events in the next folder at that path.

// The paths whose deletion is reported, in order.
fn Ending.deletions(self, held: model.Files, top: Str) -> List<Text> {
  pieces = held.removal(top)
  files = pieces.filter(piece => held.sizes.has(piece))
  match self {
    :whole => [top]
    :piece_by_piece => pieces
    :files_then_folder => files + [copy top]
    :files_then_parent => files + [path(top).parent().text()]
    :files_then_listing => files
    :listing | :slow_listing => []
  }
}

fn Ending.has_listing(self) -> Bool { self is :files_then_listing | :listing | :slow_listing }

test "however a folder was deleted, its successor doesn't change where its losses are put" (
  ending: Ending,
  seed: u64,
) {
  var rng = random.new(seed), judge = model.Judge {}
  (top, kept) = ("/co/build", "/co/kept")
  before = [write(1, kept, 1), write(1, "{top}/old", 500)]
    + life(edit rng, top, 1)
    + life(edit rng, top, 2)
  for event in before { _ = judge.apply(event) }

  deleted = ending.deletions(judge.files, top)

  // Until the listing comes, an event at an old file's path would be taken for news of that file.
  day = 3 + rng.below(2)
  rebuilt =
    life(edit rng, if ending is :slow_listing { "{top}/new" } else { top }, day).map(an_hour_later)
  renamed = life(edit rng, top, 5) + [move(6, top, "/co/release")].first_items(rng.below(4))

  listed_top = ["/", "/co", top][rng.below(3)]
  listed: List<(Text, Int)> = if listed_top == top { [] } else { [(kept, 1)] }
  var first = tree_with_skips(before + deleted.map(place => delete(3, place))), both = copy first
  if ending.has_listing() {
    _ = reconcile(edit first, listed_top, listed, 3)
    if ending is not :slow_listing { both = copy first }
  }

  for event in rebuilt { _ = both.apply(event) }
  if ending is :slow_listing { _ = reconcile(edit both, listed_top, listed, 3) }
  for event in renamed { _ = both.apply(event) }

  (together, apart) = ([both], [first, tree_with_skips(rebuilt + renamed)])
  for asked in ["/", "/co", top, "{top}/a"] {
    expect amounts_after(1, asked, together) == amounts_after(1, asked, apart)
  }
}

// That many subfolders of `top`, in any arrangement, each with a file. No two sizes tie.
fn project(edit rng: random.Rng, top: Str, count: Int) -> model.Files {
  var files = model.Files {}
  for number in 0..count {
    files.sizes["{top}{random_folders(edit rng, 2)}/m{number}/f"] =
      1_000_000_000_000 + rng.below(300_000_000_000)
  }

  files
}

fn writes(day: Int, files: model.Files) -> List<Event> {
  files.sizes.map((file, size) => write(day, file, size))
}

fn Explanation.growth_within(self, top: Str) -> i128 {
  @causes.filter(cause => model.is_within(cause.path.text(), top)).sum(cause => cause.amount.growth)
}

// The removal may take up to three dates, and there are more small changes than places.
test "however a project was deleted, it and the one that replaces it are listed" (
  ending: Ending,
  seed: u64,
) {
  var rng = random.new(seed)
  count = 1 + rng.below(30)
  (gone, new) = (project(edit rng, "/eng/team/old", count), project(edit rng, "/eng/new", count))
  (deleted, days) = (ending.deletions(gone, "/eng/team/old"), 1 + rng.below(3))
  var tree = tree_of(writes(1, gone))
  for index, place in deleted {
    _ = tree.apply(delete(2 + index * days / deleted.size, place))
  }

  later = writes(5, new) + List.filled_by(20, at => write(5, "/home/{at}/f", at + 1))
  if ending is :slow_listing {
    for event in later { _ = tree.apply(event) }
  }

  if ending.has_listing() { _ = reconcile(edit tree, ["/", "/eng"][rng.below(2)], [], 4) }
  for event in later { _ = tree.apply(event) }

  found = explain(tree.history, any_branch(paths.root), date(1), date(9), 10)
    else panic("there are files")
  expect found.growth_within("/eng/team/old") == -gone.total("/").bytes
  expect found.growth_within("/eng/new") * 2 > new.total("/").bytes
}

// A backup has a few parts. The group may name the backups, or just one part of each.
test "however backups are deleted night by night, they're churn, and a group takes its share" (
  seed: u64,
) {
  var rng = random.new(seed), files = model.Files {}
  (joint, nights, parts) = (["-", "/"][rng.below(2)], 8 + rng.below(23), 1 + rng.below(3))
  ending = [Ending.piece_by_piece, :files_then_folder, :listing][rng.below(3)]
  for night in 1..=nights {
    for part in 0..parts { files.sizes["/backup/oct{joint}{night}/{part}/f"] = 1000 }
  }

  var tree = tree_of(writes(0, files))
  for night in 1..=nights {
    oldest = "/backup/oct{joint}{night}"
    for place in ending.deletions(files, oldest) { _ = tree.apply(delete(night, place)) }
    files.apply(delete(night, oldest))
    for part in 0..parts {
      made = write(night, "/backup/nov{joint}{night}/{part}/f", 1001)
      files.apply(made)
      _ = tree.apply(made)
    }

    if ending.has_listing() {
      _ = reconcile(edit tree, "/", files.sizes.map((file, size) => (file, size)), night)
    }
  }

  for event in [delete(nights, "/backup/oct"), write(nights, "/eng/builds/out", 800)] {
    _ = tree.apply(event)
  }

  (root, from, to) = (any_branch(paths.root), date(0), date(nights))
  expect explain(tree.history, root, from, to, 3) is some(found)
    and lists(found, "/eng/builds", 800)

  pattern = "/backup/*{joint}*"
  for (members, count) in [(pattern[..], parts), ("{pattern}/0", 1)] {
    grouped = explain(tree.history, root, from, to, 10, [group("backups", [members])])
    expect grouped?.groups
      == [GroupLine { name: "backups", amount: Amount { growth: nights * count } }]
  }
}
