import random
import sim
import tasks
import ./access { any_branch, owned_branch }
import ./events { Event }
import ./model
import ./samples {
  an_hour_later, date, delete, group, move, nightly_backups, noon, november, path, random_folders,
  write,
}
import ./scans { reconcile }
import ./tree { Tree, tree_of, tree_with_skips }

// Explains what happened after day 1, as each listed folder's path, growth and moved bytes.
pub fn summary(tree: Tree, top: Str) -> Text {
  found = explain(tree.history, any_branch(path(top)), date(1), date(11), 10) else return "none"
  found.causes.map(cause => "{cause.path} {cause.amount.growth} {cause.amount.moved}").join(", ")
}

fn summary_after(top: Str, events: [Event]) -> Text { summary(tree_of(events), top) }

test "a move is nothing to a folder that holds both ends, and isn't growth at either" {
  events = [write(1, "/eng/a/x/f", 500), move(2, "/eng/a/x", "/eng/b/y")]
  expect summary_after(each("/", "/eng"), events) == ""
  expect summary_after("/eng/a", events) == "/eng/a/x 0 -500"
  expect summary_after("/eng/b", events) == "/eng/b/y 0 500"
}

test "growth follows a renamed folder, and not its old name" {
  events = [
    write(1, "/logs/now/f", 500),
    write(2, "/logs/now/f", 520),
    move(3, "/logs/now", "/logs/jan"),
    write(4, "/logs/jan/f", 530),
    write(4, "/logs/now/f", 7),
  ]
  expect summary_after("/", events) == "/logs/jan 30 0, /logs/now 7 0"
}

test "growth follows a file out of the folder that it was uploaded to" {
  events = [write(1, "/films/f", 30), write(2, "/inbox/f", 100), move(3, "/inbox/f", "/films/f")]
  expect summary_after("/", events) == "/films 70 0"
}

test "a folder that has gone is listed whole" {
  events = [write(1, "/eng/a/f", 50), write(2, "/eng/a/b/g", 20)]
  expect summary_after("/eng", events + [delete(3, "/eng/a")]) == "/eng/a -50 0"
  expect summary_after("/eng", events + [move(3, "/eng/a", "/hr/a")]) == "/eng/a 20 -70"
}

test "a branch can go, or come, inside a larger folder" {
  events = [write(1, "/eng/a/f", 50), write(1, "/eng/b/f", 900)]
  expect summary_after("/eng/a", events + [delete(3, "/eng")]) == "/eng/a -50 0"
  expect summary_after("/eng/a", events + [move(3, "/eng", "/rd")]) == "/eng/a 0 -50"
  expect summary_after("/rd/a", events + [move(3, "/eng", "/rd")]) == "/rd/a 0 50"
  expect summary_after("/rd/c", events + [move(3, "/eng", "/rd")]) == "none"
}

test "growth that left with the branch doesn't follow a later folder of the same name" {
  events = [
    write(2, "/co/eng/a/f", 1000),
    move(3, each("/co/eng", "/co"), "/old"),
    write(4, "/co/eng/a/g", 7),
    move(5, "/co/eng/a", "/co/eng/b"),
  ]
  expect summary_after("/co/eng", events) == "/co/eng 0 -1000, /co/eng/a 1000 0, /co/eng/b 7 0"
}

test "deleting what held no files doesn't give a branch an explanation" {
  expect summary_after("/eng", [write(1, "/f", 1), delete(2, each("/eng", "/eng/a"))]) == "none"
}

test "an owner can't tell that a folder above was moved while their branch was empty" {
  emptied: List<Event> = [
    write(1, "/co/eng/a/f", 50),
    write(1, "/co/f", 1),
    delete(2, "/co/eng/a/f"),
  ]
  visit = [write(4, "/x/f", 3), move(4, "/x", "/co/eng"), move(4, "/co/eng", "/x")]
  later =
    visit.first_items(each(0, 3)) + [write(5, "/co/eng/a/g", 7), move(6, "/co/eng/a", "/co/eng/b")]
  expect summary_after("/co/eng", emptied + [move(3, "/co", "/old")] + later)
    == summary_after("/co/eng", emptied + later)
}

test "a branch that only passed through is explained, since it held files for a time" {
  events = [write(1, "/eng/a/f", 50), move(3, "/eng", "/rd"), move(5, "/rd", "/eng")]
  expect summary_after("/rd/a", events) == ""
}

test "a journal that doesn't match the sizes isn't passed off as a move" {
  (branch, day) = (each("/eng", "/eng/a", "/rd", "/rd/a"), each(2, 3, 4))

  // What leaves inside a larger folder is worked out from that date's journal, so can't check it.
  if branch == "/eng/a" and day == 3 { return }

  tree = tree_of([write(1, "/eng/a/f", 50), move(3, "/eng", "/rd")])
  var history = copy tree.history
  history.record(noon(day), :grew(path("{branch}/forged"), 7))

  sim.allow_panics(1)
  expect tasks.isolated(
    () => explain(history, any_branch(path(branch)), date(1), date(9), 10)
  ) fails tasks.StopReport { .. }
}

test "what a folder went through before it came into the branch isn't shown" {
  events = [
    write(2, "/hr/x/layoffs/f", 9),
    write(2, "/hr/x/f", 5),
    delete(3, "/hr/x/layoffs"),
    move(4, "/hr/x", "/eng/y"),
  ]
  expect summary_after("/eng", events) == "/eng/y 0 5"
}

test "an explanation stays in its branch, and accounts for every byte once" (seed: u64) {
  var rng = random.new(seed), tree = Tree.new()
  applied = model.feed(model.random_events(edit rng), event => tree.apply(event))
  (from, limit) = (rng.below(model.last_day), 1 + rng.below(6))
  to = from + rng.below(model.last_day)
  (before, after) = (model.files_on(applied, from), model.files_on(applied, to))

  for folder in model.all_folders() {
    growth = model.growth(applied, folder, from, to)
    moved = after.beneath(folder).sum() - before.beneath(folder).sum() - growth
    found = explain(tree.history, any_branch(path(folder)), date(from), date(to), limit) else {
      expect growth == 0 and moved == 0
      for day in from..=to { expect model.files_on(applied, day).total(folder).bytes == 0 }
      continue
    }

    var sum = found.other
    for cause in found.causes {
      expect model.is_within(cause.path.text(), folder)
      expect found.causes.count(listed => listed.path == cause.path) == 1
      sum = sum.plus(cause.amount)
    }

    expect found.bytes_before == before.total(folder).bytes
    expect found.whole == Amount { growth, moved } and sum == found.whole
    expect found.whole == Amount {} or not found.causes.is_empty()
  }
}

// The caller has up to three branches, which may overlap, or be the root.
test "transfers are the model's, of those that are in the caller's branches" (seed: u64) {
  var rng = random.new(seed), tree = Tree.new()
  applied = model.feed(model.random_events(edit rng), event => tree.apply(event))
  (from, to, limit) = (rng.below(3), 2 + rng.below(5), 1 + rng.below(6))
  folders = model.all_folders()
  for owned in [["/"], List.filled_by(1 + rng.below(3), _ => folders[rng.below(folders.size)])] {
    for folder in folders.filter(folder => owned.any(top => model.is_within(folder, top))) {
      expected = model.transfers(applied, folder, from, to)
        .filter(((far, _)) => owned.any(top => model.is_within(far, top)))
      branch = owned_branch(path(folder), owned.map(top => path(top)))
      found = explain(tree.history, branch, date(from), date(to), limit) else {
        expect expected.is_empty()
        continue
      }

      listed = expected.first_items(limit)
      expect found.transfers == listed.map(((far, moved)) => Transfer { path: path(far), moved })
      expect found.other_moved == found.whole.moved - listed.sum(((_, moved)) => moved)
    }
  }
}

// The period starts with no files, so each folder's growth has to be the files that it ends with.
test "however they're moved, new files count for the folder that they end up in" (seed: u64) {
  var rng = random.new(seed), tree = Tree.new(), judge = model.Judge {}
  for event in model.random_events(edit rng) {
    var next = copy judge.files
    next.apply(event)
    is_new_file = event is :resize(written) and not judge.files.sizes.has(written.path.text())
    deletes_nothing = next.sizes.size == judge.files.sizes.size + if is_new_file { 1 } else { 0 }
    if deletes_nothing { expect tree.apply(event) == judge.apply(event) }
  }

  var expected = Map<Text, i128>()
  for file, size in judge.files.sizes {
    if size > 0 { expected.get_or_insert("{file.cut_last('/').0}/", 0) += size }
  }

  found = explain(tree.history, any_branch(paths.root), date(0), date(model.last_day), 99)
  expect Map.of(found?.causes else [], cause => (cause.path.prefix, cause.amount.growth))
    == expected
}

// Random events beneath `top`, all on that day.
fn life(edit rng: random.Rng, top: Str, day: Int) -> List<Event> {
  model.random_events(edit rng).first_items(1 + rng.below(30)).map(event => {
    places = model.paths_of(event).map(place => top + place)
    match event {
      :create(written) | :resize(written) => write(day, places[0], written.size)
      :delete(_) => delete(day, places[0])
      :move(_) => move(day, places[0], places[1])
    }
  })
}

// What's put down to each folder when there's room for them all, summed over those pasts.
fn amounts(branch: Str, pasts: [List<Event>]) -> Map<Text, Amount> {
  amounts_after(0, branch, pasts.map(past => tree_with_skips(past)))
}

fn amounts_after(day: Int, branch: Str, trees: [Tree]) -> Map<Text, Amount> {
  var sums = Map<Text, Amount>()
  for tree in trees {
    found = explain(tree.history, any_branch(path(branch)), date(day), date(9), 99)
    for cause in found?.causes else [] {
      edit sum = sums.get_or_insert(cause.path.text(), Amount {})
      sum = sum.plus(cause.amount)
    }
  }

  sums.retain((_, sum) => sum != Amount {})
  sums
}

test "once a branch has gone, nothing in its successor changes where its growth is put" (
  seed: u64,
) {
  var rng = random.new(seed), day = 1, lives = List<List<Event>>()
  for number in 0..2 + rng.below(2) {
    // It may start elsewhere, and it comes and goes alone or inside a larger folder.
    (comes, goes) = (["/eng", ""][rng.below(2)], ["/co/eng", "/co"][rng.below(2)])
    var events = List<Event>()
    if rng.below(2) == 0 {
      events = life(edit rng, "/{number}/eng", day) + [move(day, "/{number}{comes}", "/co{comes}")]
    }

    events += life(edit rng, "/co/eng", day)
    if tree_with_skips(events).history.total(any_branch(path("/co/eng")), date(day)).bytes == 0 {
      continue
    }

    day += rng.below(2)
    events.push(if rng.below(4) == 0 { delete(day, goes) } else { move(day, goes, "/{number}") })
    day += rng.below(2)
    lives.push(events)
  }

  expect amounts("/co/eng", [lives.flat_map(events => events)]) == amounts("/co/eng", lives)
}

// How the service learns that a folder has gone.
type Ending =
  | whole
  | piece_by_piece
  | files_then_folder
  | files_then_parent
  | files_then_listing
  | listing
  | slow_listing  // It comes after the first events in the next folder at that path.

// The paths whose deletion is reported, in order.
fn Ending.deletions(self, held: model.Files, top: Str) -> List<Text> {
  pieces = held.removal(top)
  files = pieces.filter(piece => held.sizes.has(piece))
  match self {
    :whole => [top]
    :piece_by_piece => pieces
    :files_then_folder => files + [copy top]
    :files_then_parent => files + [path(top).parent().text()]
    :files_then_listing => files
    :listing | :slow_listing => []
  }
}

fn Ending.has_listing(self) -> Bool { self is :files_then_listing | :listing | :slow_listing }

test "however a folder was deleted, its successor doesn't change where its losses are put" (
  ending: Ending,
  seed: u64,
) {
  var rng = random.new(seed), judge = model.Judge {}
  (top, kept) = ("/co/build", "/co/kept")
  before = [write(1, kept, 1), write(1, "{top}/old", 500)]
    + life(edit rng, top, 1)
    + life(edit rng, top, 2)
  for event in before { _ = judge.apply(event) }

  deleted = ending.deletions(judge.files, top)

  // Until the listing comes, an event at an old file's path would be taken for news of that file.
  day = 3 + rng.below(2)
  rebuilt =
    life(edit rng, if ending is :slow_listing { "{top}/new" } else { top }, day).map(an_hour_later)
  renamed = life(edit rng, top, 5) + [move(6, top, "/co/release")].first_items(rng.below(4))

  listed_top = ["/", "/co", top][rng.below(3)]
  listed: List<(Text, Int)> = if listed_top == top { [] } else { [(kept, 1)] }
  var first = tree_with_skips(before + deleted.map(place => delete(3, place))), both = copy first
  if ending.has_listing() {
    _ = reconcile(edit first, listed_top, listed, 3)
    if ending is not :slow_listing { both = copy first }
  }

  for event in rebuilt { _ = both.apply(event) }
  if ending is :slow_listing { _ = reconcile(edit both, listed_top, listed, 3) }
  for event in renamed { _ = both.apply(event) }

  (together, apart) = ([both], [first, tree_with_skips(rebuilt + renamed)])
  for branch in ["/", "/co", top, "{top}/a"] {
    expect amounts_after(1, branch, together) == amounts_after(1, branch, apart)
  }
}

pub fn explain_november(branch: Str, events: [Event], limit: Size = 10) -> Explanation {
  tree = tree_of(events.sorted_by(event => event.at()))
  explain(tree.history, any_branch(path(branch)), date(november(0)), date(november(30)), limit)
    else panic("the branch held no files")
}

pub fn lists(found: Explanation, folder: Str, growth: Int) -> Bool {
  found.causes.has(Cause { path: path(folder), amount: Amount { growth } })
}

test "a folder is listed although too many tie for the places" {
  found = explain_november("/backup", nightly_backups("/backup/", "-", _ => (1000, 1001)))
  expect found.whole == Amount { growth: 30 } and not found.causes.is_empty()
}

test "a folder is listed although there's only one place" {
  events = [
    write(november(0), "/old/f", 150),
    delete(november(2), "/old"),
    write(november(2), "/a/f", 120),
    write(november(2), "/b/f", 100),
  ]
  found = explain_november("/", events, limit: 1)
  expect found.whole == Amount { growth: 70 }
  expect found.causes == [Cause { path: path("/a"), amount: Amount { growth: 120 } }]
}

// That many subfolders of `top`, in any arrangement, each with a file. No two sizes tie.
fn project(edit rng: random.Rng, top: Str, count: Int) -> model.Files {
  var files = model.Files {}
  for number in 0..count {
    files.sizes["{top}{random_folders(edit rng, 2)}/m{number}/f"] =
      1_000_000_000_000 + rng.below(300_000_000_000)
  }

  files
}

fn writes(day: Int, files: model.Files) -> List<Event> {
  files.sizes.map((file, size) => write(day, file, size))
}

fn Explanation.growth_within(self, top: Str) -> i128 {
  @causes.filter(cause => model.is_within(cause.path.text(), top)).sum(cause => cause.amount.growth)
}

// The removal may take up to three dates, and there are more small changes than places.
test "however a project was deleted, it and the one that replaces it are listed" (
  ending: Ending,
  seed: u64,
) {
  var rng = random.new(seed)
  count = 1 + rng.below(30)
  (gone, new) = (project(edit rng, "/eng/team/old", count), project(edit rng, "/eng/new", count))
  (deleted, days) = (ending.deletions(gone, "/eng/team/old"), 1 + rng.below(3))
  var tree = tree_of(writes(1, gone))
  for index, place in deleted {
    _ = tree.apply(delete(2 + index * days / deleted.size, place))
  }

  later = writes(5, new) + List.filled_by(20, at => write(5, "/home/{at}/f", at + 1))
  if ending is :slow_listing {
    for event in later { _ = tree.apply(event) }
  }

  if ending.has_listing() { _ = reconcile(edit tree, ["/", "/eng"][rng.below(2)], [], 4) }
  for event in later { _ = tree.apply(event) }

  found = explain(tree.history, any_branch(paths.root), date(1), date(9), 10)
    else panic("there are files")
  expect found.growth_within("/eng/team/old") == -gone.total("/").bytes
  expect found.growth_within("/eng/new") * 2 > new.total("/").bytes
}

// A backup has a few parts. The group may name the backups, or just one part of each.
test "however backups are deleted night by night, they're churn, and a group takes its share" (
  seed: u64,
) {
  var rng = random.new(seed), files = model.Files {}
  (joint, nights, parts) = (["-", "/"][rng.below(2)], 8 + rng.below(23), 1 + rng.below(3))
  ending = [Ending.piece_by_piece, :files_then_folder, :listing][rng.below(3)]
  for night in 1..=nights {
    for part in 0..parts { files.sizes["/backup/oct{joint}{night}/{part}/f"] = 1000 }
  }

  var tree = tree_of(writes(0, files))
  for night in 1..=nights {
    oldest = "/backup/oct{joint}{night}"
    for place in ending.deletions(files, oldest) { _ = tree.apply(delete(night, place)) }
    files.apply(delete(night, oldest))
    for part in 0..parts {
      made = write(night, "/backup/nov{joint}{night}/{part}/f", 1001)
      files.apply(made)
      _ = tree.apply(made)
    }

    if ending.has_listing() {
      _ = reconcile(edit tree, "/", files.sizes.map((file, size) => (file, size)), night)
    }
  }

  for event in [delete(nights, "/backup/oct"), write(nights, "/eng/builds/out", 800)] {
    _ = tree.apply(event)
  }

  (root, from, to) = (any_branch(paths.root), date(0), date(nights))
  expect explain(tree.history, root, from, to, 3) is some(found)
    and lists(found, "/eng/builds", 800)

  pattern = "/backup/*{joint}*"
  for (members, count) in [(pattern[..], parts), ("{pattern}/0", 1)] {
    grouped = explain(tree.history, root, from, to, 10, [group("backups", [members])])
    expect grouped?.groups
      == [GroupLine { name: "backups", amount: Amount { growth: nights * count } }]
  }
}
