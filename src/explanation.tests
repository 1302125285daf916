import random
import sim
import tasks
import ./access { any_branch, owned_branch }
import ./events { Event }
import ./model
import ./samples { date, delete, move, nightly_backups, noon, november, path, write }
import ./tree { Tree, tree_of }

// Explains what happened after day 1, as each listed folder's path, growth and moved bytes.
pub fn summary(tree: Tree, top: Str) -> Text {
  found = explain(tree.history, any_branch(path(top)), date(1), date(11), 10) else return "none"
  found.causes.map(cause => "{cause.path} {cause.amount.growth} {cause.amount.moved}").join(", ")
}

fn summary_after(top: Str, events: [Event]) -> Text { summary(tree_of(events), top) }

test "a move is nothing to a folder that holds both ends, and isn't growth at either" {
  events = [write(1, "/eng/a/x/f", 500), move(2, "/eng/a/x", "/eng/b/y")]
  expect summary_after(each("/", "/eng"), events) == ""
  expect summary_after("/eng/a", events) == "/eng/a/x 0 -500"
  expect summary_after("/eng/b", events) == "/eng/b/y 0 500"
}

test "growth follows a renamed folder, and not its old name" {
  events = [
    write(1, "/logs/now/f", 500),
    write(2, "/logs/now/f", 520),
    move(3, "/logs/now", "/logs/jan"),
    write(4, "/logs/jan/f", 530),
    write(4, "/logs/now/f", 7),
  ]
  expect summary_after("/", events) == "/logs/jan 30 0, /logs/now 7 0"
}

test "growth follows a file out of the folder that it was uploaded to" {
  events = [write(1, "/films/f", 30), write(2, "/inbox/f", 100), move(3, "/inbox/f", "/films/f")]
  expect summary_after("/", events) == "/films 70 0"
}

test "a folder that has gone is listed whole" {
  events = [write(1, "/eng/a/f", 50), write(2, "/eng/a/b/g", 20)]
  expect summary_after("/eng", events + [delete(3, "/eng/a")]) == "/eng/a -50 0"
  expect summary_after("/eng", events + [move(3, "/eng/a", "/hr/a")]) == "/eng/a 20 -70"
}

test "a branch can go, or come, inside a larger folder" {
  events = [write(1, "/eng/a/f", 50), write(1, "/eng/b/f", 900)]
  expect summary_after("/eng/a", events + [delete(3, "/eng")]) == "/eng/a -50 0"
  expect summary_after("/eng/a", events + [move(3, "/eng", "/rd")]) == "/eng/a 0 -50"
  expect summary_after("/rd/a", events + [move(3, "/eng", "/rd")]) == "/rd/a 0 50"
  expect summary_after("/rd/c", events + [move(3, "/eng", "/rd")]) == "none"
}

test "growth that left with the branch doesn't follow a later folder of the same name" {
  events = [
    write(2, "/co/eng/a/f", 1000),
    move(3, each("/co/eng", "/co"), "/old"),
    write(4, "/co/eng/a/g", 7),
    move(5, "/co/eng/a", "/co/eng/b"),
  ]
  expect summary_after("/co/eng", events) == "/co/eng 0 -1000, /co/eng/a 1000 0, /co/eng/b 7 0"
}

test "deleting what held no files doesn't give a branch an explanation" {
  expect summary_after("/eng", [write(1, "/f", 1), delete(2, each("/eng", "/eng/a"))]) == "none"
}

test "an owner can't tell that a folder above was moved while their branch was empty" {
  emptied: List<Event> = [
    write(1, "/co/eng/a/f", 50),
    write(1, "/co/f", 1),
    delete(2, "/co/eng/a/f"),
  ]
  visit = [write(4, "/x/f", 3), move(4, "/x", "/co/eng"), move(4, "/co/eng", "/x")]
  later =
    visit.first_items(each(0, 3)) + [write(5, "/co/eng/a/g", 7), move(6, "/co/eng/a", "/co/eng/b")]
  expect summary_after("/co/eng", emptied + [move(3, "/co", "/old")] + later)
    == summary_after("/co/eng", emptied + later)
}

test "a branch that only passed through is explained, since it held files for a time" {
  events = [write(1, "/eng/a/f", 50), move(3, "/eng", "/rd"), move(5, "/rd", "/eng")]
  expect summary_after("/rd/a", events) == ""
}

test "a journal that doesn't match the sizes isn't passed off as a move" {
  (top, day) = (each("/eng", "/eng/a", "/rd", "/rd/a"), each(2, 3, 4))

  // What leaves inside a larger folder is worked out from that date's journal, so can't check it.
  if top == "/eng/a" and day == 3 { return }

  tree = tree_of([write(1, "/eng/a/f", 50), move(3, "/eng", "/rd")])
  var history = copy tree.history
  history.record(noon(day), :grew(path("{top}/forged"), 7))

  sim.allow_panics(1)
  expect tasks.isolated(
    () => explain(history, any_branch(path(top)), date(1), date(9), 10)
  ) fails tasks.StopReport { .. }
}

test "what a folder went through before it came into the branch isn't shown" {
  events = [
    write(2, "/hr/x/layoffs/f", 9),
    write(2, "/hr/x/f", 5),
    delete(3, "/hr/x/layoffs"),
    move(4, "/hr/x", "/eng/y"),
  ]
  expect summary_after("/eng", events) == "/eng/y 0 5"
}

test "an explanation stays in its branch, and accounts for every byte once" (seed: u64) {
  var rng = random.new(seed), tree = Tree.new()
  applied = model.feed(model.random_events(edit rng), event => tree.apply(event))
  (from, limit) = (rng.below(model.last_day), 1 + rng.below(6))
  to = from + rng.below(model.last_day)
  (before, after) = (model.files_on(applied, from), model.files_on(applied, to))

  for folder in model.all_folders() {
    growth = model.growth(applied, folder, from, to)
    moved = after.beneath(folder).sum() - before.beneath(folder).sum() - growth
    found = explain(tree.history, any_branch(path(folder)), date(from), date(to), limit) else {
      expect growth == 0 and moved == 0
      for day in from..=to { expect model.files_on(applied, day).total(folder).bytes == 0 }
      continue
    }

    var sum = found.other
    for cause in found.causes {
      expect model.is_within(cause.path.text(), folder)
      expect found.causes.count(listed => listed.path == cause.path) == 1
      sum = sum.plus(cause.amount)
    }

    expect found.bytes_before == before.total(folder).bytes
    expect found.whole == Amount { growth, moved } and sum == found.whole
    expect found.whole == Amount {} or not found.causes.is_empty()
  }
}

// The caller has up to three branches, which may overlap, or be the root.
test "transfers are the model's, of those that are in the caller's branches" (seed: u64) {
  var rng = random.new(seed), tree = Tree.new()
  applied = model.feed(model.random_events(edit rng), event => tree.apply(event))
  (from, to, limit) = (rng.below(3), 2 + rng.below(5), 1 + rng.below(6))
  folders = model.all_folders()
  for owned in [["/"], List.filled_by(1 + rng.below(3), _ => folders[rng.below(folders.size)])] {
    for folder in folders.filter(folder => owned.any(top => model.is_within(folder, top))) {
      expected = model.transfers(applied, folder, from, to)
        .filter(((far, _)) => owned.any(top => model.is_within(far, top)))
      branch = owned_branch(path(folder), owned.map(top => path(top)))
      found = explain(tree.history, branch, date(from), date(to), limit) else {
        expect expected.is_empty()
        continue
      }

      listed = expected.first_items(limit)
      expect found.transfers == listed.map(((far, moved)) => Transfer { path: path(far), moved })
      expect found.other_moved == found.whole.moved - listed.sum(((_, moved)) => moved)
    }
  }
}

// The period starts with no files, so each folder's growth has to be the files that it ends with.
test "however they're moved, new files count for the folder that they end up in" (seed: u64) {
  var rng = random.new(seed), tree = Tree.new(), judge = model.Judge {}
  for event in model.random_events(edit rng) {
    var next = copy judge.files
    next.apply(event)
    is_new_file = event is :resize(written) and not judge.files.sizes.has(written.path.text())
    deletes_nothing = next.sizes.size == judge.files.sizes.size + if is_new_file { 1 } else { 0 }
    if deletes_nothing { expect tree.apply(event) == judge.apply(event) }
  }

  var expected = Map<Text, i128>()
  for file, size in judge.files.sizes {
    if size > 0 { expected.get_or_insert("{file.cut_last('/').0}/", 0) += size }
  }

  found = explain(tree.history, any_branch(paths.root), date(0), date(model.last_day), 99)
  expect Map.of(found?.causes else [], cause => (cause.path.prefix, cause.amount.growth))
    == expected
}

pub fn explain_november(top: Str, events: [Event], limit: Size = 10) -> Explanation {
  tree = tree_of(events.sorted_by(event => event.at()))
  explain(tree.history, any_branch(path(top)), date(november(0)), date(november(30)), limit)
    else panic("the branch held no files")
}

pub fn lists(found: Explanation, folder: Str, growth: Int) -> Bool {
  found.causes.has(Cause { path: path(folder), amount: Amount { growth } })
}

test "a folder is listed although too many tie for the places" {
  found = explain_november("/backup", nightly_backups("/backup/", "-", _ => (1000, 1001)))
  expect found.whole == Amount { growth: 30 } and not found.causes.is_empty()
}

test "a folder is listed although there's only one place" {
  events = [
    write(november(0), "/old/f", 150),
    delete(november(2), "/old"),
    write(november(2), "/a/f", 120),
    write(november(2), "/b/f", 100),
  ]
  found = explain_november("/", events, limit: 1)
  expect found.whole == Amount { growth: 70 }
  expect found.causes == [Cause { path: path("/a"), amount: Amount { growth: 120 } }]
}
