import random
import time { Date }
import ./access { Branch, any_branch }
import ./events { Event }
import ./explanation { Cause, Explanation, GroupLine, explain, explain_group }
import ./history { History }
import ./model
import ./samples { date, delete, group, move, path, write }
import ./tally { Tally }
import ./tree { Tree, tree_of, tree_with_skips }

fn total(causes: [Cause]) -> Amount {
  Amount {
    growth: causes.sum(cause => cause.amount.growth),
    moved: causes.sum(cause => cause.amount.moved),
  }
}

// The members of that group that changed, ranked, given what's put down to each folder.
fn ranked_members(changes: [Cause], top: Str, groups: [Group], name: Str) -> List<Cause> {
  var sums = Map<Text, Amount>()
  for change in changes {
    (member, its_group) = model.nearest_member(change.path.text(), top, groups) else continue
    if its_group != name { continue }
    edit sum = sums.get_or_insert(member, Amount {})
    sum = sum.plus(change.amount)
  }

  sums.retain((_, sum) => sum != Amount {})
  causes = sums.map((member, amount) => Cause { path: path(member), amount })
  causes.sorted_by(cause => (-cause.amount.weight(), cause.path.text()))
}

fn by_path(causes: [Cause]) -> List<Cause> { causes.sorted_by(cause => cause.path.text()) }

// Where each change is put down, before those in a removed folder become one.
fn changes_in(history: History, asked: Branch, from: Date, to: Date) -> List<Cause> {
  var tally = Tally(asked.path)
  history.each_step_back(asked, from, to, (day, step) => tally.add(day, step), _ => {})
  causes = List.filled_by(tally.places.size, place => {
    Cause { path: tally.path_of(place), amount: tally.places[place].own }
  })

  causes.filter(cause => cause.amount != Amount {})
}

data Question { groups: List<Group>, from: Date, to: Date, limit: Size }

fn random_question(edit rng: random.Rng) -> Question {
  groups = model.random_groups(edit rng)
  Question { groups, from: date(rng.below(3)), to: date(3 + rng.below(4)), limit: 1 + rng.below(4) }
}

fn ungrouped(changes: [Cause], top: Str, groups: [Group]) -> List<Cause> {
  changes.filter(cause => model.nearest_member(cause.path.text(), top, groups) is none)
}

// Checks each group's line and members, and that the listed folders share out the rest.
fn expect_groups_of_model(history: History, top: Str, question: Question) {
  Question { groups, from, to, limit } = question
  asked = any_branch(path(top))
  plain = explain(history, asked, from, to, 999) else {
    expect explain(history, asked, from, to, limit, groups) is none
    return
  }

  changes = changes_in(history, asked, from, to)
  var lines = List<GroupLine>()
  for name in groups.map(each => each.name) {
    ranked = ranked_members(changes, top, groups, name)
    if total(ranked) != Amount {} { lines.push(GroupLine { name, amount: total(ranked) }) }

    inside = explain_group(history, asked, from, to, limit, groups, name)
    expect (inside is none) == ranked.is_empty()
    found = inside else continue
    expect found.whole == total(ranked) and found.members == ranked.first_items(limit)
    expect found.other == total(ranked[found.members.size..])
  }

  lines.sort_by(line => (-line.amount.weight(), copy line.name))
  rest = total(ungrouped(changes, top, groups))
  listed = explain(history, asked, from, to, 999, groups)?.causes else []
  expect ungrouped(listed, top, groups) == listed and total(listed) == rest

  short = explain(history, asked, from, to, limit, groups) else panic("there was one without")
  transfers = plain.transfers.first_items(limit)
  expect short == Explanation {
    ..plain,
    groups: lines,
    causes: short.causes,
    other: short.other,
    transfers,
    other_moved: plain.other_moved + plain.transfers[transfers.size..].sum(each => each.moved),
  }

  expect total(short.causes).plus(short.other) == rest
  expect rest == Amount {} or not short.causes.is_empty()
}

test "groups take just the changes that they do in the model" (seed: u64) {
  var rng = random.new(seed)
  tree = tree_with_skips(model.random_events(edit rng))
  question = random_question(edit rng)
  for top in model.all_folders() { expect_groups_of_model(tree.history, top, question) }
}

// A removal would make one change of several.
test "with no removals and room for every folder, each change that groups leave is listed" (
  seed: u64,
) {
  var rng = random.new(seed), tree = Tree.new()
  for event in model.random_events(edit rng) {
    is_removal = event is :delete(gone) and tree.known(gone.path, gone.at).file_count == 0
    if not is_removal { _ = tree.apply(event) }
  }

  question = random_question(edit rng)
  for top in model.all_folders() {
    expect_groups_of_model(tree.history, top, question)

    asked = any_branch(path(top))
    changes = changes_in(tree.history, asked, question.from, question.to)
    for groups in [List<Group>(), copy question.groups] {
      listed = explain(tree.history, asked, question.from, question.to, 999, groups)?.causes else []
      expect by_path(listed) == by_path(ungrouped(changes, top, groups))
    }
  }
}

// Folders named "{stem}N" come, go, grow or move in, up to two levels beneath /srv. Many are of
// about one size, so some are churn. The sizes are large and random, so that no two changes tie.
fn busy_folders(edit rng: random.Rng, stem: Str) -> List<Event> {
  var events = List<Event>()
  for number in 0..rng.below(60) {
    above = List.filled_by(rng.below(3), _ => "/{rng.below(2)}").join("")
    (folder, day) = ("/srv{above}/{stem}{number}", 2 + rng.below(5))
    size = (1_000_000_000_000 + rng.below(300_000_000_000)) * [1, 10, 10, 10, 10, 90][rng.below(6)]
    events.extend(match rng.below(7) {
      0 => [write(1, "/in/{stem}{number}/f", size), move(day, "/in/{stem}{number}", folder)]
      1..=3 => [write(1, "{folder}/f", size), delete(day, folder)]
      else => [write(day, "{folder}/sub/f", size)]
    })
  }

  events
}

// Deletes the files that those events leave in the folder, on one date or over several.
fn emptying(edit rng: random.Rng, events: [Event], top: Str) -> List<Event> {
  var files = model.Files {}
  for event in events { files.apply(event) }
  days = 1 + rng.below(8)
  left = files.sizes.keys().filter(file => model.is_beneath(file, top))
  left.map(file => delete(7 + rng.below(days), file))
}

fn explain_all(events: [Event], top: Str, limit: Size, groups: [Group]) -> Explanation {
  tree = tree_of([write(1, "/srv/f", 1)] + events.sorted_by(event => event.at()))
  explain(tree.history, any_branch(path(top)), date(1), date(16), limit, groups)
    else panic("/srv has a file")
}

test "the folders are listed as if the changes that groups take had never happened" (seed: u64) {
  var rng = random.new(seed)
  var rest = busy_folders(edit rng, "work-"), taken = busy_folders(edit rng, "tmp-")
  if rng.below(2) == 0 {
    rest += emptying(edit rng, rest, "/srv/0") + [delete(16, "/srv/0")]
    taken += emptying(edit rng, taken, "/srv/0")
  }

  (top, limit) = (["/", "/srv"][rng.below(2)], 1 + rng.below(12))
  scratch = group("scratch", ["/srv/tmp-*", "/srv/*/tmp-*", "/srv/*/*/tmp-*"])

  grouped = explain_all(taken + rest, top, limit, [scratch])
  alone = explain_all(rest, top, limit, [])
  expect grouped.causes == alone.causes and grouped.other == alone.other
}
