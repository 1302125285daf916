import random
import ./access { any_branch }
import ./model
import ./samples { date, path, write }
import ./tree { Tree, tree_of }

test "on every date, each folder is the sum of the files that were beneath it" (seed: u64) {
  var rng = random.new(seed), tree = Tree.new()
  applied = model.feed(model.random_events(edit rng), event => tree.apply(event))

  for day in 0..=model.last_day + 1 {
    files = model.files_on(applied, day)
    for folder in model.all_folders() {
      branch = any_branch(path(folder))
      expect tree.history.total(branch, date(day)) == files.total(folder)

      expected = ["a", "ab"]
        .map(name => Subfolder { name, total: files.total(branch.path.prefix + name) })
        .filter(subfolder => subfolder.total.files > 0)
      expect tree.history.subfolders(branch, date(day), "", 9) == expected
      expect tree.history.subfolders(branch, date(day), "", 1) == expected.first_items(1)
      expect tree.history.subfolders(branch, date(day), "a", 9)
        == expected.filter(subfolder => subfolder.name == "ab")
    }
  }
}

test "subfolders come in order of name after any text, whatever their characters" {
  letters = ["\u{1}", "\u{2}", "-", ".", "0", "é"]
  names = letters.flat_map(first => ["a{first}"] + letters.map(second => "a{first}{second}"))
  tree = tree_of(names.map(name => write(1, "/{name}/f", 1)))

  for after in names + ["", "a", "a\u{0}", "a/", "a/-", "a./", "/"] {
    found = tree.history.subfolders(any_branch(path("/")), date(1), after, 99)
    expect found.map(subfolder => subfolder.name) == names.filter(name => name > after)
  }
}

test "a folder's steps add up to what was written and deleted in it" (seed: u64) {
  var rng = random.new(seed), tree = Tree.new()
  applied = model.feed(model.random_events(edit rng), event => tree.apply(event))
  from = rng.below(model.last_day)
  to = from + rng.below(model.last_day)

  for folder in model.all_folders() {
    var growth: i128 = 0
    tree.history.each_step_back(
      any_branch(path(folder)),
      date(from),
      date(to),
      (_, step) => growth += step.amount().growth,
      _ => {},
    )

    expect growth == model.growth(applied, folder, from, to)
  }
}

test "a replay finds the moves that took a branch away with something in it" (seed: u64) {
  var rng = random.new(seed), tree = Tree.new()
  applied = model.feed(model.random_events(edit rng), event => tree.apply(event))
  for folder in model.all_folders() {
    var files = model.Files {}, counts = Map<Date, Int>()
    for event in applied.sorted_by(event => event.at()) {
      if event is :move(move) and move.from.is_above(path(folder)) {
        if files.total(folder).bytes > 0 { counts.increment(time.date(event.at())) }
      }

      files.apply(event)
    }

    for day in 1..=model.last_day {
      found = tree.history.replay(path(folder), date(day))
      expect found.final_size == model.files_on(applied, day).total(folder).bytes
      expect found.departures.size == (counts.get(date(day)) else 0)
    }
  }
}
