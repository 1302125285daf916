// Moves that only a listing shows.
import random
import /src/access { any_branch }
import /src/events { Event }
import /src/explanation { summary }
import /src/model
import /src/samples { date, move, path, write }
import /src/tree { tree_of }

test "a rename that only a listing shows isn't growth" {
  var tree = tree_of([write(1, "/old/1/f", 5), write(1, "/old/2/f", 5), write(1, "/old/g", 7)])
  _ = reconcile(edit tree, "/", [("/new/1/f", 5), ("/new/2/f", 5), ("/new/3/f", 5), ("/new/g", 7)])
  found = explanation.explain(tree.history, any_branch(paths.root), date(1), date(10), 10)
  expect (found?.causes else []).map(cause => "{cause.path} {cause.amount.growth}") == ["/new/3 5"]
}

test "a missed rename isn't growth because a copy was made elsewhere" {
  var tree = tree_of([write(1, "/eng/old/f", 500)])
  _ = reconcile(edit tree, "/", [("/backup/f", 500), ("/eng/new/f", 500)])
  expect summary(tree, "/eng") == "" and summary(tree, "/") == "/backup 500 0"
}

test "a missed rename isn't shrinking because a copy was deleted elsewhere" {
  var tree = tree_of([write(1, "/eng/f", 500), write(1, "/hr/old/f", 500)])
  _ = reconcile(edit tree, "/", [("/hr/new/f", 500)])
  expect summary(tree, "/hr") == "" and summary(tree, "/") == "/eng -500 0"
}

// Events beneath `top`, on files with those names, of which many have the same size too.
fn look_alikes(edit rng: random.Rng, top: Str, names: [Str], only_moves: Bool) -> List<Event> {
  var events = List<Event>()
  for _ in 0..12 {
    (from, to) = (top + model.random_path(edit rng), top + model.random_path(edit rng))
    if not only_moves and rng.below(3) > 0 {
      events.push(write(1, "{to}/{names[rng.below(names.size)]}", 1 + rng.below(2)))
    } else if not model.overlap(from, to) {
      events.push(move(1, from, to))
    }
  }

  events
}

// "/top/in-" sorts after "/top/in", but its files' paths sort before that folder's.
test "missed moves are nothing to a folder that holds them, whatever look-alikes come and go" (
  seed: u64,
) {
  var rng = random.new(seed), tree = Tree.new(), judge = model.Judge {}
  inside = "/top/in"
  outside: List<Text> = ["/early", "/top/in-", "/top/later"]

  // With the second pair of names, a file can take the place of a folder.
  names = [["f", "g"], ["a", "ab"]][rng.below(2)]
  for top in outside + [inside, "{inside}/kept"] {
    for event in look_alikes(edit rng, top, names, only_moves: false) {
      expect tree.apply(event) == judge.apply(event)
    }
  }

  var listed = copy judge.files
  for event in look_alikes(edit rng, inside, names, only_moves: true) {
    var next = copy listed
    next.apply(event)
    is_of_folder = not listed.sizes.has(model.paths_of(event)[0])
    if is_of_folder and next.sizes.size == listed.sizes.size { listed = next }
  }

  for top in outside {
    for event in look_alikes(edit rng, top, names, only_moves: false) { listed.apply(event) }
  }

  _ = tree.apply(move(11, "{inside}/kept", "{inside}/renamed"))
  _ = reconcile(edit tree, "/", listed.sizes.map((file, size) => (file, size)))

  for top in outside + [inside] {
    expect tree.history.total(any_branch(path(top)), date(10)) == listed.total(top)
  }

  // A file that took the very path of another is taken for that one, resized (NOTES.md).
  seems_resized = listed.sizes.any((file, size) => {
    model.is_beneath(file, inside) and (judge.files.sizes.get(file) else size) != size
  })

  if seems_resized { return }

  found =
    explanation.explain(tree.history, any_branch(path(inside)), date(1), date(11), 10) else return
  expect found.whole.growth == 0 and found.whole.moved == 0
  expect found.causes.is_empty() or names[0] == "a"
}
