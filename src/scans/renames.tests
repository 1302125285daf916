// Folders are renamed while a scan runs, and the listing has to make sense of what the scan saw.
import random
import /src/access { any_branch }
import /src/events { Event }
import /src/explanation { explain, summary }
import /src/model { Files }
import /src/samples { date, delete, move, noon, path, write }
import /src/tree { file_size, may_follow, tree_of }

test "a missed rename isn't growth because a copy was moved after the scan" {
  var tree = tree_of([write(1, "/old/f", 500), write(1, "/a/f", 500), move(11, "/a", "/b")])
  _ = reconcile(edit tree, "/", [("/a/f", 500), ("/z/f", 500)])
  expect summary(tree, "/") == ""
}

test "a missed rename isn't shrinking because the scan missed a copy that was being renamed" {
  var tree = tree_of([write(1, "/old/f", 500), write(1, "/a/f", 500), move(11, "/a", "/b")])
  _ = reconcile(edit tree, "/", [("/z/f", 500)])
  expect summary(tree, "/") == "" and file_size(tree, "/z/f") == 500
}

test "one end of a missed move is corrected if the other has since been deleted or written" {
  (later, bytes) = each(
    ([move(11, "/a", "/z"), delete(11, "/z")], 502),
    ([move(11, "/b", "/z"), delete(11, "/z/v")], 3),
    ([move(11, "/b", "/z"), write(11, "/z/v/f", 600)], 603),
  )
  var tree = tree_of([write(1, "/a/v/f", 500), write(1, "/a/k", 1), write(1, "/b/j", 2)] + later)
  _ = reconcile(edit tree, "/", [("/b/v/f", 500), ("/a/k", 1), ("/b/j", 2)])
  expect tree.history.total(any_branch(paths.root), date(11)).bytes == bytes
}

test "a file that was both moved and copied is growth once, although its folder was renamed" {
  var tree = tree_of([write(1, "/a/f", 500), move(11, "/a", "/z")])
  _ = reconcile(edit tree, "/", [("/b/f", 500), ("/c/f", 500)])
  expect summary(tree, "/") == "/c 500 0"
}

// A folder that holds one of the files.
fn any_folder(edit rng: random.Rng, files: Files) -> Text {
  file = path(files.sizes.keys()[rng.below(files.sizes.size)])
  file.ancestor(2 + rng.below(file.depth() - 2)).text()
}

// A move of some folder to a name that's new, or else none.
fn any_move(edit rng: random.Rng, files: Files, day: Int, name: Str, tops: [Str]) -> Event? {
  from = any_folder(edit rng, files)
  parent = if rng.below(3) == 0 {
    copy tops[rng.below(tops.size)]
  } else {
    any_folder(edit rng, files)
  }

  if model.is_within(parent, from) { none } else { move(day, from, "{parent}/{name}") }
}

fn path_of(files: Files, size: Int) -> Text {
  files.sizes.keys().first_where(file => files.sizes.get(file) == size)
    else panic("none is deleted")
}

// No two files have the same size, so each move can be told. The renames may take a folder out of
// the listing's own, and may be posted at any step of the listing. The scan sees each file under
// one of the names that it had.
test "whatever is renamed during a scan, only the copies that it finds are growth" (seed: u64) {
  var rng = random.new(seed), tree = Tree.new(), files = Files {}
  for number in 0..1 + rng.below(8) {
    made = write(1, "/o{model.random_path(edit rng)}/{number}/f", 1 << number)
    files.apply(made)
    _ = tree.apply(made)
  }

  reported = copy files
  for number in 0..rng.below(4) {
    files.apply(any_move(edit rng, files, 2, "missed-{number}", ["/o"]) else continue)
  }

  // Some renames are undone at once.
  var seen: List<Files> = [copy files], renames = List<Event>()
  for number in 0..1 + rng.below(4) {
    away = any_move(edit rng, files, 11 + number, "renamed-{number}", ["/o", "/p"]) else continue
    ends = model.paths_of(away)
    for rename in [away, move(11 + number, ends[1], ends[0])].first_items(1 + rng.below(4) / 3) {
      files.apply(rename)
      renames.push(rename)
    }

    seen.push(copy files)
  }

  is_slow = rng.below(2) == 0
  top = if rng.below(2) == 0 { "/" } else { "/o" }
  var listed = List<(Text, Int)>(), copied = 0
  for file, size in reported.sizes {
    // An agent posts a rename before it finishes a listing that shows it.
    name = path_of(seen[if is_slow { 0 } else { rng.below(seen.size) }], size)
    listed.push((if model.is_beneath(name, top) { name } else { path_of(seen[0], size) }, size))
    if seen[0].sizes.get(file) == size and rng.below(4) == 0 {
      listed.push(("/o/{["0", "z"][rng.below(2)]}{size}/f", size))
      copied += size
    }
  }

  scan = Scan { id: "1", path: path(top), at: noon(10) }
  var scans = Scans.new(), progress = Progress {}, waiting = renames.reversed()
  for (file, size) in listed { expect scans.add(scan, path(file), size) == :added }
  while not progress.is_done() or not waiting.is_empty() {
    before = copy tree
    if (not is_slow or rng.below(8) == 0) and waiting.pop() is some(rename) {
      _ = tree.apply(rename)
    } else {
      scans.reconcile(scan, edit progress, edit tree, 1)
    }

    expect may_follow(tree, before)
  }

  // The next listing puts each file in its place, and finds no more growth.
  for (file, size) in listed {
    if not seen.any(then => then.sizes.has(file)) { files.sizes[file] = size }
  }

  _ = reconcile(edit tree, "/", files.sizes.map((file, size) => (file, size)), 20)
  for file, size in files.sizes { expect file_size(tree, file) == size }
  for day in 10..=20 {
    found = explain(tree.history, any_branch(path("/")), date(1), date(day), 1)
    expect found?.whole.growth == copied and found?.bytes_after == files.total("/").bytes
  }
}
