import random
import ./access { any_branch }
import ./events { Event }
import ./explanation
import ./model
import ./samples { date, delete, move, noon, path, write }

fn tree_of(events: [Event]) -> Tree {
  var tree = Tree.new()
  for event in events { _ = tree.apply(event) }
  tree
}

// Reconciles a listing that was made on day 10, one path at a time.
fn reconcile(edit tree: Tree, top: Str, files: [(Text, Int)]) -> Corrections {
  scan = Scan { id: "1", path: path(top), at: noon(10) }
  var scans = Scans {}, progress = Progress {}
  for (file, size) in files { expect scans.add(scan, path(file), size) == :added }
  while progress.pass is not :done { scans.reconcile(scan, edit progress, edit tree, 1) }
  expect scans.files.size() == 0
  progress.corrections
}

test "a listing catches each kind of missed event, and only in its own folder" {
  var tree = tree_of(
    ["/a/same", "/a/bigger", "/a/gone", "/a/x/moved", "/b/f"].map(file => write(1, file, 1))
  )
  made =
    reconcile(edit tree, "/a", [("/a/same", 1), ("/a/bigger", 2), ("/a/y/moved", 1), ("/a/new", 1)])
  expect made == Corrections { created: 1, resized: 1, moved: 1, deleted: 1 }
  expect tree.file_size(path("/b/f")) == 1
}

test "a rename that only a listing shows isn't growth" {
  var tree = tree_of([write(1, "/old/1/f", 5), write(1, "/old/2/f", 5), write(1, "/old/g", 7)])
  _ = reconcile(edit tree, "/", [("/new/1/f", 5), ("/new/2/f", 5), ("/new/3/f", 5), ("/new/g", 7)])
  found = explanation.explain(tree.history, any_branch(paths.root), date(1), date(10), 10)
  expect (found?.causes else []).map(cause => "{cause.path} {cause.amount.growth}") == ["/new/3 5"]
}

test "a listing doesn't undo what happened after it began" {
  var tree = tree_of([
    write(1, "/moved/f", 1),
    write(11, "/resized", 2),
    write(11, "/created", 4),
    delete(11, "/deleted"),
    move(11, "/moved", "/here"),
  ])
  made = reconcile(edit tree, "/", [("/resized", 50), ("/deleted", 60), ("/moved/f", 1)])
  expect made == Corrections { stale: 5 }
  expect tree.history.total(any_branch(paths.root), date(11)).bytes == 7
}

test "an event from before a listing can't undo it" {
  var tree = tree_of([write(1, "/a/f", 1)])
  _ = reconcile(edit tree, "/a", [("/a/f", 1)])
  expect tree.apply(each(write(9, "/a/g", 1), delete(9, "/a/f"), move(9, "/a", "/b"))) == :stale
  expect tree.apply(each(write(9, "/c", 1), write(10, "/a/g", 1))) == :applied
}

test "a path can't be listed as both a file and a folder" {
  scan = Scan { id: "1", path: paths.root, at: noon(1) }
  var scans = Scans {}
  for file in ["/a/b", "/a.txt", "/a/b.txt"] { expect scans.add(scan, path(file), 1) == :added }
  expect scans.add(scan, path(each("/a", "/a/b/c")), 1) == :clashes
  expect scans.add(scan, path("/a/b"), 1) == :repeated
}

test "any tree is made to match any listing, and its past is left alone" (seed: u64) {
  var rng = random.new(seed), tree = Tree.new()
  applied = model.feed(model.random_events(edit rng), event => tree.apply(event))
  before = model.files_on(applied, model.last_day)
  top = ["/", "/a", "/a/ab"][rng.below(3)]

  var after = copy before
  for event in model.random_events(edit rng).first_items(rng.below(20)) { after.apply(event) }
  after.sizes.retain((file, _) => model.is_beneath(file, top))
  expect reconcile(edit tree, top, after.sizes.map((file, size) => (file, size))).stale == 0

  for file, size in before.sizes {
    if not model.is_within(file, top) and not model.is_beneath(top, file) {
      after.sizes[file] = size
    }
  }

  for file, size in after.sizes { expect tree.file_size(path(file)) == size }
  for folder in model.all_folders() {
    branch = any_branch(path(folder))
    expect tree.history.total(branch, date(9)).bytes == before.beneath(folder).sum()
    expect tree.history.total(branch, date(10)).bytes == after.beneath(folder).sum()
    expect tree.history.total(branch, date(10)).files == after.beneath(folder).size
  }
}
