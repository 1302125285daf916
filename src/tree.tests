import random
import ./model
import ./samples { date, delete, move, path, write }

// Each of the events has to count.
pub fn tree_of(events: [Event]) -> Tree {
  var tree = Tree {}
  for event in events { expect tree.apply(event) == :applied }
  tree
}

// This is for random events, of which some may be stale, or move nothing.
pub fn tree_with_skips(events: [Event]) -> Tree {
  var tree = Tree {}
  for event in events { _ = tree.apply(event) }
  tree
}

pub fn may_follow(tree: Tree, before: Tree) -> Bool {
  tree.adds_up_since(before) and tree.keeps_history_since(before)
}

// The names of the entries that a change wrote, with a slash for each.
pub fn bytes_written(tree: Tree, before: Tree) -> Int {
  var bytes = 0
  _ = tree.entries.all_changes(before.entries, ((_, name), _, _) => {
    bytes += name.size + 1
    true
  })

  bytes
}

pub fn file_size(tree: Tree, file: Str) -> FileSize? { tree.content_at(path(file)).file_size() }

fn Tree.content_at(self, at: TreePath) -> Content { @trail(at).end().content }
fn Tree.bytes(self, at: Str) -> i128 { @content_at(path(at)).total().bytes }

test "a folder's total follows its files" {
  tree = tree_of([
    write(1, "/eng/a/x", 10),
    write(1, "/eng/a/y", 20),
    write(1, "/eng/z", 40),
    write(2, "/eng/a/x", 15),
    delete(2, "/eng/z"),
    move(3, "/eng/a", "/old/eng/a"),
  ])
  expect tree.bytes("/") == 35 and tree.bytes("/eng") == 0 and tree.bytes("/old/eng/a/x") == 15
}

test "the largest files add up exactly" {
  tree = tree_of([write(1, "/a", Int.max_value()), write(1, "/b", Int.max_value())])
  expect tree.bytes("/").text() == "18446744073709551614"
}

test "what's in the way of a newer event is replaced" {
  tree = tree_of([write(1, "/a", 1), write(2, "/a/x", 2), write(2, "/b/y", 4), move(3, "/b", "/a")])
  expect tree.bytes("/") == 4 and tree.bytes("/a/y") == 4
}

test "a late event can't undo a newer one" {
  var tree =
    tree_of([write(1, "/a/x", 1), move(5, "/a", "/b"), write(5, "/c/y", 2), delete(5, "/d")])
  late = each(
    write(4, "/a/x", 9),
    write(4, "/b/z", 9),
    write(4, "/c/y", 9),
    write(4, "/d/z", 9),
    delete(4, "/c"),
    move(4, "/c", "/e"),
  )
  expect tree.apply(late) == :stale
  expect tree.bytes("/b") == 1 and tree.bytes("/c") == 2 and tree.bytes("/") == 3
}

test "a late event counts if nothing newer touches it" {
  expect tree_of([write(5, "/a/x", 1), write(4, "/a/y", 2)]).bytes("/a") == 3
}

test "moving nothing doesn't replace anything" {
  var tree = tree_of([write(1, "/a/x", 1), move(2, "/a", "/b")])
  expect tree.apply(move(2, "/a", "/b")) == :missing
  expect tree.bytes("/b") == 1
}

test "each folder holds what the model's does" (seed: u64) {
  var rng = random.new(seed), tree = Tree {}, judge = model.Judge {}
  var saved = copy tree  // A batch has any number of events.
  for event in model.random_events(edit rng) {
    before = copy tree
    expect tree.apply(event) == judge.apply(event)
    expect may_follow(tree, before) and may_follow(tree, saved)
    if rng.below(8) == 0 { saved = copy tree }
  }

  for folder in model.all_folders() {
    if judge.files.sizes.has(folder) { continue }
    expect tree.bytes(folder) == judge.files.beneath(folder).sum()
  }
}

// The next two say what harm skipping could do, without the model's rule for it.
test "no event is stale if they come in order" (seed: u64) {
  var rng = random.new(seed), tree = Tree {}
  for event in model.random_events(edit rng).sorted_by(event => event.at()) {
    expect tree.apply(event) != :stale
  }
}

test "agents who watch different folders lose nothing, however far one falls behind" (seed: u64) {
  var rng = random.new(seed)
  events = model.random_events(edit rng).sorted_by(event => event.at())
  var streams = ["/a/a", "/a/ab", "/ab"].map(top => {
    events.filter(event => model.paths_of(event).all(place => model.is_within(place, top)))
  })

  rng.shuffle(edit streams)
  var tree = Tree {}
  for stream in streams {
    var alone = Tree {}
    for event in stream { expect tree.apply(event) == alone.apply(event) }
  }
}

test "a total that doesn't follow its entries is noticed" {
  before = tree_of([write(1, "/a/x", 1)])
  var after = copy before
  _ = after.apply(write(2, "/b/y", 2))
  expect after.adds_up_since(before)

  forged_in = after.content_at(path(each("/", "/a", "/b"))).folder_id() else panic("it's a folder")
  after.entries.put((forged_in, "z"), Entry { content: :file(4) })
  after.history.add_gain(forged_in, date(2), Total { bytes: 4, files: 1 })
  expect not after.adds_up_since(before)
}

test "a history that doesn't follow the entries is noticed" {
  before = tree_of([write(1, "/a/x", 1)])
  var after = copy before
  after.history.add_gain(after.last_id, date(1), Total { bytes: 1 })
  expect not after.adds_up_since(before)
}

pub type Slip =
  | extra_gain
  | gain_on_another_date
  | gain_on_a_busy_date
  | unrecorded_write
  | change_that_never_was
  | link_to_another_folder
  | old_link_left
  | link_too_early
  | link_too_late
  | link_of_no_entry

// A tree, and the same after a batch in which the code may have made that slip.
pub fn slipped(slip: Slip?) -> (Tree, Tree) {
  before = tree_of([write(1, "/a/x", 1), write(1, "/b/x", 2), move(2, "/b", "/c")])
  var tree = copy before
  (root, a, c) = (1, 2, 3)
  for event in [write(4, "/a/y", 4), move(5, "/c", "/d")] { _ = tree.apply(event) }

  match slip else return (before, tree) {
    :extra_gain => tree.history.add_gain(a, date(4), Total { bytes: 1 })
    :gain_on_another_date => tree.shift_gain(a, 4, 3)
    :gain_on_a_busy_date => tree.shift_gain(root, 4, 5)
    :unrecorded_write => tree.put(path("/a/z"), :file(8), samples.noon(4))
    :change_that_never_was => tree.history.record(samples.noon(4), :grew(path("/a/z"), 8))
    :link_to_another_folder => tree.history.link(root, "d", samples.noon(5), a)
    :old_link_left => {
      _ = tree.entries.update((root, "a"), entry => {
        entry.content = :folder(Folder { id: 9, total: entry.content.total() })
      })
    }
    :link_too_early => tree.history.link(root, "c", samples.noon(1), c)
    :link_too_late => tree.history.link(root, "d", samples.noon(6), c)
    :link_of_no_entry => tree.history.link(root, "e", samples.noon(5), c)
  }

  (before, tree)
}

fn Tree.shift_gain(edit self, folder: FolderId, from: Int, to: Int) {
  @history.add_gain(folder, date(from), Total { bytes: -4, files: -1 })
  @history.add_gain(folder, date(to), Total { bytes: 4, files: 1 })
}

test "a gain on the wrong date, a wrong link or a wrong journal is noticed" {
  slip = each(Slip.all.filter(slip => slip is not :extra_gain))
  (before, after) = slipped(slip)
  expect not after.keeps_history_since(before)
}
