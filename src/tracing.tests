import random
import ./model
import ./samples { delete, move, noon, path, write }

// The file at that path, by the names of day 2, or else why there's none.
fn traced(events: [Event], file: Str) -> Text {
  var work = Work.new()
  tree = tree_of([write(1, "/a/b/f", 7), write(1, "/a/g", 1)] + events)
  match tree.trace(path(file), noon(2), :at_scan, edit work) {
    :not_renamed => "not renamed"
    :renamed_no_file => "no file"
    :renamed_file(_, size) => "{size}"
  }
}

test "a path is traced through the folders that have been renamed since" {
  renames: List<Event> = each(
    [move(3, "/a", "/c")],
    [move(3, "/a", "/c"), write(4, "/a/b/f", 9)],
    [move(3, "/a", "/c"), move(3, "/c", "/a")],
    [move(3, "/a/b", "/c"), delete(4, "/a")],
  )
  expect traced(renames, "/a/b/f") == "7" and traced(renames, "/a/b/x/y") == "no file"
}

test "a path is traced by a name that its folder had only for a time" {
  expect traced([move(3, "/a", "/c"), move(4, "/c", "/d")], "/c/b/f") == "7"
}

test "a path isn't traced if more than a rename has happened to it, or less" {
  events: List<Event> = each(
    [],
    [move(2, "/a", "/c"), move(2, "/c", "/a")],
    [move(3, "/a", "/c"), delete(4, "/c")],
    [move(3, "/a", "/c"), delete(4, "/c/b")],
    [move(3, "/a", "/c"), write(4, "/c/b/f", 7)],
    [delete(3, "/a"), write(4, "/a/b/f", 7)],
  )
  expect traced(events, "/a/b/f") == "not renamed"
  expect traced([delete(3, "/x"), write(4, "/x/g", 1)], "/x/f") == "not renamed"
}

test "a folder is found by its id for as long as it's in the tree" (seed: u64) {
  var rng = random.new(seed), work = Work.new()
  tree = tree_with_skips(model.random_events(edit rng))

  var held = Set<FolderId>(), waiting: List<FolderId> = [above_root]
  while waiting.pop() is some(parent) {
    held.add(parent)
    entries = tree.entries.all().under(parent).values()
    waiting.extend(entries.filter_map(entry => entry.content.folder_id()))
  }

  for id in 1..=tree.last_id {
    expect (tree.last_move_of(id, edit work) is not none) == held.has(id)
  }
}
