import random
import ./access { any_branch }
import ./events { Event }
import ./model
import ./samples { date, delete, move, noon, path, write }
import ./tree { bytes_written, file_size, may_follow, tree_of }

// Reconciles a listing that was made at noon on that day, one path at a time.
pub fn reconcile(edit tree: Tree, top: Str, files: [(Text, Int)], day: Int = 10) -> Corrections {
  scan = Scan { id: "1", path: path(top), at: noon(day) }
  var scans = Scans {}, progress = Progress {}
  for (file, size) in files { expect scans.add(scan, path(file), size) == :added }
  while progress.pass is not :done { scans.reconcile(scan, edit progress, edit tree, 1) }
  expect scans.files.size() == 0 and scans.gone.size() == 0 and scans.pending_removals.size() == 0
  progress.corrections
}

test "a listing catches each kind of missed event, and only in its own folder" {
  var tree = tree_of(
    ["/a/same", "/a/bigger", "/a/gone", "/a/x/moved", "/b/f"].map(file => write(1, file, 1))
  )
  made =
    reconcile(edit tree, "/a", [("/a/same", 1), ("/a/bigger", 2), ("/a/y/moved", 1), ("/a/new", 1)])
  expect made == Corrections { created: 1, resized: 1, moved: 1, deleted: 1 }
  expect file_size(tree, "/b/f") == 1
}

test "a listing doesn't undo what happened after it began" {
  var tree = tree_of([
    write(1, "/moved/f", 1),
    write(11, "/resized", 2),
    write(11, "/created", 4),
    delete(11, "/deleted"),
    move(11, "/moved", "/here"),
  ])
  made = reconcile(edit tree, "/", [("/resized", 50), ("/deleted", 60), ("/moved/f", 1)])
  expect made == Corrections { stale: 5 }
  expect tree.history.total(any_branch(paths.root), date(11)).bytes == 7
}

test "an event from before a listing can't undo it" {
  var tree = tree_of([write(1, "/a/f", 1)])
  _ = reconcile(edit tree, "/a", [("/a/f", 1)])
  expect tree.apply(each(write(9, "/a/g", 1), delete(9, "/a/f"), move(9, "/a", "/b"))) == :stale
  expect tree.apply(each(write(9, "/c", 1), write(10, "/a/g", 1))) == :applied
}

test "a path can't be listed as both a file and a folder" {
  scan = Scan { id: "1", path: paths.root, at: noon(1) }
  var scans = Scans {}
  for file in ["/a/b", "/a.txt", "/a/b.txt"] { expect scans.add(scan, path(file), 1) == :added }
  expect scans.add(scan, path(each("/a", "/a/b/c")), 1) == :clashes
  expect scans.add(scan, path("/a/b"), 1) == :repeated
}

test "any tree is made to match any listing, and its past is left alone" (seed: u64) {
  var rng = random.new(seed), tree = Tree.new()
  applied = model.feed(model.random_events(edit rng), event => tree.apply(event))
  before = model.files_on(applied, model.last_day)
  top = ["/", "/a", "/a/ab"][rng.below(3)]

  var after = copy before
  for event in model.random_events(edit rng).first_items(rng.below(20)) { after.apply(event) }
  after.sizes.retain((file, _) => model.is_beneath(file, top))
  expect reconcile(edit tree, top, after.sizes.map((file, size) => (file, size))).stale == 0

  for file, size in before.sizes {
    if not model.is_within(file, top) and not model.is_beneath(top, file) {
      after.sizes[file] = size
    }
  }

  for file, size in after.sizes { expect file_size(tree, file) == size }
  for folder in model.all_folders() {
    branch = any_branch(path(folder))
    expect tree.history.total(branch, date(9)).bytes == before.beneath(folder).sum()
    expect tree.history.total(branch, date(10)).bytes == after.beneath(folder).sum()
    expect tree.history.total(branch, date(10)).files == after.beneath(folder).size
  }
}

test "a listing keeps a file at the longest path, and deletes those that a move took beyond it" {
  top = "/" + "x".repeat(4093)
  var tree = tree_of([
    write(1, "/a/f", 1),
    write(1, "/a/gg/1", 2),
    write(1, "/a/gg/2", 2),
    move(2, "/a", top),
  ])
  expect reconcile(edit tree, "/", [("{top}/f", 1)]) == Corrections { deleted: 2 }
  expect tree.history.total(any_branch(paths.root), date(10)).bytes == 1
}

// A path beneath `top`, of up to 4,000 bytes more, in a few long names or many short ones.
fn long_path(edit rng: random.Rng, top: Str) -> Text {
  name = "x".repeat([20, 200, 999, 3999][rng.below(4)])
  top + "/{name}".repeat(1 + rng.below(4000 / (name.size + 1)))
}

// A step that's too large to save would be tried forever, and no other listing would get its turn.
test "however deep moves have buried files, a listing goes in small steps to its end" (seed: u64) {
  var rng = random.new(seed), tree = Tree.new(), scans = Scans {}, progress = Progress {}
  rounds = 1 + rng.below(12)
  var files = model.Files {}
  for round in 0..rounds {
    made = write(1, long_path(edit rng, "/{round}/new") + "/f", 1 + rng.below(2))
    for event in [made, move(1, "/{round}", long_path(edit rng, "/{round + 1}/old"))] {
      files.apply(event)
      _ = tree.apply(event)
    }
  }

  // Something newer is known of one part of it, at times.
  is_spared = rng.below(3) == 0
  if is_spared { _ = tree.apply(move(3, "/{rounds}/old", "/spared")) }
  spared = tree.history.total(any_branch(path("/spared")), date(3)).bytes

  scan = Scan { id: "1", path: paths.root, at: noon(2) }
  _ = scans.add(scan, path(long_path(edit rng, "/listed") + "/f"), 2)
  while not progress.is_done() {
    before = copy tree
    scans.reconcile(scan, edit progress, edit tree, 1)
    expect bytes_written(tree, before) <= 3 * 4096 and may_follow(tree, before)
    expect (progress.last_seen?.prefix.size else 0) <= 3 * 4096
  }

  // The listed file may have been moved out of that part, and then it's left to the next listing.
  is_left = is_spared and files.sizes.any((file, size) => size == 2 and file.size <= 4096)
  expect tree.history.total(any_branch(paths.root), date(3)).bytes
    == spared + if is_left { 0 } else { 2 }
}

// A listing that's being reconciled as events come, and what the model makes of it all.
data Race {
  scan: Scan,
  listed: model.Files,
  judge: model.Judge = model.Judge {},
  // The events that counted, and the listing's corrections.
  applied: List<Event> = [],
}

fn Race.send(edit self, edit tree: Tree, event: Event) {
  outcome = @judge.apply(event)
  expect tree.apply(event) == outcome
  if outcome is :applied { @applied.push(event) }
}

fn Race.known_files(self) -> List<Text> { @judge.files.sizes.keys() + @listed.sizes.keys() }

// A listing may only correct a file in its own folder, of which nothing newer is known, and only to
// what it says.
fn Race.check_corrections(edit self, tree: Tree) {
  (top, at) = (@scan.path.text(), @scan.at)
  if not @judge.touched.has((top, at)) { @judge.touch(top, at) }

  for file in @known_files() {
    size = file_size(tree, file)
    if size == @judge.files.sizes.get(file) { continue }
    expect model.overlap(file, top) and size == @listed.sizes.get(file)

    correction: Event = match size {
      some(listed) => :create(Write { at, path: path(file), size: listed })
      none => :delete(Delete { at, path: path(file) })
    }

    expect @judge.apply(correction) == :applied
    @applied.push(correction)
  }
}

// Whether that file has come or gone, and may be one end of a move whose other end has been
// renamed.
fn Race.may_leave(self, file: Str) -> Bool {
  var earlier = model.Files {}, renamed = List<Text>()
  for event in @applied.sorted_by(event => event.at()) {
    if event.at() < @scan.at { earlier.apply(event) }
    if event.at() > @scan.at and event is :move(_) { renamed.extend(model.paths_of(event)) }
  }

  (size, others) = match (@judge.files.sizes.get(file), @listed.sizes.get(file)) {
    (some(gone), none) => (gone, copy @listed)
    (none, some(new)) => (new, earlier)
    else => return false
  }

  others.sizes.any((other, its_size) => {
    its_size == size
      and path(other).name() == path(file).name()
      and renamed.any(folder => model.is_beneath(other, folder))
  })
}

test "a listing corrects all that it may and no more, whenever older and newer events come" (
  seed: u64,
) {
  var rng = random.new(seed), tree = Tree.new(), scans = Scans {}, progress = Progress {}
  events = model.random_events(edit rng)
  top = ["/", "/a", "/a/ab"][rng.below(3)]
  scan = Scan { id: "1", path: path(top), at: noon(1 + rng.below(model.last_day)) + 1h }

  // The scan saw some changes that no event reported.
  var listed = model.files_on(events.filter(event => event.at() < scan.at), model.last_day)
  for event in model.random_events(edit rng).first_items(rng.below(20)) { listed.apply(event) }
  listed.sizes.retain((file, _) => model.is_beneath(file, top))
  for file, size in listed.sizes { expect scans.add(scan, path(file), size) == :added }

  // It starts at about its own time, with an event after every few paths.
  var race = Race { scan, listed }
  on_time = events.find_where(event => event.at() > scan.at) else events.size
  early = events.first_items(max(on_time + rng.below(12) - 4, 0))
  var waiting = events[early.size..].reversed()
  for event in early { race.send(edit tree, event) }
  at_start = copy tree
  while not progress.is_done() {
    before = copy tree
    scans.reconcile(scan, edit progress, edit tree, 1)
    expect may_follow(tree, before) and may_follow(tree, at_start)
    race.check_corrections(tree)
    if rng.below(3) == 0 and waiting.pop() is some(event) { race.send(edit tree, event) }
  }

  for file in race.known_files() {
    if model.overlap(file, top) and not race.judge.is_stale(file, scan.at) {
      expect file_size(tree, file) == race.listed.sizes.get(file) or race.may_leave(file)
    }
  }

  for place in model.all_folders() {
    expect tree.known(path(place), scan.at - 1ms).is_stale
      == race.judge.is_stale(place, scan.at - 1ms)
  }

  while waiting.pop() is some(event) { race.send(edit tree, event) }
  for day in 0..=model.last_day {
    files = model.files_on(race.applied, day)
    for folder in model.all_folders() {
      total = tree.history.total(any_branch(path(folder)), date(day))
      expect total == files.total(folder)
    }
  }
}
