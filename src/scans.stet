// Holds the files of full listings, and makes the tree match them. Each difference becomes an
// ordinary event at the time of the scan, so it can't undo anything newer.
import sha256
import server/store
import ./events { BelowRoot, Delete, Move, Write }
import ./paths { TreePath }
import ./totals { FileSize }
import ./tree { Tree }

// A listing of everything beneath `path`, which an agent began to make at the time `at`.
pub data Scan { id: Text, path: TreePath, at: Moment }

// A file `is_new` if the tree lacks it, so that it may be one that was moved from elsewhere.
data Listed { size: FileSize, is_new: Bool = false }

// A scan's id and a path's prefix. In that order, everything beneath a path comes right after it.
type FileKey = (Text, Text)

// A scan's id, and a file's name and size. The name is hashed, or a long one wouldn't fit in a key.
type TwinKey = (Text, [u8; 32], Int)

fn twin_key(id: Str, path: TreePath, size: FileSize) -> TwinKey {
  (id, sha256.sha256(path.name()), size)
}

data ListedIndexes { new_files: store.Index<TwinKey> }

ListedIndexes is store.Indexes<FileKey, Listed> {
  fn add_keys(edit self, key: FileKey, file: Listed) {
    if file.is_new { @new_files.add(twin_key(key.0, path_in(key), file.size)) }
  }
}

// A file of the tree's that the scan lacks. It has a *twin*, a new file with its name and size.
data Gone { size: FileSize }
data GoneIndexes { files: store.Index<TwinKey> }

GoneIndexes is store.Indexes<FileKey, Gone> {
  fn add_keys(edit self, key: FileKey, file: Gone) {
    @files.add(twin_key(key.0, path_in(key), file.size))
  }
}

// A folder in which the scan has no files, though the tree had some.
data Vanished {}

fn path_in(key: FileKey) -> BelowRoot {
  TreePath.read(key.1.trim_suffix("/")) else panic("a listed file has a valid path")
}

pub type Scans {
  files: store.Table<FileKey, Listed, store.OnDisk, ListedIndexes> = store.Table(),
  gone: store.Table<FileKey, Gone, store.OnDisk, GoneIndexes> = store.Table(),
  vanished: store.Table<FileKey, Vanished, store.OnDisk> = store.Table(),
}

pub Scans is store.Tables { may edit }

pub fn Scans.new() -> Scans { Scans {} }

// A file `clashes` if one that's already listed is above it or beneath it.
pub type Added = added | repeated | clashes

pub fn Scans.add(edit self, scan: Scan, path: TreePath, size: FileSize) -> Added {
  require scan.path.is_above(path)

  key: FileKey = (scan.id, path.prefix)
  is_repeat = @files.has(key)
  if not is_repeat and @neighbors(scan, path).any(file => file.overlaps(path)) { return :clashes }

  @files.put(key, Listed { size })
  if is_repeat { :repeated } else { :added }
}

// The listed files on either side of the path. No other shares more of its names.
fn Scans.neighbors(self, scan: Scan, path: TreePath) -> List<TreePath> {
  key: FileKey = (scan.id, path.prefix)
  keys = @files.all().under(scan.id).before(key).reversed().limit(1).keys()
    + @files.all().under(scan.id).from(key).limit(1).keys()
  keys.map(neighbor => path_in(neighbor))
}

// Returns false once there's nothing left of that scan.
pub fn Scans.forget_some(edit self, id: Str) -> Bool {
  not @files.remove_range(:under(id), 2000).is_empty()
}

// Making the tree match takes five passes.
// - `resizing` goes through the listed files, corrects their sizes, and marks those that are new.
// - `removing` goes through the tree's files, and deletes those that aren't listed, unless they
//   have a twin. It notes the folders that have vanished, and deletes those that were empty.
// - `moving` moves those to their twins, and deletes any that are left over.
// - `closing` records that the vanished folders were deleted, now that their files have gone.
// - `creating` adds the new files that weren't moved there, and forgets the listed ones.
pub type Pass = resizing | removing | moving | closing | creating | done

// `stale` counts the differences that were left alone, because something newer is known.
pub data Corrections {
  created: Int = 0,
  resized: Int = 0,
  moved: Int = 0,
  deleted: Int = 0,
  stale: Int = 0,
}

pub data Progress {
  pass: Pass = :resizing,
  last_seen: TreePath? = none,
  corrections: Corrections = Corrections {},
}

pub fn Progress.is_done(self) -> Bool { @pass is :done }

// Goes on from `progress`, and stops once it has done about `budget` of work.
pub fn Scans.reconcile(
  edit self,
  scan: Scan,
  edit progress: Progress,
  edit tree: Tree,
  budget: Int,
) {
  claim tree.differs_only_on(old tree, scan.at)

  if progress == Progress {} {
    tree.seal(scan.path, scan.at)
    @remove_if_empty(scan, scan.path, edit tree)
  }

  var spent = 0
  while spent < budget and not progress.is_done() {
    after = progress.last_seen else scan.path
    next = match progress.pass {
      :removing => tree.next_after(after, scan.path)
      :moving => @first_gone(scan, after)
      :closing => @next_vanished(scan, after)
      else => @next_after(scan, after)
    }

    progress.last_seen = next
    path = next else {
      progress.pass = Pass.all[Int(progress.pass) + 1]
      continue
    }

    spent += work_for(path)
    match progress.pass {
      :resizing => @resize(scan, path, edit tree, edit progress.corrections)
      :removing => @remove(scan, path, edit tree, edit progress.corrections)
      :moving => spent += @move(scan, path, edit tree, edit progress.corrections)
      :closing => @close(scan, path, edit tree)
      :creating => @create(scan, path, edit tree, edit progress.corrections)
      :done => {}
    }
  }
}

// This bounds both the number of rows that a change writes and their size.
fn work_for(path: TreePath) -> Int { 4 + path.depth() + path.prefix.size / 32 }

fn Scans.next_after(self, scan: Scan, after: TreePath) -> TreePath? {
  [key] =
    @files.all().under(scan.id).after((scan.id, after.prefix)).limit(1).keys() else return none
  path_in(key)
}

// This is `start` again until that has been dealt with.
fn Scans.first_gone(self, scan: Scan, start: TreePath) -> TreePath? {
  [key] = @gone.all().under(scan.id).from((scan.id, start.prefix)).limit(1).keys() else return none
  path_in(key)
}

fn Scans.next_vanished(self, scan: Scan, start: TreePath) -> TreePath? {
  rest = @vanished.all().under(scan.id).from((scan.id, start.prefix))
  rest.limit(1).keys().first().map(path_in)
}

fn Scans.listed(self, scan: Scan, path: TreePath) -> Listed {
  @files.get((scan.id, path.prefix)) else panic("the path came from this scan")
}

fn Scans.resize(edit self, scan: Scan, path: TreePath, edit tree: Tree, edit made: Corrections) {
  claim tree.differs_only_on(old tree, scan.at)

  size = @listed(scan, path).size
  known_size = tree.file_size(path)
    else return @files.put((scan.id, path.prefix), Listed { size, is_new: true })

  if known_size == size { return }
  outcome = tree.apply(:resize(Write { at: scan.at, path, size }))
  if outcome is :applied { made.resized += 1 } else { made.stale += 1 }
}

fn Scans.remove(edit self, scan: Scan, path: TreePath, edit tree: Tree, edit made: Corrections) {
  claim tree.differs_only_on(old tree, scan.at)

  if path.room() >= 0 and @files.has((scan.id, path.prefix)) { return }
  if tree.file_count(path) == 0 { return @remove_if_empty(scan, path, edit tree) }

  // The folder itself may be stale, if there's a new one at its path.
  if not tree.is_stale(path, scan.at) and @outermost_lacked(scan, path.parent()) is some(folder) {
    if not @vanished.has((scan.id, folder.prefix)) {
      @vanished.put((scan.id, folder.prefix), Vanished {})
    }
  }

  // Nothing at or beneath such a path can be listed, so it goes whole.
  if path.room() < 0 { return delete_files(scan, path, edit tree, edit made) }

  size = tree.file_size(path) else return
  if @new_twin(twin_key(scan.id, path, size), scan.path) is not none {
    @gone.put((scan.id, path.prefix), Gone { size })
  } else {
    delete_files(scan, path, edit tree, edit made)
  }
}

// A listing can't tell an empty folder from one that has gone.
fn Scans.remove_if_empty(self, scan: Scan, path: TreePath, edit tree: Tree) {
  claim tree.differs_only_on(old tree, scan.at)

  if path.room() < 0 or not tree.is_empty_folder(path) { return }
  if @outermost_lacked(scan, path) is not none {
    _ = tree.apply(:delete(Delete { at: scan.at, path }))
  }
}

// The highest folder at or above that one in which the scan looked, and found no files. It's never
// the root.
fn Scans.outermost_lacked(self, scan: Scan, folder: TreePath) -> TreePath? {
  var depth = max(scan.path.depth(), 1)
  for file in @neighbors(scan, folder) {
    depth = max(depth, folder.shared_depth(file.parent()) + 1)
  }

  if depth <= folder.depth() { folder.ancestor(depth) } else { none }
}

fn Scans.close(edit self, scan: Scan, folder: TreePath, edit tree: Tree) {
  @vanished.remove((scan.id, folder.prefix))
  tree.close(folder, scan.at)
}

fn delete_files(scan: Scan, path: TreePath, edit tree: Tree, edit made: Corrections) {
  file_count = tree.file_count(path)
  if file_count == 0 { return }
  outcome = tree.apply(:delete(Delete { at: scan.at, path }))
  if outcome is :applied { made.deleted += file_count } else { made.stale += file_count }
}

// Deals with that gone file, or with a pair of twins that has to go first. Returns the work that
// was done at other paths.
fn Scans.move(
  edit self,
  scan: Scan,
  path: TreePath,
  edit tree: Tree,
  edit made: Corrections,
) -> Int {
  claim tree.differs_only_on(old tree, scan.at)

  Gone { size } = @gone.get((scan.id, path.prefix)) else panic("the path came from this scan")
  Pair { from, to, work } = @closest_pair(scan, path, size) else {
    @delete_gone(scan, path, edit tree, edit made)
    return 0
  }

  // A file that's stale is left alone, and the other one may still have a twin.
  if tree.is_stale(from, scan.at) {
    @gone.remove((scan.id, from.prefix))
    made.stale += 1
  } else if tree.is_stale(to, scan.at) {
    @create(scan, to, edit tree, edit made)
  } else if tree.file_size(from) == size and not from.overlaps(to) {
    _ = tree.apply(:move(Move { at: scan.at, from, to }))
    @gone.remove((scan.id, from.prefix))
    @files.remove((scan.id, to.prefix))
    made.moved += 1
  } else {
    // It was in the way of this move or an earlier one. These two still come to no growth.
    @delete_gone(scan, from, edit tree, edit made)
    @create(scan, to, edit tree, edit made)
  }

  work
}

fn Scans.delete_gone(
  edit self,
  scan: Scan,
  path: TreePath,
  edit tree: Tree,
  edit made: Corrections,
) {
  @gone.remove((scan.id, path.prefix))
  if tree.file_size(path) is not none { delete_files(scan, path, edit tree, edit made) }
}

data Pair { from: TreePath, to: TreePath, work: Int = 0 }

// Starting from a gone file, finds one and a new twin such that neither has a nearer twin. So a
// file is only taken to have crossed a folder's edge if there's nothing to pair it with inside. Of
// twins that are as near, it takes the first, which pairs a renamed folder's files in order.
fn Scans.closest_pair(self, scan: Scan, gone: TreePath, size: FileSize) -> Pair? {
  twins = twin_key(scan.id, gone, size)
  var pair = Pair { from: gone, to: try @new_twin(twins, scan.path) }
  loop {
    pair.work += work_for(pair.to)
    if pair.from.overlaps(pair.to) { return pair }

    fork = pair.from.shared_depth(pair.to) + 1
    if @new_twin(twins, pair.from.ancestor(fork)) is some(nearer) {
      pair.to = nearer
    } else {
      pair.from = @gone_twin(twins, pair.to.ancestor(fork)) else return pair
    }
  }
}

// These two find the first such file that's at or beneath `top`.
fn Scans.new_twin(self, twins: TwinKey, top: TreePath) -> TreePath? {
  within = @files.all_with_key(it => it.new_files, twins).with_prefix((twins.0, top.prefix))
  within.limit(1).keys().first().map(path_in)
}

fn Scans.gone_twin(self, twins: TwinKey, top: TreePath) -> TreePath? {
  within = @gone.all_with_key(it => it.files, twins).with_prefix((twins.0, top.prefix))
  within.limit(1).keys().first().map(path_in)
}

fn Scans.create(edit self, scan: Scan, path: TreePath, edit tree: Tree, edit made: Corrections) {
  claim tree.differs_only_on(old tree, scan.at)

  Listed { size, is_new } = @listed(scan, path)
  @files.remove((scan.id, path.prefix))
  if not is_new { return }

  outcome = tree.apply(:create(Write { at: scan.at, path, size }))
  if outcome is :applied { made.created += 1 } else { made.stale += 1 }
}
