// Holds the files of full listings, and makes the tree match them. Each difference becomes an
// ordinary event at the time of the scan, so it can't undo anything newer.
import sha256
import server/store
import ./events { BelowRoot, Delete, Move, Write }
import ./paths { TreePath }
import ./totals { FileSize }
import ./tree { Tree }

// A listing of everything beneath `path`, which an agent began to make at the time `at`.
pub data Scan { id: Text, path: TreePath, at: Moment }

// A file `is_new` if the tree lacks it, so that it may be one that was moved from elsewhere.
data Listed { size: FileSize, is_new: Bool = false }

// A scan's id and a path's prefix. In that order, everything beneath a path comes right after it.
type FileKey = (Text, Text)

// A scan's id, and a file's name and size. The name is hashed, or a long one wouldn't fit in a key.
type TwinKey = (Text, [u8; 32], Int)

fn twin_key(id: Str, path: TreePath, size: FileSize) -> TwinKey {
  (id, sha256.sha256(path.name()), size)
}

data ListedIndexes { new_files: store.Index<TwinKey> }

ListedIndexes is store.Indexes<FileKey, Listed> {
  fn add_keys(edit self, key: FileKey, file: Listed) {
    if file.is_new { @new_files.add(twin_key(key.0, path_in(key), file.size)) }
  }
}

fn path_in(key: FileKey) -> BelowRoot {
  TreePath.read(key.1.trim_suffix("/")) else panic("a listed file has a valid path")
}

pub type Scans { files: store.Table<FileKey, Listed, store.OnDisk, ListedIndexes> = store.Table() }
pub Scans is store.Tables { may edit }

pub fn Scans.new() -> Scans { Scans {} }

// A file `clashes` if one that's already listed is above it or beneath it.
pub type Added = added | repeated | clashes

pub fn Scans.add(edit self, scan: Scan, path: TreePath, size: FileSize) -> Added {
  require scan.path.is_above(path)

  key: FileKey = (scan.id, path.prefix)
  neighbors = @files.all().under(scan.id).before(key).reversed().limit(1).keys()
    + @files.all().under(scan.id).after(key).limit(1).keys()
  if neighbors.any(neighbor => path_in(neighbor).overlaps(path)) { return :clashes }

  is_repeat = @files.has(key)
  @files.put(key, Listed { size })
  if is_repeat { :repeated } else { :added }
}

// Returns false once there's nothing left of that scan.
pub fn Scans.forget_some(edit self, id: Str) -> Bool {
  not @files.remove_range(:under(id), 2000).is_empty()
}

// Making the tree match takes three passes.
// - `resizing` goes through the listed files, corrects their sizes, and marks those that are new.
// - `removing` goes through the tree's files, and moves or deletes those that aren't listed.
// - `creating` adds the new files that weren't moved there, and forgets the listed ones.
pub type Pass = resizing | removing | creating | done

// `stale` counts the differences that were left alone, because something newer is known.
pub data Corrections {
  created: Int = 0,
  resized: Int = 0,
  moved: Int = 0,
  deleted: Int = 0,
  stale: Int = 0,
}

pub data Progress {
  pass: Pass = :resizing,
  last_seen: TreePath? = none,
  corrections: Corrections = Corrections {},
}

pub fn Progress.is_done(self) -> Bool { @pass is :done }

// Goes on from `progress`, and stops once it has done about `budget` of work.
pub fn Scans.reconcile(
  edit self,
  scan: Scan,
  edit progress: Progress,
  edit tree: Tree,
  budget: Int,
) {
  claim tree.differs_only_on(old tree, scan.at)

  if progress == Progress {} { tree.seal(scan.path, scan.at) }

  var spent = 0
  while spent < budget and not progress.is_done() {
    invariant tree.differs_only_on(old tree, scan.at)

    after = progress.last_seen else scan.path
    next = if progress.pass is :removing {
      tree.next_after(after, scan.path)
    } else {
      @next_after(scan, after)
    }

    progress.last_seen = next
    path = next else {
      progress.pass = Pass.all[Int(progress.pass) + 1]
      continue
    }

    spent += work_for(path)
    match progress.pass {
      :resizing => @resize(scan, path, edit tree, edit progress.corrections)
      :removing => spent += @remove(scan, path, edit tree, edit progress.corrections)
      :creating => @create(scan, path, edit tree, edit progress.corrections)
      :done => {}
    }
  }
}

// This bounds both the number of rows that a change writes and their size.
fn work_for(path: TreePath) -> Int { 4 + path.depth() + path.prefix.size / 32 }

fn Scans.next_after(self, scan: Scan, after: TreePath) -> TreePath? {
  [key] =
    @files.all().under(scan.id).after((scan.id, after.prefix)).limit(1).keys() else return none
  path_in(key)
}

fn Scans.listed(self, scan: Scan, path: TreePath) -> Listed {
  @files.get((scan.id, path.prefix)) else panic("the path came from this scan")
}

fn Scans.resize(edit self, scan: Scan, path: TreePath, edit tree: Tree, edit made: Corrections) {
  size = @listed(scan, path).size
  known_size = tree.file_size(path)
    else return @files.put((scan.id, path.prefix), Listed { size, is_new: true })

  if known_size == size { return }
  outcome = tree.apply(:resize(Write { at: scan.at, path, size }))
  if outcome is :applied { made.resized += 1 } else { made.stale += 1 }
}

// A file that has gone is taken to have moved if a new one has its name and size. Returns the work
// that was done at that other path.
fn Scans.remove(
  edit self,
  scan: Scan,
  path: TreePath,
  edit tree: Tree,
  edit made: Corrections,
) -> Int {
  // Nothing at or beneath such a path can be listed, so it goes whole.
  if path.room() < 0 {
    delete_files(scan, path, edit tree, edit made)
    return 0
  }

  if @files.has((scan.id, path.prefix)) { return 0 }
  size = tree.file_size(path) else return 0
  if tree.is_stale(path, scan.at) {
    made.stale += 1
    return 0
  }

  twin = @take_twin(scan, path, size)
  if twin is some(to) and tree.apply(:move(Move { at: scan.at, from: path, to })) is :applied {
    made.moved += 1
  } else {
    delete_files(scan, path, edit tree, edit made)
  }

  twin.map(work_for) else 0
}

fn delete_files(scan: Scan, path: TreePath, edit tree: Tree, edit made: Corrections) {
  file_count = tree.file_count(path)
  if file_count == 0 { return }
  outcome = tree.apply(:delete(Delete { at: scan.at, path }))
  if outcome is :applied { made.deleted += file_count } else { made.stale += file_count }
}

// Finds a new file with that name and size. Each is only found once, and isn't created afterward.
fn Scans.take_twin(edit self, scan: Scan, gone: TreePath, size: FileSize) -> TreePath? {
  twins = @files.all_with_key(it => it.new_files, twin_key(scan.id, gone, size))
  [key] = twins.limit(1).keys() else return none
  if path_in(key).overlaps(gone) { return none }

  @files.put(key, Listed { size })
  path_in(key)
}

fn Scans.create(edit self, scan: Scan, path: TreePath, edit tree: Tree, edit made: Corrections) {
  Listed { size, is_new } = @listed(scan, path)
  @files.remove((scan.id, path.prefix))
  if not is_new { return }

  outcome = tree.apply(:create(Write { at: scan.at, path, size }))
  if outcome is :applied { made.created += 1 } else { made.stale += 1 }
}
