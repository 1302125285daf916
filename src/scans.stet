// Holds the files of full listings, and what the passes note as they make the tree match them.
part scans/passes, scans/renames, scans/twins

import sha256
import server/store
import ./events { BelowRoot, Delete, Move, Write }
import ./paths { TreePath }
import ./totals { FileSize }
import ./tree { FolderId, Naming, Traced, Tree }
import ./work { Work }

// A listing of everything beneath `path`, which an agent began to make at the time `at`.
pub data Scan { id: Text, path: TreePath, at: Moment }

// A file `is_new` if the tree lacks it, so that it may be one that was moved from elsewhere. If
// the tree has it in a folder that has since been renamed, that's the one that it's `found_in`.
data Listed { size: FileSize, is_new: Bool = false, found_in: FolderId? = none }

// A scan's id and a path's prefix. In that order, everything beneath a path comes right after it.
type FileKey = (Text, Text)

fn Scan.key(self, path: TreePath) -> FileKey { (@id, path.prefix) }

// A scan's id, and a file's name and size. The name is hashed, or a long one wouldn't fit in a key.
type TwinKey = (Text, [u8; 32], Int)

fn twin_key(id: Str, path: TreePath, size: FileSize) -> TwinKey {
  (id, sha256.sha256(path.name()), size)
}

data ListedIndexes { new_files: store.Index<TwinKey>, found: store.Index<(Text, FolderId, Text)> }

ListedIndexes is store.Indexes<FileKey, Listed> {
  fn add_keys(edit self, key: FileKey, file: Listed) {
    if file.is_new { @new_files.add(twin_key(key.0, path_in(key), file.size)) }
    if file.found_in is some(folder) { @found.add((key.0, folder, path_in(key).name())) }
  }
}

// A file of the tree's that the scan lacks, and that has a twin. It goes by its path at the time of
// the scan, and `is_renamed` if a folder above it has been since.
data Gone { size: FileSize, is_renamed: Bool = false }
data GoneIndexes { files: store.Index<TwinKey>, in_place: store.Index<TwinKey> }

GoneIndexes is store.Indexes<FileKey, Gone> {
  fn add_keys(edit self, key: FileKey, file: Gone) {
    twins = twin_key(key.0, path_in(key), file.size)
    @files.add(twins)
    if not file.is_renamed { @in_place.add(twins) }
  }
}

// A folder in which the scan has no files, though the tree had some. Its removal is recorded once
// those have been moved or deleted.
data PendingRemoval {}

fn path_in(key: FileKey) -> BelowRoot {
  TreePath.read(key.1.trim_suffix("/")) else panic("a listed file has a valid path")
}

fn first_path<V: store.DiskRow + Copy + Owned, O: store.Order<FileKey, V, store.OnDisk>>(
  take rows: store.Iter<FileKey, V, store.OnDisk, O>,
) -> TreePath? {
  rows.limit(1).keys().first().map(path_in)
}

pub type Scans {
  files: store.Table<FileKey, Listed, store.OnDisk, ListedIndexes> = store.Table(),
  gone: store.Table<FileKey, Gone, store.OnDisk, GoneIndexes> = store.Table(),
  pending_removals: store.Table<FileKey, PendingRemoval, store.OnDisk> = store.Table(),
}

pub Scans is store.Tables {
  may edit
  pending_removals as "vanished"
}

pub fn Scans.new() -> Scans { Scans {} }

// A file `clashes` if one that's already listed is above it or beneath it.
pub type Added = added | repeated | clashes

pub fn Scans.add(edit self, scan: Scan, path: TreePath, size: FileSize) -> Added {
  require scan.path.is_above(path)

  key = scan.key(path)
  is_repeat = @files.has(key)
  if not is_repeat and @neighbors(scan, path).any(file => file.overlaps(path)) { return :clashes }

  @files.put(key, Listed { size })
  if is_repeat { :repeated } else { :added }
}

// The listed files on either side of the path. No other shares more of its names.
fn Scans.neighbors(self, scan: Scan, path: TreePath) -> List<TreePath> {
  key = scan.key(path)
  keys = @files.all().under(scan.id).before(key).reversed().limit(1).keys()
    + @files.all().under(scan.id).from(key).limit(1).keys()
  keys.map(neighbor => path_in(neighbor))
}

// Returns false once there's nothing left of that scan.
pub fn Scans.forget_some(edit self, id: Str) -> Bool {
  not @files.remove_range(:under(id), 2000).is_empty()
}

fn Scans.listed(self, scan: Scan, path: TreePath) -> Listed {
  @files.get(scan.key(path)) else panic("the path came from this scan")
}

fn Scans.gone_file(self, scan: Scan, path: TreePath) -> Gone {
  @gone.get(scan.key(path)) else panic("the path came from this scan")
}
