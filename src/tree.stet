// The file tree as it now stands. An entry is stored under its folder's id and not its path, so
// moving or deleting a folder takes the same work however much it holds.
import time
import server/store
import ./events { Event, Move, Outcome }
import ./history { History }
import ./paths { TreePath }
import ./totals { FileSize, Total }

pub type FolderId = Int

// The root is the only entry of this folder.
pub const above_root: FolderId = 0

data Folder { id: FolderId, total: Total = Total {} }
type Content = nothing | file(FileSize) | folder(Folder)

fn Content.total(self) -> Total {
  match self {
    :nothing => Total {}
    :file(size) => Total { bytes: size, files: 1 }
    :folder(folder) => folder.total
  }
}

// A name in a folder. It's kept once its content has gone, so a late event can't bring that back.
data Entry {
  content: Content = :nothing,
  replaced_at: Moment = Moment.epoch(),  // the last event that named this very path
  changed_at: Moment = Moment.epoch(),   // the last event here or anywhere beneath
}

pub type Tree {
  entries: store.Table<(FolderId, Text), Entry, store.OnDisk> = store.Table(),
  last_id: FolderId = above_root,
  pub readonly history: History = History.new(),
}

pub Tree is store.Tables { may edit }

pub fn Tree.new() -> Tree { Tree {} }

pub fn Tree.apply(edit self, event: Event) -> Outcome {
  match event {
    :create(write) | :resize(write) => @overwrite(write.path, :file(write.size), write.at)
    :delete(delete) => @overwrite(delete.path, :nothing, delete.at)
    :move(move) => @move(move)
  }
}

fn Tree.overwrite(edit self, path: TreePath, content: Content, at: Moment) -> Outcome {
  if @is_stale(path, at) { return :stale }
  @put(path, content, at)
  :applied
}

fn Tree.move(edit self, move: Move) -> Outcome {
  Move { at, from, to } = move
  if @is_stale(from, at) or @is_stale(to, at) { return :stale }
  content = @content_at(from)
  if content.total().files == 0 { return :missing }

  @put(from, :nothing, at)
  @put(to, content, at)
  :applied
}

// Whether a later event has touched this path or anything beneath it, or replaced a folder above
// it. If not, an event has the same effect that it would have had if it had come on time.
fn Tree.is_stale(self, path: TreePath, at: Moment) -> Bool {
  trail = @trail(path)
  trail.any(entry => entry.replaced_at > at) or trail[trail.size - 1].changed_at > at
}

// The entry for each of the path's names, which is blank if there's none.
fn Tree.trail(self, path: TreePath) -> List<Entry> {
  var trail = List<Entry>(), parent: FolderId? = above_root
  for name in path.names() {
    entry = if parent is some(id) { @entries.get((id, name)) else Entry {} } else { Entry {} }
    parent = entry.content.folder_id()
    trail.push(entry)
  }

  trail
}

fn Content.folder_id(self) -> FolderId? {
  if self is :folder(folder) { folder.id } else { none }
}

fn Tree.content_at(self, path: TreePath) -> Content {
  trail = @trail(path)
  trail[trail.size - 1].content
}

// Every edit goes through here. It makes the folders above the path, and keeps their totals right.
fn Tree.put(edit self, path: TreePath, content: Content, at: Moment) {
  (names, trail) = (path.names(), @trail(path))
  last = names.size - 1

  // If there's a file where a folder has to be, its deletion was missed.
  if trail[..last].find_where(entry => entry.content is :file(_)) is some(depth) {
    @put(paths.of_names(names[..depth + 1]), :nothing, at)
    return @put(path, content, at)
  }

  change = content.total().minus(trail[last].content.total())

  var parent = above_root
  for depth, entry in trail[..last] {
    var folder = if entry.content is :folder(found) { found } else { @new_folder() }
    folder.total = folder.total.plus(change)
    changed_at = max(entry.changed_at, at)
    @save(parent, names[depth], entry, Entry { ..entry, content: :folder(folder), changed_at })
    @history.add_gain(folder.id, time.date(at), change)
    parent = folder.id
  }

  changed_at = max(trail[last].changed_at, at)
  @save(parent, names[last], trail[last], Entry { content, replaced_at: at, changed_at })
}

fn Tree.save(edit self, parent: FolderId, name: Str, was: Entry, entry: Entry) {
  // A folder that's made on the way to a file is dated from when its name was last freed, so that a
  // late event can still go in it. It's empty until its first file, and so isn't shown.
  if entry.content.folder_id() != was.content.folder_id() {
    @history.link(parent, name, time.date(entry.replaced_at), entry.content.folder_id())
  }

  @entries.put((parent, name), entry)
}

fn Tree.new_folder(edit self) -> Folder {
  @last_id += 1
  Folder { id: @last_id }
}

// Whether each folder's total has moved by just as much as its entries' have. `before` is the tree
// at the start of the same change. This works from the saved rows alone, as a check on `put`.
pub fn Tree.adds_up_since(self, before: Tree) -> Bool {
  var gains = Map<FolderId, Total>()
  var old_totals = Map<FolderId, Total>(), new_totals = Map<FolderId, Total>()
  _ = @entries.all_changes(before.entries, ((parent, _), old_entry, new_entry) => {
    old_content = old_entry?.content else :nothing
    new_content = new_entry?.content else :nothing
    edit gain = gains.get_or_insert(parent, Total {})
    gain = gain.plus(new_content.total()).minus(old_content.total())
    if old_content is :folder(folder) { old_totals[folder.id] = folder.total }
    if new_content is :folder(folder) { new_totals[folder.id] = folder.total }
    true
  })

  // A folder that has been deleted has no new total to check.
  is_noticed = gains.all((id, gain) => {
    gain == Total {} or id == above_root or id > before.last_id or old_totals.has(id)
  })

  is_noticed and new_totals.all((id, total) => {
    total == (old_totals.get(id) else Total {}).plus(gains.get(id) else Total {})
  })
}
