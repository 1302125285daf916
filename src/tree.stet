// The file tree as it now stands. An entry is stored under its folder's id and not its path, so
// moving or deleting a folder takes the same work however much it holds.
part tracing

import time
import server/store
import ./changes { Item }
import ./events { Delete, Event, Move, Outcome, Write }
import ./history { History }
import ./paths { TreePath }
import ./totals { FileSize, Total }
import ./work { Work }

pub type FolderId = Int

// The root is the only entry of this folder.
pub const above_root: FolderId = 0

data Folder { id: FolderId, total: Total = Total {}, moved_at: Moment = Moment.epoch() }
type Content = nothing | file(FileSize) | folder(Folder)

fn Content.total(self) -> Total {
  match self {
    :nothing => Total {}
    :file(size) => Total { bytes: size, files: 1 }
    :folder(folder) => folder.total
  }
}

fn Content.file_size(self) -> FileSize? {
  if self is :file(size) { size } else { none }
}

fn Content.folder_id(self) -> FolderId? {
  if self is :folder(folder) { folder.id } else { none }
}

fn Content.as_item(self, path: TreePath) -> Item {
  Item { path, folder: @folder_id(), bytes: @total().bytes }
}

// A name in a folder. It's kept once its content has gone, so a late event can't bring that back.
data Entry {
  content: Content = :nothing,
  replaced_at: Moment = Moment.epoch(),  // the last event that named this very path
  changed_at: Moment = Moment.epoch(),   // the last event here or anywhere beneath
}

pub type Tree {
  entries: store.Table<(FolderId, Text), Entry, store.OnDisk> = store.Table(),
  last_id: FolderId = above_root,
  pub readonly history: History = History.new(),
}

pub Tree is store.Tables { may edit }

pub fn Tree.new() -> Tree { Tree {} }

// Whether all that has been added to the history since `was` counts on the date of that moment.
pub spec fn Tree.differs_only_on(self, was: Tree, at: Moment) -> Bool {
  @last_id >= was.last_id and @history.differs_only_on(was.history, time.date(at), was.last_id)
}

pub fn Tree.apply(edit self, event: Event) -> Outcome {
  claim if result is not :applied { identical(self, old self) }
  claim @differs_only_on(old self, event.at())
  claim if event is :move(move) and move.to.is_sound() {
    @history.only_moves_since(old @history, move.from, move.to)
  }

  match event {
    :create(write) | :resize(write) => @write(write)
    :delete(delete) => @delete(delete)
    :move(move) => @move(move)
  }
}

fn Tree.write(edit self, write: Write) -> Outcome {
  Write { at, path, size } = write
  trail = @trail(path)
  if trail.is_newer_than(at) { return :stale }

  old_size = trail.end().content.file_size()
  if old_size is none { @make_room(path, trail, at) }
  @put(path, :file(size), at)
  growth = size - (old_size else 0)
  if growth != 0 { @history.record(at, :grew(path, growth)) }
  :applied
}

fn Tree.delete(edit self, delete: Delete) -> Outcome {
  Delete { at, path } = delete
  trail = @trail(path)
  if trail.is_newer_than(at) { return :stale }

  @make_room(path, trail, at)
  @put(path, :nothing, at)  // Even if nothing was there, its creation may still be on the way.
  if trail.end().content.total().files == 0 { @history.record(at, :removed(path)) }
  :applied
}

fn Tree.move(edit self, move: Move) -> Outcome {
  Move { at, from, to } = move
  (source, target) = (@trail(from), @trail(to))
  if source.is_newer_than(at) or target.is_newer_than(at) { return :stale }
  var content = source.end().content
  if content.total().files == 0 { return :missing }
  if edit content is :folder(folder) { folder.moved_at = at }

  @make_room(to, target, at)
  @put(from, :nothing, at)
  @put(to, content, at)
  @history.record(at, :moved(content.as_item(from), to))
  :applied
}

// Deletes what's at the path, or a file that's where one of the folders above it has to be.
fn Tree.make_room(edit self, path: TreePath, trail: Trail, at: Moment) {
  depth = trail.entries.find_where(entry => entry.content is :file(_)) else path.depth()
  content = trail.entries[depth].content
  if content.total().files == 0 { return }

  in_the_way = path.ancestor(depth)
  @put(in_the_way, :nothing, at)
  @history.record(at, :deleted(content.as_item(in_the_way)))
}

// Makes stale any event in this folder from before `at`, since a listing has taken its place.
pub fn Tree.seal(edit self, folder: TreePath, at: Moment) {
  claim @differs_only_on(old self, at)

  trail = @trail(folder)
  if trail.was_replaced_after(at) { return }

  if trail.end().content is :folder(_) {
    @put(folder, trail.end().content, at)
  } else {
    @make_room(folder, trail, at)
    @put(folder, :nothing, at)
  }
}

// Records that the folder had been removed by `at`. Whatever has come to its path since is in
// another.
pub fn Tree.record_removal(edit self, folder: TreePath, at: Moment) {
  claim @differs_only_on(old self, at)

  @history.record(at, :removed(folder))
}

// What's at a path now, and whether an event there would be stale.
pub data Known { file_size: FileSize?, is_folder: Bool, file_count: Int, is_stale: Bool }

pub fn Tree.known(self, path: TreePath, at: Moment) -> Known {
  trail = @trail(path)
  content = trail.end().content
  Known {
    file_size: content.file_size(),
    is_folder: content is :folder(_),
    file_count: content.total().files,
    is_stale: trail.is_newer_than(at),
  }
}

// The file that follows this path in a walk of everything beneath `top`, by the names that folders
// had at `at`. So that one call can't take long, the walk also stops at names that now hold no
// files or have been replaced since, and at folders whose paths are too long to send, which it
// doesn't enter.
pub fn Tree.next_after(self, path: TreePath, top: TreePath, at: Moment) -> TreePath? {
  (names, folders) = (path.names(), @folders_at(path, at))
  var room = path.room()
  for depth in reverse top.depth()..names.size {
    if folders.get(depth) is some(folder) {
      below = @way_down(folder, names.get(depth + 1) else "", room, at)
      if not below.is_empty() {
        return paths.of_names(names[..depth + 1] + below.map(name => name[..]))
      }
    }

    room += names[depth].size + 1
  }

  none
}

// The name of the folder's next entry, then that of the first entry in that, and so on down until
// they take more than `room` bytes.
fn Tree.way_down(self, start: FolderId, after: Str, room: Int, at: Moment) -> List<Text> {
  var names = List<Text>(), id = start, used = 0
  while used <= room {
    skipped = if names.is_empty() { after } else { "" }
    [((_, name), entry)] =
      @entries.all().under(id).after((id, skipped)).limit(1).to_list() else break
    used += name.size + 1
    names.push(name)
    :folder(folder) = entry.content else break
    if folder.total.files == 0 or entry.replaced_at > at { break }
    id = folder.id
  }

  names
}

// The entry for each of a path's names, which is blank if there's none.
data Trail { entries: List<Entry> }

fn Trail.end(self) -> Entry { @entries.last() else panic("every path starts at the root") }

// Whether a later event has touched this path or anything beneath it, or replaced a folder above
// it. If not, an event has the same effect that it would have had if it had come on time.
fn Trail.is_newer_than(self, at: Moment) -> Bool {
  @was_replaced_after(at) or @end().changed_at > at
}

fn Trail.was_replaced_after(self, at: Moment) -> Bool {
  @entries.any(entry => entry.replaced_at > at)
}

fn Tree.trail(self, path: TreePath) -> Trail {
  var entries = List<Entry>(), parent: FolderId? = above_root
  for name in path.names() {
    entry = if parent is some(id) { @entries.get((id, name)) else Entry {} } else { Entry {} }
    parent = entry.content.folder_id()
    entries.push(entry)
  }

  Trail { entries }
}

// Every edit goes through here. It makes the folders above the path, none of which may be a file,
// and keeps their totals right.
fn Tree.put(edit self, path: TreePath, content: Content, at: Moment) {
  claim @differs_only_on(old self, at) and @history.has_same_journal(old @history)

  (names, trail) = (path.names(), @trail(path).entries)
  last = names.size - 1
  change = content.total().minus(trail[last].content.total())

  var parent = above_root
  for depth, entry in trail[..last] {
    invariant @differs_only_on(old self, at) and @history.has_same_journal(old @history)

    var folder = if entry.content is :folder(found) { found } else { @new_folder() }
    folder.total = folder.total.plus(change)
    changed_at = max(entry.changed_at, at)
    @save(parent, names[depth], entry, Entry { ..entry, content: :folder(folder), changed_at })
    @history.add_gain(folder.id, time.date(at), change)
    parent = folder.id
  }

  changed_at = max(trail[last].changed_at, at)
  @save(parent, names[last], trail[last], Entry { content, replaced_at: at, changed_at })
}

fn Tree.save(edit self, parent: FolderId, name: Str, was: Entry, entry: Entry) {
  // A folder that's made on the way to a file is dated from when its name was last freed, so that a
  // late event can still go in it. It's empty until its first file, and so isn't shown.
  if entry.content.folder_id() != was.content.folder_id() {
    @history.link(parent, name, entry.replaced_at, entry.content.folder_id())
  }

  @entries.put((parent, name), entry)
}

fn Tree.new_folder(edit self) -> Folder {
  @last_id += 1
  Folder { id: @last_id }
}

// Whether each folder's total, and its history, have moved by just as much as its entries have.
// `before` is the tree at the start of the same change. This works from the saved rows alone, as a
// check on `put`.
pub fn Tree.adds_up_since(self, before: Tree) -> Bool {
  var gains = Map<FolderId, Total>()
  var old_totals = Map<FolderId, Total>(), new_totals = Map<FolderId, Total>()
  _ = @entries.all_changes(before.entries, ((parent, _), old_entry, new_entry) => {
    old_content = old_entry?.content else :nothing
    new_content = new_entry?.content else :nothing
    edit gain = gains.get_or_insert(parent, Total {})
    gain = gain.plus(new_content.total()).minus(old_content.total())
    if old_content is :folder(folder) { old_totals[folder.id] = folder.total }
    if new_content is :folder(folder) { new_totals[folder.id] = folder.total }
    true
  })

  gains.retain((id, gain) => id != above_root and gain != Total {})
  if gains != @history.gains_since(before.history) { return false }

  // A folder that has been deleted has no new total to check.
  is_noticed = gains.all((id, _) => id > before.last_id or old_totals.has(id))
  is_noticed and new_totals.all((id, total) => {
    total == (old_totals.get(id) else Total {}).plus(gains.get(id) else Total {})
  })
}

// Whether the history has this change's gains on the journal's dates, and leads to the same folders
// as the entries do. A name's links from before it was last replaced have to be left alone.
pub fn Tree.keeps_history_since(self, before: Tree) -> Bool {
  relinks = @history.relinks_since(before.history)
  none_missing = @entries.all_changes(before.entries, (slot, was, entry) => {
    was?.content.folder_id() == entry?.content.folder_id() or relinks.has(slot)
  })

  none_wrong = relinks.all((slot, relink) => {
    entry = @entries.get(slot) else return false
    was = before.entries.get(slot) else Entry {}
    relink.folder == entry.content.folder_id()
      and time.date(was.replaced_at) <= relink.first
      and relink.last <= time.date(entry.replaced_at)
  })

  root = @trail(paths.root).end().content.folder_id()
  none_missing and none_wrong and @history.follows_journal_since(before.history, root)
}
