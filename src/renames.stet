// The tree as a scan saw it. Scans take hours, so their paths may go through folders that have
// since been renamed.
part of tree

// What's known of a path in a folder that has been renamed: the file that's there, if any, and the
// id of the folder directly above that.
pub data Traced { file: (FolderId, FileSize)? = none }

// Follows the path by the names that folders had at `named_at`. Returns none unless it leads into a
// folder that has been renamed since `at`, and nothing else has happened to it.
pub fn Tree.trace(self, path: TreePath, at: Moment, named_at: Moment, edit work: Work) -> Traced? {
  names = path.names()
  var folder = above_root, is_renamed = false, traced = Traced {}
  for depth, name in names {
    work.count_step_down()
    entry = @entries.get((folder, name)) else break
    if depth == names.size - 1 {
      if entry.changed_at > at { return none }
      traced.file = entry.content.file_size().map(size => (folder, size))
    } else if entry.replaced_at > named_at {
      // A name that stood for nothing then may have been seen while it stood for a folder.
      folder = try (@history.child_at(folder, name, named_at)
        else @history.next_child(folder, name, named_at))
      if entry.content.folder_id() != folder { is_renamed = true }
    } else if entry.content is :folder(found) {
      folder = found.id
    } else {
      if entry.replaced_at > at { return none }
      break
    }
  }

  moved_at = try @last_move_of(folder, edit work)
  if is_renamed or moved_at > at { traced } else { none }
}

// When the folder, or one above it, was last moved. Returns none if it has been deleted. It looks
// no further up than a path can be long.
fn Tree.last_move_of(self, folder: FolderId, edit work: Work) -> Moment? {
  var id = folder, moved_at = Moment.epoch(), room = paths.root.room()
  while id != above_root and room >= 0 {
    (parent, name) = try @history.last_home(id)
    :folder(found) = @entries.get((parent, name))?.content else return none
    if found.id != id { return none }

    moved_at = max(moved_at, found.moved_at)
    id = parent
    room -= name.size + 1
    work.count_step_up(name)
  }

  moved_at
}

// The folder that each of the path's names stood for at that time, as far as they did.
fn Tree.folders_at(self, path: TreePath, at: Moment) -> List<FolderId> {
  var folders = List<FolderId>(), parent = above_root
  for name in path.names() {
    entry = @entries.get((parent, name)) else break
    if entry.replaced_at <= at {
      parent = entry.content.folder_id() else break
    } else {
      // A name that an earlier release linked is only known by date, which may lead in a circle.
      parent = @history.child_at(parent, name, at) else break
      if folders.has(parent) { break }
    }

    folders.push(parent)
  }

  folders
}
