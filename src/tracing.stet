// The tree as a scan saw it. Scans take hours, so their paths may go through folders that have
// since been renamed.
part of tree

// A path may go by the names that folders had when a scan began, or by those that they have today.
pub type Naming = at_scan | today

// A path is `renamed` if it leads into a folder that has been renamed since the scan began, and
// nothing else has happened to it. `folder` is the one that's directly above the file.
pub type Traced = not_renamed | renamed_no_file | renamed_file(folder: FolderId, size: FileSize)

// Follows the path, for a scan that began at `at`.
pub fn Tree.trace(self, path: TreePath, at: Moment, naming: Naming, edit work: Work) -> Traced {
  names = path.names()
  var folder = above_root, is_renamed = false, traced: Traced = :renamed_no_file
  for depth, name in names {
    work.count_step_down()
    entry = @entries.get((folder, name)) else break
    if depth == names.size - 1 {
      if entry.changed_at > at { return :not_renamed }
      if entry.content is :file(size) { traced = :renamed_file(folder, size) }
    } else if naming is :at_scan and entry.replaced_at > at {
      // A name that stood for nothing then may have been seen while it stood for a folder.
      folder = @history.child_at(folder, name, at)
        else @history.next_child(folder, name, at)
        else return :not_renamed
      if entry.content.folder_id() != folder { is_renamed = true }
    } else if entry.content is :folder(found) {
      folder = found.id
    } else {
      if entry.replaced_at > at { return :not_renamed }
      break
    }
  }

  moved_at = @last_move_of(folder, edit work) else return :not_renamed
  if is_renamed or moved_at > at { traced } else { :not_renamed }
}

// When the folder, or one above it, was last moved. Returns none if it has been deleted. It looks
// no further up than a path can be long.
fn Tree.last_move_of(self, folder: FolderId, edit work: Work) -> Moment? {
  var id = folder, moved_at = Moment.epoch(), room = paths.root.room()
  while id != above_root and room >= 0 {
    (parent, name) = try @history.last_home(id)
    :folder(found) = @entries.get((parent, name))?.content else return none
    if found.id != id { return none }

    moved_at = max(moved_at, found.moved_at)
    id = parent
    room -= name.size + 1
    work.count_step_up(name)
  }

  moved_at
}

// The folder that each of the path's names stood for at that time, as far as they did.
fn Tree.folders_at(self, path: TreePath, at: Moment) -> List<FolderId> {
  var folders = List<FolderId>(), parent = above_root
  for name in path.names() {
    entry = @entries.get((parent, name)) else break
    if entry.replaced_at <= at {
      parent = entry.content.folder_id() else break
    } else {
      // A name that an earlier release linked is only known by date, which may lead in a circle.
      parent = @history.child_at(parent, name, at) else break
      if folders.has(parent) { break }
    }

    folders.push(parent)
  }

  folders
}
