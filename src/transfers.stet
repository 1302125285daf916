// Adds up a period's crossings by their far folders, and ranks those.
import ./changes { Transfer }
import ./paths { TreePath }

pub type FarFolders { moved: Map<TreePath, i128> = Map() }

pub fn FarFolders.new() -> FarFolders { FarFolders {} }

pub fn FarFolders.add(edit self, crossing: Transfer) {
  @moved.get_or_insert(crossing.path, 0) += crossing.moved
}

// Lists up to `limit` of those that don't come to 0, the largest first.
pub fn FarFolders.largest(self, limit: Size) -> List<Transfer> {
  // There may be millions, so only the best so far are kept.
  var listed = List<Transfer>()
  for path, moved in @moved {
    if moved == 0 { continue }
    at = listed.partition_point(each => outranks(each, path, moved))
    if at < limit { listed.insert(at, Transfer { path, moved }) }
    listed.truncate(limit)
  }

  listed
}

fn outranks(listed: Transfer, path: TreePath, moved: i128) -> Bool {
  if listed.moved.abs() != moved.abs() { return listed.moved.abs() > moved.abs() }
  listed.path.sorts_before(path)
}
