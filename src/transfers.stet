// Adds up a period's crossings by their far folders, and ranks those.
import ./changes { Transfer }
import ./paths { TreePath }

pub type FarFolders { pub readonly moved: Map<TreePath, i128> = Map() }

pub fn FarFolders.new() -> FarFolders { FarFolders {} }

pub fn FarFolders.add(edit self, crossing: Transfer) {
  @moved.get_or_insert(crossing.path, 0) += crossing.moved
}

// Lists up to `limit` of those that don't come to 0, the largest first.
pub fn FarFolders.largest(self, limit: Size) -> List<Transfer> {
  claim result.size <= limit and is_ranked(result)
  claim every each in result { each.moved != 0 and @moved.get(each.path) == each.moved }
  claim every each in result { result.count(other => other.path == each.path) == 1 }

  // One that doesn't come to 0 is only left out if the list is full, and has none that's smaller.
  claim every path, moved in @moved {
    moved == 0 or result.any(each => each.path == path) or is_full_of_larger(result, limit, moved)
  }

  // There may be millions, so only the best so far are kept.
  var listed = List<Transfer>()
  for path, moved in @moved {
    invariant every each in listed {
      not _rest.has(each.path) and listed.count(other => other.path == each.path) == 1
    }

    if moved == 0 { continue }
    at = rank_among(listed, path, moved)
    if at == limit { continue }
    if listed.size == limit {
      // The last gives way to one that's no smaller.
      prove size_of(listed[limit - 1].moved) <= size_of(moved)
      _ = listed.pop()
    }

    listed.insert(at, Transfer { path, moved })
  }

  listed
}

// How many of those come before this far folder.
fn rank_among(listed: [Transfer], path: TreePath, moved: i128) -> Size {
  proved require is_ranked(listed)
  claim result <= listed.size
  claim every at in 0..result { size_of(listed[at].moved) >= size_of(moved) }
  claim every at in result..listed.size { size_of(listed[at].moved) <= size_of(moved) }

  listed.partition_point(each => {
    if each.moved.abs() != moved.abs() { return each.moved.abs() > moved.abs() }
    each.path.sorts_before(path)
  })
}

spec fn size_of(moved: Int) -> Int { max(moved, -moved) }

spec fn is_full_of_larger(listed: [Transfer], limit: Int, moved: Int) -> Bool {
  listed.size == limit and every each in listed { size_of(each.moved) >= size_of(moved) }
}

spec fn is_ranked(listed: [Transfer]) -> Bool {
  every first in 0..listed.size {
    every later in first..listed.size {
      size_of(listed[first].moved) >= size_of(listed[later].moved)
    }
  }
}
