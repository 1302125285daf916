// What the tree was like on each date. tree.stet writes this, and reading it takes a `Branch`,
// which shows that the caller may look there.
import time { Date }
import server/store
import ./access { Branch }
import ./paths { TreePath }
import ./totals { Total }
import ./tree { FolderId, above_root }

// The folder that a name stands for, from the end of some date until the name's next link.
data Link { folder: FolderId? }

pub type History {
  // By parent, name and date.
  links: store.Table<(FolderId, Text, Date), Link, store.OnDisk> = store.Table(),
  // What each folder gained on each date. A running total would make a late event rewrite every
  // date after its own.
  gains: store.Table<(FolderId, Date), Total, store.OnDisk> = store.Table(),
}

pub History is store.Tables { may edit }

pub fn History.new() -> History { History {} }

pub fn History.link(edit self, parent: FolderId, name: Str, date: Date, folder: FolderId?) {
  @links.put((parent, name, date), Link { folder })
}

pub fn History.add_gain(edit self, folder: FolderId, date: Date, gain: Total) {
  if gain == Total {} { return }
  @gains.put((folder, date), gain.plus(@gains.get((folder, date)) else Total {}))
}

// What was beneath the branch at the end of that date.
pub fn History.total(self, branch: Branch, date: Date) -> Total {
  folder = @find(branch.path, date) else return Total {}
  @total_of(folder, date)
}

pub data Subfolder { name: Text, total: Total }

// Returns, in order of name, up to `limit` of the subfolders that held any files. Their names come
// after `after`.
pub fn History.subfolders(
  self,
  branch: Branch,
  date: Date,
  after: Str,
  limit: Int,
) -> List<Subfolder> {
  parent = @find(branch.path, date) else return []
  var found = List<Subfolder>(), name: Text = after
  while found.size < limit {
    [(_, next, _)] = @links.all().under(parent).after((parent, name)).limit(1).keys() else break
    name = next
    folder = @child(parent, name, date) else continue
    total = @total_of(folder, date)
    if total.files > 0 { found.push(Subfolder { name, total }) }
  }

  found
}

fn History.total_of(self, folder: FolderId, date: Date) -> Total {
  var total = Total {}
  for row in @gains.all().under(folder).through((folder, date)) { total = total.plus(row.value()) }
  total
}

fn History.find(self, path: TreePath, date: Date) -> FolderId? {
  var folder = above_root
  for name in path.names() { folder = try @child(folder, name, date) }
  folder
}

fn History.child(self, parent: FolderId, name: Str, date: Date) -> FolderId? {
  so_far = @links.all().under((parent, name)).through((parent, name, date))
  [latest] = so_far.reversed().limit(1).values() else return none
  latest.folder
}
