// What a folder and its subfolders held on a date. What's public here takes a `Branch`, which shows
// that the caller may look there.
part of history

// What was beneath the branch at the end of that date.
pub fn History.total(self, branch: Branch, date: Date) -> Total { @total_at(branch.path, date) }

fn History.total_at(self, path: TreePath, date: Date) -> Total {
  folder = @find(path, date) else return Total {}
  @total_of(folder, date)
}

pub data Subfolder { name: Text, total: Total }

// Returns, in order of name, up to `limit` of the subfolders that held any files. Their names come
// after `after`.
pub fn History.subfolders(
  self,
  branch: Branch,
  date: Date,
  after: Str,
  limit: Int,
) -> List<Subfolder> {
  parent = @find(branch.path, date) else return []

  // Unlike a name, `after` may have a slash. The character that comes next is 0.
  (start, rest) = after.cut('/')
  links = @links.all().under(parent)
  later = if rest is none {
    links.after((parent, to_key(start)))
  } else {
    links.from((parent, to_key("{start}0")))
  }

  // Most names may be long gone, and reading on through their links is far faster than a search for
  // each. A name's last link up to the date is the one that counts.
  var found = List<Subfolder>(), key = "", folder: FolderId? = none
  for row in later {
    (_, next, linked_on) = row.key()
    if next != key {
      if @subfolder(key, folder.take(), date) is some(subfolder) { found.push(subfolder) }
      if found.size >= limit { return found }
      key = next
    }

    if linked_on <= date { folder = row.value().folder }
  }

  if @subfolder(key, folder, date) is some(subfolder) { found.push(subfolder) }
  found
}

fn History.subfolder(self, key: Str, folder: FolderId?, date: Date) -> Subfolder? {
  total = @total_of(try folder, date)
  if total.files > 0 { Subfolder { name: from_key(key), total } } else { none }
}

fn History.total_of(self, folder: FolderId, date: Date) -> Total {
  var total = Total {}
  for row in @gains.all().under(folder).through((folder, date)) { total = total.plus(row.value()) }
  total
}
