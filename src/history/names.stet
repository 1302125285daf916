// Which folder a name stood for, on a date or at a time. What's public here takes no `Branch`,
// since it's for the tree's own use in tracing renames, and no reply shows it.
part of history

fn History.find(self, path: TreePath, date: Date) -> FolderId? {
  @descend(above_root, path.names(), date)
}

fn History.descend(self, top: FolderId, names: [Str], date: Date) -> FolderId? {
  var folder = top
  for name in names { folder = try @child(folder, name, date) }
  folder
}

fn History.child(self, parent: FolderId, name: Str, date: Date) -> FolderId? {
  key = to_key(name)
  so_far = @links.all().under((parent, key)).through((parent, key, date))
  [latest] = so_far.reversed().limit(1).values() else return none
  latest.folder
}

// The folder that the name stood for at that time.
pub fn History.child_at(self, parent: FolderId, name: Str, at: Moment) -> FolderId? {
  key = to_key(name)
  so_far = @timed_links.all().under((parent, key)).through((parent, key, at))
  [latest] =
    so_far.reversed().limit(1).values() else return @child(parent, name, day_before(time.date(at)))
  latest.folder
}

// The folder that the name was next given to.
pub fn History.next_child(self, parent: FolderId, name: Str, at: Moment) -> FolderId? {
  key = to_key(name)
  [next] = @timed_links.all().under((parent, key)).after((parent, key, at)).limit(1).values()
    else return none
  next.folder
}

// The parent and the name that the folder had last. If it's been deleted, these may be earlier
// ones.
pub fn History.last_home(self, folder: FolderId) -> (FolderId, Text)? {
  homes = @links.all_by(it => it.folder).under(folder)
  [(parent, key, _)] = homes.reversed().limit(1).keys() else return none
  (parent, from_key(key))
}
