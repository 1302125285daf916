// What a change may do to the history. The spec functions are for claims, and the rest are for the
// store's rules, which work from the saved rows alone.
part of history

// Whether every gain and change that has been recorded since `was` is on that date. So is every
// link, except to a folder that's newer than `last_id`, which is empty on every other date.
pub spec fn History.differs_only_on(self, was: History, date: Date, last_id: FolderId) -> Bool {
  every key: (FolderId, Date) { key.1 == date or @gains.row(key) == was.gains.row(key) }
    and every key: (Date, Moment, Int) {
      key.0 == date or @journal.row(key) == was.journal.row(key)
    }
    and every key: (FolderId, Text, Date) {
      key.2 == date
        or @links.row(key) == was.links.row(key)
        or (@links.row(key)?.folder is some(id) and id > last_id)
    }
}

pub spec fn History.has_same_journal(self, was: History) -> Bool {
  identical(@journal, was.journal)
}

// Whether each change that has been recorded since `was` is that move, or deletes what was in its
// way.
pub spec fn History.only_moves_since(self, was: History, from: TreePath, to: TreePath) -> Bool {
  every key: (Date, Moment, Int) {
    @journal.row(key) == was.journal.row(key) or match @journal.row(key) {
      some(:moved(item, target)) => item.path == from and target == to
      some(:deleted(item)) => item.path.contains(to)
      some(:grew(_, _) | :removed(_)) | none => false
    }
  }
}

// What each folder has gained, over all dates, since the start of this change.
pub fn History.gains_since(self, before: History) -> Map<FolderId, Total> {
  var gains = Map<FolderId, Total>()
  _ = @gains.all_changes(before.gains, ((folder, _), old_gain, new_gain) => {
    edit gain = gains.get_or_insert(folder, Total {})
    gain = gain.plus(new_gain else Total {}).minus(old_gain else Total {})
    true
  })

  gains.retain((_, gain) => gain != Total {})
  gains
}

// Whether this change has only added to the journal, and each date's gains are what the journal
// says happened then. Only the root's are compared in full, since it holds every path.
pub fn History.follows_journal_since(self, before: History, root: FolderId?) -> Bool {
  var unexplained = Map<Date, i128>()
  only_adds = @journal.all_changes(before.journal, ((date, _, _), old_change, new_change) => {
    step = new_change?.seen_from(paths.root)
    unexplained.get_or_insert(date, 0) += step?.amount().net() else 0
    old_change is none
  })

  are_dated = @gains.all_changes(before.gains, ((folder, date), old_gain, new_gain) => {
    gained = (new_gain?.bytes else 0) - (old_gain?.bytes else 0)
    edit left = unexplained.get(date) else return gained == 0
    if folder == root { left -= gained }
    true
  })

  only_adds and are_dated and unexplained.all((_, left) => left == 0)
}

// The first and last dates on which a name was given a link, and the folder of the last.
pub data Relink { first: Date, last: Date, folder: FolderId? }

// The names that have been linked since the start of this change, by parent and name.
pub fn History.relinks_since(self, before: History) -> Map<(FolderId, Text), Relink> {
  var relinks = Map<(FolderId, Text), Relink>()
  _ = @links.all_changes(before.links, ((parent, name, date), _, link) => {
    folder = link?.folder
    slot = (parent, from_key(name))
    edit relink = relinks.get_or_insert(slot, Relink { first: date, last: date, folder })
    relink.first = min(relink.first, date)
    if date > relink.last { relink = Relink { ..relink, last: date, folder } }
    true
  })

  relinks
}
