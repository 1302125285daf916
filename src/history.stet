// What the tree was like on each date. tree.stet writes this, and reading it takes a `Branch`,
// which shows that the caller may look there.
import time { Date }
import server/store
import ./access { Branch }
import ./changes { Change, Item, Step, Transfer }
import ./paths { TreePath }
import ./replay { Replay }
import ./totals { Total }
import ./tree { FolderId, above_root }

// The folder that a name stands for, from the end of some date until the name's next link.
data Link { folder: FolderId? }

data LinkIndexes { folder: store.Index<(FolderId, Date)> }

LinkIndexes is store.Indexes<(FolderId, Text, Date), Link> {
  fn add_keys(edit self, key: (FolderId, Text, Date), link: Link) {
    if link.folder is some(id) { @folder.add((id, key.2)) }
  }
}

type JournalKey = (Date, Moment, Int)

pub type History {
  // By parent, name and date. The name is spelled by `to_key`.
  links: store.Table<(FolderId, Text, Date), Link, store.OnDisk, LinkIndexes> = store.Table(),
  // The same by time, for a listing to tell what its scan saw. This lacks those from the start of
  // 1970, and those that were made before it was kept.
  timed_links: store.Table<(FolderId, Text, Moment), Link, store.OnDisk> = store.Table(),
  // What each folder gained on each date. A running total would make a late event rewrite every
  // date after its own.
  gains: store.Table<(FolderId, Date), Total, store.OnDisk> = store.Table(),
  // Every change, by its date, its time and then the order that it came in.
  journal: store.Table<(Date, Moment, Int), Change, store.OnDisk> = store.Table(),
  change_count: Int = 0,
}

pub History is store.Tables {
  may edit
  links as store.key_version(2, by: respell_link)
  journal as store.key_version(2, by: add_time)
}

pub fn History.new() -> History { History {} }

fn respell_link(was: (FolderId, Text, Date)) -> (FolderId, Text, Date)? {
  (was.0, to_key(was.1), was.2)
}

// A late event only counts if it's independent of the later ones, so the order that they came in
// will do for changes whose times weren't kept.
fn add_time(was: (Date, Int)) -> (Date, Moment, Int)? { (was.0, was.0.start_of_day(), was.1) }

// Inside a key, the store takes two bytes for each U+0001, and then a long name may not fit. No
// name has a slash, so the characters that come before that can each move up by one, and keep their
// order.
fn to_key(name: Str) -> Text { shift_up_to('.', name, 1) }

fn from_key(key: Str) -> Text { shift_up_to('/', key, -1) }

fn shift_up_to(last: u8, text: Str, by: Int) -> Text {
  shifted = text.bytes.map(byte => if byte <= last { u8(Int(byte) + by) } else { byte })
  shifted.into_text() else panic("only ASCII has changed")
}

// Whether every gain and change that has been recorded since `was` is on that date. So is every
// link, except to a folder that's newer than `last_id`, which is empty on every other date.
pub spec fn History.differs_only_on(self, was: History, date: Date, last_id: FolderId) -> Bool {
  every key: (FolderId, Date) { key.1 == date or @gains.row(key) == was.gains.row(key) }
    and every key: (Date, Moment, Int) {
      key.0 == date or @journal.row(key) == was.journal.row(key)
    }
    and every key: (FolderId, Text, Date) {
      key.2 == date
        or @links.row(key) == was.links.row(key)
        or (@links.row(key)?.folder is some(id) and id > last_id)
    }
}

pub fn History.link(edit self, parent: FolderId, name: Str, at: Moment, folder: FolderId?) {
  key = to_key(name)
  @links.put((parent, key, time.date(at)), Link { folder })
  if at > Moment.epoch() { @timed_links.put((parent, key, at), Link { folder }) }
}

pub fn History.add_gain(edit self, folder: FolderId, date: Date, gain: Total) {
  if gain == Total {} { return }
  @gains.put((folder, date), gain.plus(@gains.get((folder, date)) else Total {}))
}

// What each folder has gained, over all dates, since the start of this change.
pub fn History.gains_since(self, before: History) -> Map<FolderId, Total> {
  var gains = Map<FolderId, Total>()
  _ = @gains.all_changes(before.gains, ((folder, _), old_gain, new_gain) => {
    edit gain = gains.get_or_insert(folder, Total {})
    gain = gain.plus(new_gain else Total {}).minus(old_gain else Total {})
    true
  })

  gains.retain((_, gain) => gain != Total {})
  gains
}

pub spec fn History.has_same_journal(self, was: History) -> Bool {
  identical(@journal, was.journal)
}

// Whether each change that has been recorded since `was` is that move, or deletes what was in its
// way.
pub spec fn History.only_moves_since(self, was: History, from: TreePath, to: TreePath) -> Bool {
  every key: (Date, Moment, Int) {
    @journal.row(key) == was.journal.row(key) or match @journal.row(key) {
      some(:moved(item, target)) => item.path == from and target == to
      some(:deleted(item)) => item.path.contains(to)
      some(:grew(_, _) | :removed(_)) | none => false
    }
  }
}

// Whether this change has only added to the journal, and each date's gains are what the journal
// says happened then. Only the root's are compared in full, since it holds every path.
pub fn History.follows_journal_since(self, before: History, root: FolderId?) -> Bool {
  var unexplained = Map<Date, i128>()
  only_adds = @journal.all_changes(before.journal, ((date, _, _), old_change, new_change) => {
    step = new_change?.seen_from(paths.root)
    unexplained.get_or_insert(date, 0) += step?.amount().net() else 0
    old_change is none
  })

  are_dated = @gains.all_changes(before.gains, ((folder, date), old_gain, new_gain) => {
    gained = (new_gain?.bytes else 0) - (old_gain?.bytes else 0)
    edit left = unexplained.get(date) else return gained == 0
    if folder == root { left -= gained }
    true
  })

  only_adds and are_dated and unexplained.all((_, left) => left == 0)
}

// The first and last dates on which a name was given a link, and the folder of the last.
pub data Relink { first: Date, last: Date, folder: FolderId? }

// The names that have been linked since the start of this change, by parent and name.
pub fn History.relinks_since(self, before: History) -> Map<(FolderId, Text), Relink> {
  var relinks = Map<(FolderId, Text), Relink>()
  _ = @links.all_changes(before.links, ((parent, name, date), _, link) => {
    folder = link?.folder
    slot = (parent, from_key(name))
    edit relink = relinks.get_or_insert(slot, Relink { first: date, last: date, folder })
    relink.first = min(relink.first, date)
    if date > relink.last { relink = Relink { ..relink, last: date, folder } }
    true
  })

  relinks
}

pub fn History.record(edit self, at: Moment, take change: Change) {
  @journal.put((time.date(at), at, @change_count), change)
  @change_count += 1
}

// Visits what happened in the branch after the end of `from` and up to the end of `to`, newest
// first. `visit_crossing` is also given each crossing whose far folder the caller may be told of.
pub fn History.each_step_back(
  self,
  branch: Branch,
  from: Date,
  to: Date,
  visit: fn(Date, Step),
  visit_crossing: fn(Transfer),
) {
  var last = to, has_left = false
  while @journal.all().after(from).through(last).reversed().limit(1).keys() is [(date, _, _)] {
    @each_step_on(
      branch.path,
      date,
      edit has_left,
      step => visit(date, step),
      crossing => {
        if branch.may_name(crossing.path) { visit_crossing(crossing) }
      },
    )

    last = day_before(date)
  }
}

fn day_before(date: Date) -> Date { date.plus_days(-1) else panic("no event is before 1970") }

// All of a date's moves of the branch itself make one step. So it doesn't show whether the branch
// went alone or inside a larger folder.
//
// `has_left` is whether the next thing to happen to the branch moves it away. That only counts if
// the branch held something, or it would give away the move of a folder above.
fn History.each_step_on(
  self,
  branch: TreePath,
  date: Date,
  edit has_left: Bool,
  visit: fn(Step),
  visit_crossing: fn(Transfer),
) {
  var changed: i128 = 0, carried: i128 = 0, replayed: Replayed? = none
  for row in @journal.all().under(date).reversed() {
    change = @narrow(row.value(), branch, date)
    if change is :moved(item, to) and (item.path.contains(branch) or to.contains(branch)) {
      if change.carried(branch) is some(bytes) {
        carried += bytes
        has_left = bytes < 0
      } else {
        if replayed is none { replayed = @replay(branch, date) }
        has_left = replayed is some(found) and found.departures.has(row.key())
      }
    }

    if change.deletes(branch) { visit(:vacated) }
    step = change.seen_from(branch) else continue
    if replace(edit has_left, false) { visit(:vacated) }

    changed += step.amount().net()
    visit(step)
    if change.crossing(branch) is some(crossing) { visit_crossing(crossing) }
  }

  if replayed is some(found) {
    carried = found.final_size - @total_at(branch, day_before(date)).bytes - changed
  }

  if carried != 0 { visit(:carried(carried)) }
}

// `departures` are the moves in which the branch left inside a larger folder, and held something.
data Replayed { final_size: i128, departures: Set<JournalKey> }

// Works from that date's journal, and the sizes of the day before.
fn History.replay(self, branch: TreePath, date: Date) -> Replayed {
  var replay = Replay.new(), moves = List<JournalKey>()
  replay.mark(branch)
  for row in @journal.all().under(date).reversed() {
    change = row.value()
    replay.undo(change)
    if change is :moved(item, _) and item.path.is_above(branch) {
      replay.mark(branch)
      moves.push(row.key())
    }
  }

  sizes = replay.sizes(
    (parent, name) => @child(parent, name, day_before(date)),
    folder => @total_of(folder, day_before(date)).bytes,
  )

  var departures = Set<JournalKey>()
  for index, key in moves {
    if sizes[index + 1] > 0 { departures.add(key) }
  }

  Replayed { final_size: sizes[0], departures }
}

// Turns the deletion of a folder above the branch into that of the branch. Nothing changes inside a
// deleted folder, so the end of that date shows what it held.
fn History.narrow(self, take change: Change, branch: TreePath, date: Date) -> Change {
  if change is :deleted(item) and item.path.is_above(branch) and item.folder is some(deleted) {
    if @descend(deleted, branch.names()[item.path.depth() + 1..], date) is some(folder) {
      total = @total_of(folder, date)
      if total.files > 0 {
        return :deleted(Item { path: branch, folder, bytes: total.bytes })
      }
    }
  }

  change
}

// What was beneath the branch at the end of that date.
pub fn History.total(self, branch: Branch, date: Date) -> Total { @total_at(branch.path, date) }

fn History.total_at(self, path: TreePath, date: Date) -> Total {
  folder = @find(path, date) else return Total {}
  @total_of(folder, date)
}

pub data Subfolder { name: Text, total: Total }

// Returns, in order of name, up to `limit` of the subfolders that held any files. Their names come
// after `after`.
pub fn History.subfolders(
  self,
  branch: Branch,
  date: Date,
  after: Str,
  limit: Int,
) -> List<Subfolder> {
  parent = @find(branch.path, date) else return []

  // Unlike a name, `after` may have a slash. The character that comes next is 0.
  (start, rest) = after.cut('/')
  links = @links.all().under(parent)
  later = if rest is none {
    links.after((parent, to_key(start)))
  } else {
    links.from((parent, to_key("{start}0")))
  }

  // Most names may be long gone, and reading on through their links is far faster than a search for
  // each. A name's last link up to the date is the one that counts.
  var found = List<Subfolder>(), key = "", folder: FolderId? = none
  for row in later {
    (_, next, linked_on) = row.key()
    if next != key {
      if @subfolder(key, folder.take(), date) is some(subfolder) { found.push(subfolder) }
      if found.size >= limit { return found }
      key = next
    }

    if linked_on <= date { folder = row.value().folder }
  }

  if @subfolder(key, folder, date) is some(subfolder) { found.push(subfolder) }
  found
}

fn History.subfolder(self, key: Str, folder: FolderId?, date: Date) -> Subfolder? {
  total = @total_of(try folder, date)
  if total.files > 0 { Subfolder { name: from_key(key), total } } else { none }
}

fn History.total_of(self, folder: FolderId, date: Date) -> Total {
  var total = Total {}
  for row in @gains.all().under(folder).through((folder, date)) { total = total.plus(row.value()) }
  total
}

fn History.find(self, path: TreePath, date: Date) -> FolderId? {
  @descend(above_root, path.names(), date)
}

fn History.descend(self, top: FolderId, names: [Str], date: Date) -> FolderId? {
  var folder = top
  for name in names { folder = try @child(folder, name, date) }
  folder
}

fn History.child(self, parent: FolderId, name: Str, date: Date) -> FolderId? {
  key = to_key(name)
  so_far = @links.all().under((parent, key)).through((parent, key, date))
  [latest] = so_far.reversed().limit(1).values() else return none
  latest.folder
}

// The folder that the name stood for at that time.
pub fn History.child_at(self, parent: FolderId, name: Str, at: Moment) -> FolderId? {
  key = to_key(name)
  so_far = @timed_links.all().under((parent, key)).through((parent, key, at))
  [latest] =
    so_far.reversed().limit(1).values() else return @child(parent, name, day_before(time.date(at)))
  latest.folder
}

// The folder that the name was next given to.
pub fn History.next_child(self, parent: FolderId, name: Str, at: Moment) -> FolderId? {
  key = to_key(name)
  [next] = @timed_links.all().under((parent, key)).after((parent, key, at)).limit(1).values()
    else return none
  next.folder
}

// The parent and the name that the folder had last. If it's been deleted, these may be earlier
// ones.
pub fn History.last_home(self, folder: FolderId) -> (FolderId, Text)? {
  homes = @links.all_by(it => it.folder).under(folder)
  [(parent, key, _)] = homes.reversed().limit(1).keys() else return none
  (parent, from_key(key))
}
