// What the tree was like on each date. This file has the tables, which tree.stet writes, and
// converts the keys of earlier releases. Its parts check and read them.
part history/checks, history/names, history/own_moves, history/replay, history/sizes, history/steps

import time { Date }
import server/store
import ./access { Branch }
import ./changes { Change, Item, Step, Transfer }
import ./paths { TreePath }
import ./totals { Total }
import ./tree { FolderId, above_root }

// The folder that a name stands for, from the end of some date until the name's next link.
data Link { folder: FolderId? }

data LinkIndexes { folder: store.Index<(FolderId, Date)> }

LinkIndexes is store.Indexes<(FolderId, Text, Date), Link> {
  fn add_keys(edit self, key: (FolderId, Text, Date), link: Link) {
    if link.folder is some(id) { @folder.add((id, key.2)) }
  }
}

type JournalKey = (Date, Moment, Int)

pub type History {
  // By parent, name and date. The name is spelled by `to_key`.
  links: store.Table<(FolderId, Text, Date), Link, store.OnDisk, LinkIndexes> = store.Table(),
  // The same by time, for a listing to tell what its scan saw. This lacks those from the start of
  // 1970, and those that were made before it was kept.
  timed_links: store.Table<(FolderId, Text, Moment), Link, store.OnDisk> = store.Table(),
  // What each folder gained on each date. A running total would make a late event rewrite every
  // date after its own.
  gains: store.Table<(FolderId, Date), Total, store.OnDisk> = store.Table(),
  // Every change, by its date, its time and then the order that it came in.
  journal: store.Table<(Date, Moment, Int), Change, store.OnDisk> = store.Table(),
  change_count: Int = 0,
}

pub History is store.Tables {
  may edit
  links as store.key_version(2, by: respell_link)
  journal as store.key_version(2, by: add_time)
}

pub fn History.new() -> History { History {} }

fn respell_link(was: (FolderId, Text, Date)) -> (FolderId, Text, Date)? {
  (was.0, to_key(was.1), was.2)
}

// A late event only counts if it's independent of the later ones, so the order that they came in
// will do for changes whose times weren't kept.
fn add_time(was: (Date, Int)) -> (Date, Moment, Int)? { (was.0, was.0.start_of_day(), was.1) }

// Inside a key, the store takes two bytes for each U+0001, and then a long name may not fit. No
// name has a slash, so the characters that come before that can each move up by one, and keep their
// order.
fn to_key(name: Str) -> Text { shift_up_to('.', name, 1) }

fn from_key(key: Str) -> Text { shift_up_to('/', key, -1) }

fn shift_up_to(last: u8, text: Str, by: Int) -> Text {
  shifted = text.bytes.map(byte => if byte <= last { u8(Int(byte) + by) } else { byte })
  shifted.into_text() else panic("only ASCII has changed")
}

pub fn History.link(edit self, parent: FolderId, name: Str, at: Moment, folder: FolderId?) {
  key = to_key(name)
  @links.put((parent, key, time.date(at)), Link { folder })
  if at > Moment.epoch() { @timed_links.put((parent, key, at), Link { folder }) }
}

pub fn History.add_gain(edit self, folder: FolderId, date: Date, gain: Total) {
  if gain == Total {} { return }
  @gains.put((folder, date), gain.plus(@gains.get((folder, date)) else Total {}))
}

pub fn History.record(edit self, at: Moment, take change: Change) {
  @journal.put((time.date(at), at, @change_count), change)
  @change_count += 1
}

fn day_before(date: Date) -> Date { date.plus_days(-1) else panic("no event is before 1970") }
