import random
import ./events { Event }
import ./explanation { explain_november, lists }
import ./samples { delete, move, nightly_backups, november, random_folders, rising_sizes, write }
import ./shortlist

// Explains a branch in which each of these folders changed by that much.
fn summary(folders: [(Text, Amount)], limit: Size) -> Text {
  var places: List<Place> = [Place { parent: 0, name: "" }, Place { parent: 0, name: "/" }]
  for (folder, amount) in folders {
    var at: Size = branch_place, name = ""
    for part in folder[1..].split('/') {
      name.add("/{part}")
      if not places.any(place => place.name == name) { places.push(Place { parent: at, name }) }
      at = places.find_where(place => place.name == name) else panic("it was just added")
    }

    places[at].own = amount
  }

  listed = shortlist.of(places, limit).listed
  listed.map(share => "{places[share.place].name} {share.amount.growth}").join(", ")
}

fn grew(folder: Str, growth: Int) -> List<(Text, Amount)> { [(folder, Amount { growth })] }

// Folders that are named by adding a number to `stem`.
fn several(count: Size, stem: Str, growth: Int) -> List<(Text, Amount)> {
  List.filled_by(count, at => ("{stem}{at}", Amount { growth }))
}

fn rotation(count: Size, top: Str, size: Int) -> List<(Text, Amount)> {
  several(count, "{top}/old", -size) + several(count, "{top}/new", size)
}

test "eight changes are many, and seven are few" {
  seven = rotation(3, "/b", 1000) + grew("/b/last", 1000)
  expect not summary(seven + grew("/eng", 80), 7).contains("/eng")
  expect summary(rotation(4, "/b", 1000) + grew("/eng", 80), 1) == "/eng 80"
}

test "changes cancel out if no more than a fifth of their size is left" {
  others = several(30, "/b/old", -1000) + grew("/eng", 80)
  expect summary(others + several(30, "/b/new", 1500), 2) == "/b 15000, /eng 80"
  expect summary(others + several(30, "/b/new", 1501), 2) == "/b 15030"
}

test "a change amid churn is news if it's over twice the eighth largest" {
  others = rotation(30, "/home", 1000) + grew("/eng", 80)
  expect summary(others + grew("/home/di", 2001), 2) == "/home/di 2001, /eng 80"
  expect summary(others + grew("/home/di", 2000), 2) == "/home 2000, /eng 80"
}

test "small churn doesn't hide a project that was replaced beside it" {
  folders = rotation(30, "/lab", 10) + grew("/lab/a", -5000) + grew("/lab/b", 5001)
  expect summary(folders + grew("/eng", 80), 3) == "/lab/b 5001, /lab/a -5000, /eng 80"
}

test "a few changes that cancel out beside churn of their size are part of it" {
  folders = rotation(26, "/b/daily", 1000) + rotation(3, "/b/weekly", 1100)
  expect summary(folders + grew("/eng", 80), 1) == "/eng 80"
}

test "backups that are moved away cancel out the new ones" {
  gone: List<(Text, Amount)> = List.filled_by(30, at => ("/srv/b/old{at}", Amount { moved: -1000 }))
  expect summary(gone + several(30, "/srv/b/new", 1000) + grew("/srv/eng", 80), 2)
    == "/srv/b 30000, /srv/eng 80"
}

test "churn isn't named as the main cause" {
  folders = rotation(30, "/b", 1000) + grew("/old", -15) + grew("/x", 12) + grew("/y", 10)
  expect summary(folders, 1) == "/x 12"
}

test "news isn't listed if the churn beneath it leaves it nothing" {
  folders = grew("/b/x", 5000) + several(5, "/b/x/old", -1000) + several(5, "/b/y/new", 1000)
  expect summary(folders + grew("/eng", 80), 2) == "/eng 80"
}

test "churn gets the places that are left over" {
  folders = several(20, "/lab/old/", -100) + several(20, "/lab/new/", 101) + grew("/eng", 8)
  expect summary(folders, 2) == "/lab 20, /eng 8"
  expect summary(folders, 3) == "/lab/new 2020, /lab/old -2000, /eng 8"
}

test "the outermost churn gets them first" {
  folders = rotation(30, "/srv/b", 1000) + several(4, "/srv/up", 11) + several(4, "/srv/down", -10)
  listed = summary(folders + grew("/eng", 2), 10)
  expect listed.count("/srv/up") == 4 and listed.count("/srv/down") == 4 and listed.contains("/eng")
}

test "churn in the folder that's asked about is ranked change by change" {
  expect summary(rotation(30, "", 1000) + grew("/di", 1500), 1) == "/di 1500"
}

test "many changes are churn too if one large change cancels them out" {
  others = grew("/b/oct", -30_000) + grew("/eng", 80)
  expect summary(others + several(30, "/b/nov-", 1001), 3) == "/b 30030, /b/oct -30000, /eng 80"
  expect summary(others + several(30, "/b/nov/", 1001), 3) == "/b/nov 30030, /b/oct -30000, /eng 80"
}

test "a project of many subfolders is listed by name when it replaces another" {
  folders =
    several(30, "/lab/new/", 1001) + grew("/lab/notes", 5) + grew(each("/lab/old", "/old"), -30_000)
  listed = summary(folders + grew("/eng", 80), 3)
  expect listed.starts_with("/lab/new 30030, ") and listed.ends_with("/old -30000, /eng 80")
}

test "two such projects are both listed when they replace one" {
  folders = several(20, "/lab/a/", 1000) + several(10, "/lab/b/", 1000) + grew("/lab/old", -30_000)
  expect summary(folders + grew("/eng", 80), 4)
    == "/lab/old -30000, /lab/a 20000, /lab/b 10000, /eng 80"
}

// More small changes than there are places, as on any real server.
fn noise() -> List<(Text, Amount)> { several(20, "/small", 1) }

test "backups that shrank by as much as the folders beside them grew don't hide those" {
  folders = several(30, "/srv/b/old", -1100) + several(30, "/srv/b/new", 1000) + noise()
  expect summary(folders + several(8, "/srv/team", 400), 9).count("/srv/team") == 8
}

test "backups that grew in one folder and shrank in another don't hide the growth beside them" {
  grew_more = several(30, "/srv/a/old", -1000) + several(30, "/srv/a/new", 1300)
  shrank = several(30, "/srv/b/old", -1200) + several(30, "/srv/b/new", 1000)
  expect summary(grew_more + shrank + grew("/srv/eng", 800) + noise(), 3)
    == "/srv/a 9000, /srv/b -6000, /srv/eng 800"
}

test "the news of many churning folders is churn too, but the growth beside them isn't" {
  var folders = grew("/srv/eng", 80) + noise()
  for host in 0..20 {
    folders += rotation(20, "/srv/{host}/daily", 1000) + rotation(2, "/srv/{host}/daily/full", 9000)
    folders += grew("/srv/{host}/daily/last", 100)
  }

  expect summary(folders, 2) == "/srv 2000, /srv/eng 80"
}

test "stray backups beside a churning subfolder are part of its churn, whichever way they go" {
  inside = rotation(30, "/b/daily", 1000) + several(12, "/b/daily/gone", -1000)
  strays = several(12 + each(0, 9), "/b/new", 1000)
  folders = inside + strays + several(strays.size - 12, "/b/old", -1000) + grew("/b/log", 3)
  expect summary(folders + grew("/eng", 80) + noise(), 2).starts_with("/eng 80")
}

// The tests from here on start from events, and not from each folder's change.

fn build() -> Event { write(november(30), "/eng/builds/out", 800) }

test "backups of one size don't hide a build" {
  found = explain_november(
    "/",
    nightly_backups("/backup/", "-", _ => (1000, 1000)) + [build()],
    each(1, 10),
  )
  expect found.whole == Amount { growth: 800 } and lists(found, "/eng/builds", 800)
}

test "backups of many sizes don't hide a build, whether or not each month has a folder" {
  found = explain_november(
    "/",
    nightly_backups("/backup/", each("-", "/"), rising_sizes) + [build()],
    each(1, 10),
  )
  expect found.whole == Amount { growth: 830 } and lists(found, "/eng/builds", 800)
}

test "backups don't hide the growth that's beside them" {
  events = nightly_backups("/srv/backup/", "-", rising_sizes) + [
    write(november(30), "/srv/eng/builds/out", 800),
    write(november(30), "/srv/hr/video/out", 700),
    write(november(30), "/srv/lab/scans/out", 600),
  ]
  found = explain_november("/", events, each(3, 10))
  expect found.whole == Amount { growth: 2130 } and lists(found, "/srv/eng/builds", 800)
  expect lists(found, "/srv/hr/video", 700) and lists(found, "/srv/lab/scans", 600)
}

// Deletes a project of 5,000 bytes, while twelve other folders grow a little.
fn project_deleted() -> List<Event> {
  List.filled_by(12, at => write(november(2), "/d{at + 1}/f", 10 * (at + 1)))
    + [write(november(0), "/lab/old/f", 5000), delete(november(2), "/lab/old")]
}

test "a few large changes that offset each other are listed" {
  found = explain_november("/", project_deleted() + [write(november(2), "/lab/new/f", 5000)])
  expect found.whole == Amount { growth: 780 }
  expect lists(found, "/lab/new", 5000) and lists(found, "/lab/old", -5000)
}

// The rotating folder is at any depth, with any arrangement of subfolders, and the folders that
// really changed are around it. There may be no more places than those need.
test "many changes that cancel out never hide the folders that grew" (seed: u64) {
  var rng = random.new(seed), events = List<Event>()
  top = "/srv{random_folders(edit rng, 4)}/rotating"
  (old_top, new_top) = if rng.below(2) == 0 { (top, top) } else { ("{top}/oct", "{top}/nov") }
  (depth, scale) = (rng.below(5), 1000 * 10.pow(rng.below(6)))
  for night in 1..=4 + rng.below(27) {
    gone = "{old_top}{random_folders(edit rng, depth)}/oct-{night}"
    new = "{new_top}{random_folders(edit rng, depth)}/nov-{night}"
    size = scale + rng.below(scale)
    events.push(write(november(0), "{gone}/db", size))
    events.push(delete(november(night), gone))
    events.push(write(november(night), "{new}/db", size + rng.below(3) - 1))
  }

  // Some are far smaller than a backup, and some are as large or larger.
  var grown = List.filled_by(1 + rng.below(5), at => {
    ("/srv{random_folders(edit rng, 4)}/grown-{at}", [200, scale, 9 * scale][rng.below(3)] + at)
  })

  for (folder, size) in grown { events.push(write(november(30), "{folder}/f", size)) }

  // A project that's replaced is still news.
  if rng.below(2) == 0 {
    (lab, size) = ("/srv{random_folders(edit rng, 4)}/lab", 5 * scale)
    events.push(write(november(0), "{lab}/old/f", size))
    events.extend([delete(november(2), "{lab}/old"), write(november(2), "{lab}/new/f", size)])
    grown.extend([("{lab}/old", -size), ("{lab}/new", size)])
  }

  found = explain_november(["/", "/srv"][rng.below(2)], events, grown.size + rng.below(3))
  for (folder, size) in grown { expect lists(found, folder, size) }
}

// A folder of nightly backups, and what each of its subfolders gained or lost in November.
data BackupJob { events: List<Event> = [], changes: List<Int> = [] }

// Its backups differ in size, and drift. Some jobs make a far larger one each week.
fn random_sizes(edit rng: random.Rng) -> List<(Int, Int)> {
  (scale, drift) = (1000 * 10.pow(rng.below(3)), rng.below(21) - 10)
  weekly = [1, 1, 3, 20][rng.below(4)]
  List.filled_by(16 + rng.below(15), night => {
    size = (scale + rng.below(scale)) * if night % 7 == 6 { weekly } else { 1 }
    (size, size + size * drift / 100)
  })
}

// Each backup is written under a temporary name, and then given its date.
fn dated(top: Str, sizes: [(Int, Int)]) -> BackupJob {
  var made = BackupJob {}
  for index, (old_size, new_size) in sizes {
    night = november(index + 1)
    made.changes.extend([-old_size, new_size])
    made.events.extend([
      write(november(0), "{top}/oct-{index}/db", old_size),
      write(night, "{top}/partial/db", new_size),
      move(night, "{top}/partial", "{top}/nov-{index}"),
      delete(night, "{top}/oct-{index}"),
    ])
  }

  made
}

// Each night the last backup is deleted, and the others move up a number to make way for the new
// one.
fn numbered(top: Str, sizes: [(Int, Int)]) -> BackupJob {
  last = sizes.size - 1
  var made = BackupJob { changes: sizes.map(size => size.1) }
  made.changes[0] -= sizes.sum(size => size.0)
  for index, (old_size, new_size) in sizes {
    night = november(index + 1)
    made.events.push(write(november(0), "{top}/{last - index}/db", old_size))
    made.events.push(delete(night, "{top}/{last}"))
    for number in reverse 0..last {
      made.events.push(move(night, "{top}/{number}", "{top}/{number + 1}"))
    }

    made.events.push(write(night, "{top}/0/db", new_size))
  }

  made
}

// How many of its changes are news by README.md's rule, or none if the rest aren't churn.
fn BackupJob.news(self) -> Int? {
  eighth = @changes.map(change => change.abs()).sorted().reversed()[7]
  rest = @changes.filter(change => change.abs() <= 2 * eighth)
  left = min(rest.sum().abs(), @changes.sum().abs())
  if left * 5 <= rest.sum(change => change.abs()) { @changes.size - rest.size } else { none }
}

// There's a place for each rotating folder and for its news, and small changes compete for the
// rest.
test "several rotations, of any sizes and however renamed, never hide the folders that grew" (
  seed: u64,
) {
  var rng = random.new(seed), events = List<Event>(), limit = 0, has_shrunk = false
  for job in 0..1 + rng.below(3) {
    (top, sizes) = ("/srv{random_folders(edit rng, 2)}/job-{job}", random_sizes(edit rng))
    backups = if rng.below(3) == 0 { numbered(top, sizes) } else { dated(top, sizes) }
    limit += 1 + (backups.news() else continue)
    events.extend(backups.events)
    if backups.changes.sum() < 0 { has_shrunk = true }
    if rng.below(3) == 0 { events.push(move(november(30), top, "{top}-renamed")) }
  }

  // Growth of a backup's size is taken for one if it makes up for what they lost (README.md).
  scale = if has_shrunk { [200, 20_000_000][rng.below(2)] } else { 200 * 10.pow(rng.below(6)) }
  grown = List.filled_by(1 + rng.below(10), at => {
    ("/srv{random_folders(edit rng, 2)}/grown-{at}", scale + rng.below(scale))
  })

  for (folder, size) in grown { events.push(write(november(30), "{folder}/f", size)) }
  for at in 0..40 {
    events.push(write(november(30), "/small-{at}/f", 1 + at % 5))
  }

  found = explain_november("/", events, limit + grown.size)
  for (folder, size) in grown { expect lists(found, folder, size) }
}
