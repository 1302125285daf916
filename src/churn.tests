import ./shortlist

// Explains a branch in which each of these folders changed by that much.
fn summary(folders: [(Text, Amount)], limit: Size) -> Text {
  var places: List<Place> = [Place { parent: 0, name: "" }, Place { parent: 0, name: "/" }]
  for (folder, amount) in folders {
    var at: Size = branch, name = ""
    for part in folder[1..].split('/') {
      name.add("/{part}")
      if not places.any(place => place.name == name) { places.push(Place { parent: at, name }) }
      at = places.find_where(place => place.name == name) else panic("it was just added")
    }

    places[at].own = amount
  }

  listed = shortlist.of(places, limit).listed
  listed.map(share => "{places[share.place].name} {share.amount.growth}").join(", ")
}

fn grew(folder: Str, growth: Int) -> List<(Text, Amount)> { [(folder, Amount { growth })] }

// Folders that are named by adding a number to `stem`.
fn several(count: Size, stem: Str, growth: Int) -> List<(Text, Amount)> {
  List.filled_by(count, at => ("{stem}{at}", Amount { growth }))
}

fn rotation(count: Size, top: Str, size: Int) -> List<(Text, Amount)> {
  several(count, "{top}/old", -size) + several(count, "{top}/new", size)
}

test "eight changes are many, and seven are few" {
  seven = rotation(3, "/b", 1000) + grew("/b/last", 1000)
  expect not summary(seven + grew("/eng", 80), 7).contains("/eng")
  expect summary(rotation(4, "/b", 1000) + grew("/eng", 80), 1) == "/eng 80"
}

test "changes cancel out if no more than a fifth of their size is left" {
  others = several(30, "/b/old", -1000) + grew("/eng", 80)
  expect summary(others + several(30, "/b/new", 1500), 2) == "/b 15000, /eng 80"
  expect summary(others + several(30, "/b/new", 1501), 2) == "/b 15030"
}

test "a change amid churn is news if it's over twice the eighth largest" {
  others = rotation(30, "/home", 1000) + grew("/eng", 80)
  expect summary(others + grew("/home/di", 2001), 2) == "/home/di 2001, /eng 80"
  expect summary(others + grew("/home/di", 2000), 2) == "/home 2000, /eng 80"
}

test "small churn doesn't hide a project that was replaced beside it" {
  folders = rotation(30, "/lab", 10) + grew("/lab/a", -5000) + grew("/lab/b", 5001)
  expect summary(folders + grew("/eng", 80), 3) == "/lab/b 5001, /lab/a -5000, /eng 80"
}

test "a few changes that cancel out beside churn of their size are part of it" {
  folders = rotation(26, "/b/daily", 1000) + rotation(3, "/b/weekly", 1100)
  expect summary(folders + grew("/eng", 80), 1) == "/eng 80"
}

test "backups that are moved away cancel out the new ones" {
  gone: List<(Text, Amount)> = List.filled_by(30, at => ("/srv/b/old{at}", Amount { moved: -1000 }))
  expect summary(gone + several(30, "/srv/b/new", 1000) + grew("/srv/eng", 80), 2)
    == "/srv/b 30000, /srv/eng 80"
}

test "churn isn't named as the main cause" {
  folders = rotation(30, "/b", 1000) + grew("/old", -15) + grew("/x", 12) + grew("/y", 10)
  expect summary(folders, 1) == "/x 12"
}

test "news isn't listed if the churn beneath it leaves it nothing" {
  folders = grew("/b/x", 5000) + several(5, "/b/x/old", -1000) + several(5, "/b/y/new", 1000)
  expect summary(folders + grew("/eng", 80), 2) == "/eng 80"
}

test "churn gets the places that are left over" {
  folders = several(20, "/lab/old/", -100) + several(20, "/lab/new/", 101) + grew("/eng", 8)
  expect summary(folders, 2) == "/lab 20, /eng 8"
  expect summary(folders, 3) == "/lab/new 2020, /lab/old -2000, /eng 8"
}

test "the outermost churn gets them first" {
  folders = rotation(30, "/srv/b", 1000) + several(4, "/srv/up", 11) + several(4, "/srv/down", -10)
  listed = summary(folders + grew("/eng", 2), 10)
  expect listed.count("/srv/up") == 4 and listed.count("/srv/down") == 4 and listed.contains("/eng")
}

test "churn in the folder that's asked about is ranked change by change" {
  expect summary(rotation(30, "", 1000) + grew("/di", 1500), 1) == "/di 1500"
}

test "many changes are churn too if one large change cancels them out" {
  others = grew("/b/oct", -30_000) + grew("/eng", 80)
  expect summary(others + several(30, "/b/nov-", 1001), 3) == "/b 30030, /b/oct -30000, /eng 80"
  expect summary(others + several(30, "/b/nov/", 1001), 3) == "/b/nov 30030, /b/oct -30000, /eng 80"
}

test "a project of many subfolders is listed by name when it replaces another" {
  folders =
    several(30, "/lab/new/", 1001) + grew("/lab/notes", 5) + grew(each("/lab/old", "/old"), -30_000)
  listed = summary(folders + grew("/eng", 80), 3)
  expect listed.starts_with("/lab/new 30030, ") and listed.ends_with("/old -30000, /eng 80")
}

test "two such projects are both listed when they replace one" {
  folders = several(20, "/lab/a/", 1000) + several(10, "/lab/b/", 1000) + grew("/lab/old", -30_000)
  expect summary(folders + grew("/eng", 80), 4)
    == "/lab/old -30000, /lab/a 20000, /lab/b 10000, /eng 80"
}

// More small changes than there are places, as on any real server.
fn noise() -> List<(Text, Amount)> { several(20, "/small", 1) }

test "backups that shrank by as much as the folders beside them grew don't hide those" {
  folders = several(30, "/srv/b/old", -1100) + several(30, "/srv/b/new", 1000) + noise()
  expect summary(folders + several(8, "/srv/team", 400), 9).count("/srv/team") == 8
}

test "backups that grew in one folder and shrank in another don't hide the growth beside them" {
  grew_more = several(30, "/srv/a/old", -1000) + several(30, "/srv/a/new", 1300)
  shrank = several(30, "/srv/b/old", -1200) + several(30, "/srv/b/new", 1000)
  expect summary(grew_more + shrank + grew("/srv/eng", 800) + noise(), 3)
    == "/srv/a 9000, /srv/b -6000, /srv/eng 800"
}

test "the news of many churning folders is churn too, but the growth beside them isn't" {
  var folders = grew("/srv/eng", 80) + noise()
  for host in 0..20 {
    folders += rotation(20, "/srv/{host}/daily", 1000) + rotation(2, "/srv/{host}/daily/full", 9000)
    folders += grew("/srv/{host}/daily/last", 100)
  }

  expect summary(folders, 2) == "/srv 2000, /srv/eng 80"
}

test "stray backups beside a churning subfolder are part of its churn, whichever way they go" {
  inside = rotation(30, "/b/daily", 1000) + several(12, "/b/daily/gone", -1000)
  strays = several(12 + each(0, 9), "/b/new", 1000)
  folders = inside + strays + several(strays.size - 12, "/b/old", -1000) + grew("/b/log", 3)
  expect summary(folders + grew("/eng", 80) + noise(), 2).starts_with("/eng 80")
}
