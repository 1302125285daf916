import ./samples { path }

fn ranked(crossings: [(Str, Int)], limit: Size) -> Text {
  var far_folders = FarFolders.new()
  for (far, moved) in crossings { far_folders.add(Transfer { path: path(far), moved }) }
  far_folders.largest(limit).map(each => "{each.path} {each.moved}").join(", ")
}

expect ranked([], 10) == ""

test "far folders are ranked by size whatever the sign, and one that comes to 0 is left out" {
  crossings = [("/a", 5), ("/even", 90), ("/b", -7), ("/a/b", 6), ("/even", -90), ("/a", 3)]
  expect ranked(crossings, each(3, 10)) == "/a 8, /b -7, /a/b 6"
  expect ranked(crossings, 1) == "/a 8"
}

test "far folders that tie go by path, byte for byte" {
  crossings = [("/é", 5), ("/a0", 5), ("/a/b", -5), ("/a-b", 5), ("/a", 5), ("/B", -5), ("/", 5)]
  expect ranked(each(crossings, crossings.reversed()), 6)
    == "/ 5, /B -5, /a 5, /a-b 5, /a/b -5, /a0 5"
}
