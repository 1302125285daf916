import ./samples { path }

test "a path prints as it was written" {
  text = each("/", "/eng", "/eng/Q1 plans/é.txt", "/.git/...")
  expect TreePath.read(text)?.text() == text
}

test "a path has only one spelling" {
  text = each("", "eng", "/eng/", "//", "/eng//builds", "/eng/.", "/eng/../hr", "/a\u{0}b")
  expect TreePath.read(text) is none
}

test "only a saved path may be over 4096 bytes" {
  longest = "/" + "a".repeat(4095)
  expect TreePath.read(longest) is not none
  expect TreePath.read(longest + "a") is none
  expect TreePath.read_saved(longest + "a") is not none
}

test "a path contains itself and what's beneath it, but not a longer name" {
  expect path("/eng").contains(path(each("/eng", "/eng/builds/1")))
  expect not path("/eng").contains(path(each("/", "/england", "/Eng", "/hr/eng")))
  expect root.contains(path("/eng"))
}

expect path("/eng/a/f").shared_depth(path("/eng/ab/f")) == 1
expect path("/eng/a").shared_depth(path("/eng/a/f")) == 2 and root.shared_depth(root) == 0

expect path("/eng/a/f").parent() == path("/eng/a") and path("/eng").parent() == root

expect root.names() == [""]
expect path("/eng/builds").names() == ["", "eng", "builds"]
expect of_names([""]) == root and of_names(["", "eng"]) == path("/eng")
