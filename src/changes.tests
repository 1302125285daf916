import ./samples { path }

fn folder_move(from: Str, to: Str) -> Change {
  :moved(Item { path: path(from), folder: 1, bytes: 7 }, path(to))
}

fn file_move(from: Str, to: Str) -> Change {
  :moved(Item { path: path(from), folder: none, bytes: 7 }, path(to))
}

fn far_folder(change: Change) -> Text? {
  transfer = try change.crossing(path("/co/eng"))
  "{transfer.path} {transfer.moved}"
}

test "a folder's far folder is the other end of its move, and a file's is the one above that" {
  expect far_folder(folder_move("/hr/v", "/co/eng/talks")) == "/hr/v 7"
  expect far_folder(folder_move("/co/eng/a/b", "/co/england")) == "/co/england -7"
  expect far_folder(file_move("/hr/v", "/co/eng/talks")) == "/hr 7"
  expect far_folder(file_move("/co/eng/f", "/co/f")) == "/co -7"
  expect far_folder(file_move("/f", "/co/eng/f")) == "/ 7"
}

test "a move inside the branch, outside it, or of all of it isn't a crossing" {
  (one, other) = each(("/co/eng/a", "/co/eng/b"), ("/a", "/b"), ("/co/eng", "/a"), ("/co", "/a"))
  expect far_folder(each(folder_move(one, other), folder_move(other, one))) is none
  expect far_folder(each(file_move(one, other), file_move(other, one))) is none
}
