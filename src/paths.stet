// Paths on the file server, such as /eng/builds. They're compared byte for byte.

const max_path_bytes = 4096

// `prefix` is the path with a slash at its end, so that /eng/ isn't a prefix of /england/.
pub type TreePath { pub readonly prefix: Text }
pub TreePath is Equal

pub TreePath is Shown {
  fn text(self) -> Text {
    if @is_root() { "/" } else { @prefix.trim_suffix("/") }
  }
}

pub TreePath is FromText {
  misfit = "must be a path like /eng/builds, of up to 4096 bytes, with no empty, . or .. part"

  fn read(text: Str) -> TreePath? {
    if text.size <= max_path_bytes { parse(text) } else { none }
  }

  // Moving a folder can give its files longer paths than a caller may send.
  fn read_saved(text: Str) -> TreePath? { parse(text) }
}

fn parse(text: Str) -> TreePath? {
  if text == "/" { return root }
  names = try text.strip_prefix("/")
  if names.split('/').all(is_name) { TreePath { prefix: "{text}/" } } else { none }
}

fn is_name(name: Str) -> Bool { name is not "" | "." | ".." and not name.has(0) }

pub const root = TreePath { prefix: "/" }

pub fn TreePath.is_root(self) -> Bool { @prefix == "/" }

// Whether `other` is this path, or is beneath it.
pub fn TreePath.contains(self, other: TreePath) -> Bool { other.prefix.starts_with(@prefix) }

pub fn TreePath.is_above(self, other: TreePath) -> Bool { @contains(other) and self != other }

pub fn TreePath.overlaps(self, other: TreePath) -> Bool { @contains(other) or other.contains(self) }

pub fn TreePath.depth(self) -> Int { @prefix.count("/") - 1 }

pub fn TreePath.name(self) -> Str { @prefix.trim_suffix("/").cut_last('/').1 else "" }

// The names that lead here, starting with the root's, which is "".
pub fn TreePath.names(self) -> List<Str> { @prefix.trim_suffix("/").split('/').list() }

// The opposite of `names`.
pub fn of_names(names: [Str]) -> TreePath { TreePath { prefix: names.join("/") + "/" } }
