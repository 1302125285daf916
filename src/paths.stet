// Paths on the file server, such as /eng/builds. They're compared byte for byte.

const max_path_bytes = 4096

// `prefix` is the path with a slash at its end, so that /eng/ isn't a prefix of /england/.
pub type TreePath { pub readonly prefix: Text }

// Each function that makes a path claims this. As a claim on the type it would count as a change to
// the stored data, which an earlier release would then refuse to open.
pub spec fn TreePath.is_sound(self) -> Bool { @prefix.ends_with("/") }

// What a path means: the names that lead to it, starting with the root's, which is "".
spec fn TreePath.parts(self) -> List<List<u8>> { @prefix.trim_suffix("/").parts('/') }

// Whether it's reached by the same names as `top`, and then none or more others.
spec fn TreePath.is_within(self, top: TreePath) -> Bool { top.parts().is_prefix_of(@parts()) }

spec fn TreePath.is_beneath(self, top: TreePath) -> Bool {
  @is_within(top) and @parts().size > top.parts().size
}

pub TreePath is Equal

pub TreePath is Shown {
  fn text(self) -> Text {
    if @is_root() { "/" } else { @prefix.trim_suffix("/") }
  }
}

pub TreePath is FromText {
  misfit = "must be a path like /eng/builds, of up to 4096 bytes, with no empty, . or .. part"

  fn read(text: Str) -> TreePath? {
    claim (result is not none) == (text.size <= 4096 and is_well_spelled(text))
    claim if result is some(path) { path.is_spelled(text) }

    if text.size <= max_path_bytes { parse(text) } else { none }
  }

  // Moving a folder can give its files longer paths than a caller may send.
  fn read_saved(text: Str) -> TreePath? { parse(text) }
}

spec fn TreePath.is_spelled(self, text: [u8]) -> Bool {
  @is_sound() and @parts() == if text == "/" { [[]] } else { text.parts('/') }
}

spec fn is_well_spelled(text: [u8]) -> Bool {
  parts = text.parts('/')
  text == "/"
    or (parts.size > 1 and parts[0] == "" and every at in 1..parts.size {
      parts[at] != "" and parts[at] != "." and parts[at] != ".." and not parts[at].has(0)
    })
}

fn parse(text: Str) -> TreePath? {
  claim (result is not none) == is_well_spelled(text)
  claim if result is some(path) { path.is_spelled(text) }
  claim if result is some(path) { path.text() == text }

  if text == "/" { return root }
  names = try text.strip_prefix("/")
  if names.split('/').all(is_name) { TreePath { prefix: "{text}/" } } else { none }
}

fn is_name(name: Str) -> Bool { name is not "" | "." | ".." and not name.has(0) }

pub const root = TreePath { prefix: "/" }

pub fn TreePath.is_root(self) -> Bool { @prefix == "/" }

// How many bytes longer a path that a caller sends could be. After a move, it may be negative.
pub fn TreePath.room(self) -> Int { max_path_bytes + 1 - @prefix.size }

// Whether `other` is this path, or is beneath it.
pub fn TreePath.contains(self, other: TreePath) -> Bool {
  claim if @is_sound() and other.is_sound() { result == other.is_within(self) } by {
    prefixes_match_parts(self, other)
  }

  other.prefix.starts_with(@prefix)
}

pub fn TreePath.is_above(self, other: TreePath) -> Bool {
  claim if @is_sound() and other.is_sound() { result == other.is_beneath(self) } by {
    prefixes_match_parts(self, other)
  }

  @contains(other) and self != other
}

pub fn TreePath.overlaps(self, other: TreePath) -> Bool {
  claim if @is_sound() and other.is_sound() {
    result == (other.is_within(self) or @is_within(other))
  }

  @contains(other) or other.contains(self)
}

// Compares the paths as they're written. By its prefix, /a-b/ would come before /a/.
pub fn TreePath.sorts_before(self, other: TreePath) -> Bool {
  @prefix.trim_suffix("/") < other.prefix.trim_suffix("/")
}

pub fn TreePath.depth(self) -> Int {
  claim if @is_sound() { result == @parts().size - 1 }

  @prefix.count("/") - 1
}

pub fn TreePath.name(self) -> Str { @prefix.trim_suffix("/").cut_last('/').1 else "" }

// The names that lead here, starting with the root's, which is "".
pub fn TreePath.names(self) -> List<Str> {
  claim result == @parts()

  @prefix.trim_suffix("/").split('/').list()
}

// The path that's this far down on the way here.
pub fn TreePath.ancestor(self, depth: Size) -> TreePath {
  claim if @is_sound() { result.contains(self) and result.depth() == depth }

  of_names(@names()[..depth + 1])
}

// The folder directly above. The root's is the root.
pub fn TreePath.parent(self) -> TreePath {
  claim if @is_sound() and @parts().size > 1 {
    result.is_sound() and result.parts() == @parts()[..@parts().size - 1]
  }

  written = @prefix.trim_suffix("/")
  (above, last) = written.cut_last('/')
  prove if last is some(name) {
    written.bytes == above.bytes + ['/'] + name.bytes and not name.has('/')
  }

  TreePath { prefix: "{above}/" }
}

// The depth of the deepest path that contains both.
pub fn TreePath.shared_depth(self, other: TreePath) -> Size {
  (mine, theirs) = (@names(), other.names())
  var depth: Size = 0
  while mine.get(depth + 1) is some(name) and theirs.get(depth + 1) == name { depth += 1 }
  depth
}

// The opposite of `names`.
pub fn of_names(names: [Str]) -> TreePath {
  claim result.is_sound()
  claim if names.size > 0 and every name in names { not name.has('/') } { result.parts() == names }

  TreePath { prefix: names.join("/") + "/" }
}

// Comparing two prefixes is as good as comparing the names one by one.
proof fn prefixes_match_parts(top: TreePath, path: TreePath) {
  require top.is_sound(), path.is_sound()
  claim path.prefix.starts_with(top.prefix) == path.is_within(top)
  claim (path == top) == (path.parts() == top.parts())

  (short, long) =
    (top.prefix.bytes[..top.prefix.size - 1], path.prefix.bytes[..path.prefix.size - 1])
  prove top.prefix == short + ['/'] and path.prefix == long + ['/']
  parts_rejoin(long, path.parts(), "/")
  if path.prefix.starts_with(top.prefix) and long.size > short.size {
    prove long == short + ['/'] + long[short.size + 1..]
  }

  if path.is_within(top) and path.parts().size > top.parts().size {
    rest = path.parts()[top.parts().size..]
    prove path.parts() == top.parts() + rest
  }
}
