// Works out what folders held partway through a date, which the history doesn't keep. It goes back
// through that date's changes once, and follows all of those folders at the same time.
import ./changes { Change }
import ./paths { TreePath }
import ./tree { FolderId, above_root }

// A folder that's being followed, or is above one, and what it gained in the changes that have been
// undone since then. The first is above the root.
data Node { gained: i128 = 0, subfolders: Map<Text, Size> = Map() }

// A size that's wanted. What its folder gained after that time doesn't count.
data Mark { node: Size, gained_later: i128 }

pub type Replay { nodes: List<Node> = [Node {}], marks: List<Mark> = [] }

pub fn Replay.new() -> Replay { Replay {} }

// Asks for the size of the folder at the time that the replay has gone back to.
pub fn Replay.mark(edit self, folder: TreePath) {
  node = @follow(folder.names())
  @marks.push(Mark { node, gained_later: @nodes[node].gained })
}

// Changes have to be undone newest first.
pub fn Replay.undo(edit self, change: Change) {
  match change {
    :grew(file, by) => _ = @gain_above(file, by)
    :deleted(item) => _ = @detach(item.path, -item.bytes)
    :removed(_) => {}
    :moved(item, to) => {
      _ = @detach(item.path, -item.bytes)
      node = @detach(to, item.bytes) else return
      parent = @follow(item.path.parent().names())
      @nodes[parent].subfolders[item.path.name()] = node
    }
  }
}

// The size at each mark, once the whole date has been undone. The two functions tell how things
// stood on the day before.
pub fn Replay.sizes(
  self,
  child: fn(FolderId, Str) -> FolderId?,
  size_of: fn(FolderId) -> i128,
) -> List<i128> {
  var at_start = List<i128>.filled(@nodes.size, 0)
  var waiting: List<(Size, FolderId)> = [(0, above_root)]
  while waiting.pop() is some((node, folder)) {
    at_start[node] = size_of(folder)
    for name, subfolder in @nodes[node].subfolders {
      if child(folder, name) is some(found) { waiting.push((subfolder, found)) }
    }
  }

  @marks.map(mark => at_start[mark.node] + @nodes[mark.node].gained - mark.gained_later)
}

fn Replay.follow(edit self, names: [Str]) -> Size {
  var node: Size = 0
  for name in names {
    node = @nodes[node].subfolders.get_or_insert(name, @nodes.size)
    if node == @nodes.size { @nodes.push(Node {}) }
  }

  node
}

// Returns the folder directly above the path, if it has a node.
fn Replay.gain_above(edit self, path: TreePath, bytes: i128) -> Size? {
  var node: Size = 0
  for name in path.parent().names() {
    node = try @nodes[node].subfolders.get(name)
    @nodes[node].gained += bytes
  }

  node
}

// Something of that size came or went, so the folder that's at its path now wasn't there before.
fn Replay.detach(edit self, path: TreePath, bytes: i128) -> Size? {
  parent = try @gain_above(path, bytes)
  @nodes[parent].subfolders.swap_remove(path.name())
}
