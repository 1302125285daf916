// Works out what a branch held partway through a date, which the history doesn't keep. It goes back
// through that date's changes once, and follows every folder that was the branch at the same time.
part of history

// `departures` are the moves in which the branch left inside a larger folder, and held something.
data Replayed { final_size: i128, departures: Set<JournalKey> }

// Works from that date's journal, and the sizes of the day before.
fn History.replay(self, top: TreePath, date: Date) -> Replayed {
  var replay = Replay {}, before_moves = List<(JournalKey, Mark)>()
  at_end = replay.mark(top)
  for row in @journal.all().under(date).reversed() {
    change = row.value()
    replay.undo(change)
    if change is :moved(item, _) and item.path.is_above(top) {
      before_moves.push((row.key(), replay.mark(top)))
    }
  }

  replay.add_sizes_on(day_before(date), self)

  var departures = Set<JournalKey>()
  for (move, mark) in before_moves {
    if replay.size_at(mark) > 0 { departures.add(move) }
  }

  Replayed { final_size: replay.size_at(at_end), departures }
}

// A folder that's being followed, or is above one, and what it gained in the changes that have been
// undone since then. The first is above the root.
data Node { gained: i128 = 0, subfolders: Map<Text, Size> = Map() }

// A folder at a time when its size is wanted. What it gained after that time doesn't count.
data Mark { node: Size, gained_later: i128 }

type Replay { nodes: List<Node> = [Node {}] }

// Marks the folder at the time that the replay has gone back to.
fn Replay.mark(edit self, folder: TreePath) -> Mark {
  node = @follow(folder.names())
  Mark { node, gained_later: @nodes[node].gained }
}

// Changes have to be undone newest first.
fn Replay.undo(edit self, change: Change) {
  match change {
    :grew(file, by) => _ = @gain_above(file, by)
    :deleted(item) => _ = @detach(item.path, -item.bytes)
    :removed(_) => {}
    :moved(item, to) => {
      _ = @detach(item.path, -item.bytes)
      node = @detach(to, item.bytes) else return
      parent = @follow(item.path.parent().names())
      @nodes[parent].subfolders[item.path.name()] = node
    }
  }
}

// Once the replay is back at the end of that date, this adds all that each folder had gained by
// then.
fn Replay.add_sizes_on(edit self, date: Date, history: History) {
  var waiting: List<(Size, FolderId)> = [(0, above_root)]
  while waiting.pop() is some((node, folder)) {
    @nodes[node].gained += history.total_of(folder, date).bytes
    for name, subfolder in @nodes[node].subfolders {
      if history.child(folder, name, date) is some(found) { waiting.push((subfolder, found)) }
    }
  }
}

// This is only right after `add_sizes_on`.
fn Replay.size_at(self, mark: Mark) -> i128 { @nodes[mark.node].gained - mark.gained_later }

fn Replay.follow(edit self, names: [Str]) -> Size {
  var node: Size = 0
  for name in names {
    node = @nodes[node].subfolders.get_or_insert(name, @nodes.size)
    if node == @nodes.size { @nodes.push(Node {}) }
  }

  node
}

// Returns the folder directly above the path, if it has a node.
fn Replay.gain_above(edit self, path: TreePath, bytes: i128) -> Size? {
  var node: Size = 0
  for name in path.parent().names() {
    node = try @nodes[node].subfolders.get(name)
    @nodes[node].gained += bytes
  }

  node
}

// Something of that size came or went, so the folder that's at its path now wasn't there before.
fn Replay.detach(edit self, path: TreePath, bytes: i128) -> Size? {
  parent = try @gain_above(path, bytes)
  @nodes[parent].subfolders.swap_remove(path.name())
}
