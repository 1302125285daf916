// A listing doesn't show moves, so a file that has gone is taken to have moved if it has a *twin*,
// which is a new file with its name and size.
part of scans

// Leaves the file to the next pass, if it has a twin and a path that could have been listed.
fn Scans.keep_for_twin(edit self, scan: Scan, path: TreePath, file: Gone) -> Bool {
  if path.room() < 0 or @new_twin(twin_key(scan.id, path, file.size), scan.path) is none {
    return false
  }

  @gone.put(scan.key(path), file)
  true
}

// A gone file, and its twin.
data Pair { from: TreePath, to: TreePath }

fn Scans.forget_pair(edit self, scan: Scan, pair: Pair) {
  @gone.remove(scan.key(pair.from))
  @files.remove(scan.key(pair.to))
}

// Starting from a gone file, finds one and a new twin such that neither has a nearer twin. So a
// file is only taken to have crossed a folder's edge if there's nothing to pair it with inside. Of
// twins that are as near, it takes the first, which pairs a renamed folder's files in order.
fn Scans.closest_pair(self, scan: Scan, gone: TreePath, size: FileSize, edit work: Work) -> Pair? {
  twins = twin_key(scan.id, gone, size)
  var pair = Pair { from: gone, to: try @new_twin(twins, scan.path) }
  loop {
    work.count_path(pair.to)
    if pair.from.overlaps(pair.to) { return pair }

    fork = pair.from.shared_depth(pair.to) + 1
    if @new_twin(twins, pair.from.ancestor(fork)) is some(nearer) {
      pair.to = nearer
    } else if @gone_twin(twins, pair.to.ancestor(fork)) is some(nearer) {
      pair.from = nearer
    } else if @unrenamed_rival(scan, pair, twins) is some(rival) {
      pair.from = rival
    } else {
      return pair
    }
  }
}

// These two find the first such file that's at or beneath `top`.
fn Scans.new_twin(self, twins: TwinKey, top: TreePath) -> TreePath? {
  first_path(@files.all_with_key(it => it.new_files, twins).with_prefix((twins.0, top.prefix)))
}

fn Scans.gone_twin(self, twins: TwinKey, top: TreePath) -> TreePath? {
  first_path(@gone.all_with_key(it => it.files, twins).with_prefix((twins.0, top.prefix)))
}
