// The rule for folders that are renamed while a scan runs. Every path in such a folder is stale, so
// the listing can't correct it. But a file there may be one end of a missed move, and to correct
// only the other end would turn that move into growth. So:
// 1. A listed file that the tree has in a renamed folder isn't new.
// 2. A file in a renamed folder that wasn't listed may have a twin, but is never deleted.
// 3. Of gone files that are as near to a twin, one in a renamed folder is paired last, since the
//    scan may only have missed it.
// 4. If either of a pair is in a renamed folder, both are left to the next listing.
part of scans

// Rule 1. Returns whether the tree has that listed file in a renamed folder, and notes which.
fn Scans.note_if_renamed(
  edit self,
  scan: Scan,
  path: TreePath,
  size: FileSize,
  tree: Tree,
  edit work: Work,
) -> Bool {
  for traced in trace_listed(scan, path, tree, edit work) {
    if traced is :renamed_file(folder, its_size) and its_size == size {
      @files.put(scan.key(path), Listed { size, found_in: folder })
      return true
    }
  }

  false
}

// The scan may have seen a listed path's folders before they were renamed, or after.
fn trace_listed(scan: Scan, path: TreePath, tree: Tree, edit work: Work) -> List<Traced> {
  Naming.all.map(naming => tree.trace(path, scan.at, naming, edit work))
}

// Rule 2. Returns whether that unlisted path of the tree's leads to a file in a renamed folder, and
// if so deals with it.
fn Scans.spare_if_renamed(
  edit self,
  scan: Scan,
  path: TreePath,
  tree: Tree,
  edit made: Corrections,
  edit work: Work,
) -> Bool {
  :renamed_file(folder, size) = tree.trace(path, scan.at, :at_scan, edit work) else return false
  is_listed_by_another_name = @files.count_by(it => it.found, (scan.id, folder, path.name())) > 0
  if is_listed_by_another_name { return true }

  if not @keep_for_twin(scan, path, Gone { size, is_renamed: true }) { made.stale += 1 }
  true
}

// Rule 3. If the pair's gone file is in a renamed folder, finds one that's as near and isn't.
fn Scans.unrenamed_rival(self, scan: Scan, pair: Pair, twins: TwinKey) -> TreePath? {
  if not @gone_file(scan, pair.from).is_renamed { return none }

  top = pair.to.ancestor(pair.from.shared_depth(pair.to))
  first_path(@gone.all_with_key(it => it.in_place, twins).with_prefix(scan.key(top)))
}

// One end of a pair is `superseded` if it's stale for some other reason than a rename.
type Staleness = neither | from_superseded | to_superseded | renamed

// Rule 4. Tells a pair that has to wait from one that's stale in the ordinary way.
fn Pair.staleness(self, scan: Scan, is_from_stale: Bool, tree: Tree, edit work: Work) -> Staleness {
  if is_from_stale and tree.trace(@from, scan.at, :at_scan, edit work) is :not_renamed {
    return :from_superseded
  }

  is_to_stale = tree.known(@to, scan.at).is_stale
  if is_to_stale
      and trace_listed(scan, @to, tree, edit work).all(traced => traced is :not_renamed) {
    return :to_superseded
  }

  if is_from_stale or is_to_stale { :renamed } else { :neither }
}
