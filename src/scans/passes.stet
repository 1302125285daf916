// Makes the tree match a listing. Each difference becomes an ordinary event at the time of the
// scan, so it can't undo anything newer.
part of scans

// Making the tree match takes five passes.
// - `resizing` goes through the listed files, corrects their sizes, and marks those that are new.
// - `deleting` goes through the tree's files, and deletes those that aren't listed, unless they
//   have a twin. A folder that the scan lacks is removed if it's already empty, and else noted.
// - `moving` moves those files to their twins, and deletes any that are left over.
// - `recording_removals` records that the noted folders were removed, now that they're empty.
// - `creating` adds the new files that weren't moved there, and forgets the listed ones.
pub type Pass = resizing | deleting | moving | recording_removals | creating | done

pub Pass is store.Row {
  deleting as "removing"
  recording_removals as "closing"
}

// `stale` counts the differences that were left alone, because something newer is known.
pub data Corrections {
  created: Int = 0,
  resized: Int = 0,
  moved: Int = 0,
  deleted: Int = 0,
  stale: Int = 0,
}

pub data Progress {
  pass: Pass = :resizing,
  last_seen: TreePath? = none,
  corrections: Corrections = Corrections {},
}

pub fn Progress.is_done(self) -> Bool { @pass is :done }

// Goes on from `progress`, and stops once it has done about `budget` of work.
pub fn Scans.reconcile(
  edit self,
  scan: Scan,
  edit progress: Progress,
  edit tree: Tree,
  budget: Int,
) {
  claim tree.differs_only_on(old tree, scan.at)

  if progress == Progress {} {
    tree.seal(scan.path, scan.at)
    @remove_if_empty(scan, scan.path, edit tree)
  }

  var work = Work.new()
  while work.units < budget and not progress.is_done() {
    next = @next_path(scan, progress, tree)
    progress.last_seen = next
    path = next else {
      progress.pass = Pass.all[Int(progress.pass) + 1]
      continue
    }

    work.count_path(path)
    match progress.pass {
      :resizing => @resize(scan, path, edit tree, edit progress.corrections, edit work)
      :deleting => @delete_if_unlisted(scan, path, edit tree, edit progress.corrections, edit work)
      :moving => @move(scan, path, edit tree, edit progress.corrections, edit work)
      :recording_removals => @record_removal(scan, path, edit tree)
      :creating => @create(scan, path, edit tree, edit progress.corrections)
      :done => {}
    }
  }
}

// A gone file or a pending removal comes up again until it has been dealt with.
fn Scans.next_path(self, scan: Scan, progress: Progress, tree: Tree) -> TreePath? {
  last = progress.last_seen else scan.path
  match progress.pass {
    :resizing | :creating => first_path(@files.all().under(scan.id).after(scan.key(last)))
    :deleting => tree.next_after(last, scan.path, scan.at)
    :moving => first_path(@gone.all().under(scan.id).from(scan.key(last)))
    :recording_removals => first_path(@pending_removals.all().under(scan.id).from(scan.key(last)))
    :done => none
  }
}

fn Scans.resize(
  edit self,
  scan: Scan,
  path: TreePath,
  edit tree: Tree,
  edit made: Corrections,
  edit work: Work,
) {
  claim tree.differs_only_on(old tree, scan.at)

  (size, known) = (@listed(scan, path).size, tree.known(path, scan.at))
  if known.is_stale and @note_if_renamed(scan, path, size, tree, edit work) {
    if known.file_size is none { made.stale += 2 }  // It differs at its old path and its new one.
  } else if known.file_size is none {
    @files.put(scan.key(path), Listed { size, is_new: true })
  } else if known.file_size != size {
    outcome = tree.apply(:resize(Write { at: scan.at, path, size }))
    if outcome is :applied { made.resized += 1 } else { made.stale += 1 }
  }
}

fn Scans.delete_if_unlisted(
  edit self,
  scan: Scan,
  path: TreePath,
  edit tree: Tree,
  edit made: Corrections,
  edit work: Work,
) {
  claim tree.differs_only_on(old tree, scan.at)

  if path.room() >= 0 and @files.has(scan.key(path)) { return }

  known = tree.known(path, scan.at)
  if known.is_stale {
    is_spared = @spare_if_renamed(scan, path, tree, edit made, edit work)
    if not is_spared and known.file_size is not none { made.stale += 1 }
  } else if known.file_count == 0 {
    @remove_if_empty(scan, path, edit tree)
  } else {
    @note_pending_removal(scan, path.parent())

    // A folder only gets here if its path is too long for anything in it to be listed.
    is_kept = known.file_size is some(size) and @keep_for_twin(scan, path, Gone { size })
    if not is_kept { delete_files(scan, path, edit tree, edit made) }
  }
}

// A file has gone from that folder. The one that's noted may be stale, if there's a new one at its
// path.
fn Scans.note_pending_removal(edit self, scan: Scan, folder: TreePath) {
  key = scan.key(@outermost_lacked(scan, folder) else return)
  if not @pending_removals.has(key) { @pending_removals.put(key, PendingRemoval {}) }
}

// A listing can't tell an empty folder from one that has gone.
fn Scans.remove_if_empty(self, scan: Scan, path: TreePath, edit tree: Tree) {
  claim tree.differs_only_on(old tree, scan.at)

  known = tree.known(path, scan.at)
  if path.room() < 0 or not known.is_folder or known.file_count > 0 { return }
  if @outermost_lacked(scan, path) is not none {
    _ = tree.apply(:delete(Delete { at: scan.at, path }))
  }
}

// The highest folder at or above that one in which the scan looked, and found no files. It's never
// the root.
fn Scans.outermost_lacked(self, scan: Scan, folder: TreePath) -> TreePath? {
  var depth = max(scan.path.depth(), 1)
  for file in @neighbors(scan, folder) {
    depth = max(depth, folder.shared_depth(file.parent()) + 1)
  }

  if depth <= folder.depth() { folder.ancestor(depth) } else { none }
}

fn Scans.record_removal(edit self, scan: Scan, folder: TreePath, edit tree: Tree) {
  @pending_removals.remove(scan.key(folder))
  tree.record_removal(folder, scan.at)
}

fn delete_files(scan: Scan, path: TreePath, edit tree: Tree, edit made: Corrections) {
  file_count = tree.known(path, scan.at).file_count
  if file_count == 0 { return }
  outcome = tree.apply(:delete(Delete { at: scan.at, path }))
  if outcome is :applied { made.deleted += file_count } else { made.stale += file_count }
}

// Deals with that gone file, or with a pair of twins that has to go first.
fn Scans.move(
  edit self,
  scan: Scan,
  path: TreePath,
  edit tree: Tree,
  edit made: Corrections,
  edit work: Work,
) {
  claim tree.differs_only_on(old tree, scan.at)

  size = @gone_file(scan, path).size
  pair = @closest_pair(scan, path, size, edit work) else {
    @delete_gone(scan, path, edit tree, edit made)
    return
  }

  // A file that's superseded is left alone, and the other one may still have a twin.
  source = tree.known(pair.from, scan.at)
  match pair.staleness(scan, source.is_stale, tree, edit work) {
    :from_superseded => {
      @gone.remove(scan.key(pair.from))
      made.stale += 1
    }
    :to_superseded => @create(scan, pair.to, edit tree, edit made)
    :renamed => {
      @forget_pair(scan, pair)
      made.stale += 2
    }
    :neither if source.file_size == size and not pair.from.overlaps(pair.to) => {
      _ = tree.apply(:move(Move { at: scan.at, from: pair.from, to: pair.to }))
      @forget_pair(scan, pair)
      made.moved += 1
    }
    :neither => {
      // It was in the way of this move or an earlier one. These two still come to no growth.
      @delete_gone(scan, pair.from, edit tree, edit made)
      @create(scan, pair.to, edit tree, edit made)
    }
  }
}

fn Scans.delete_gone(
  edit self,
  scan: Scan,
  path: TreePath,
  edit tree: Tree,
  edit made: Corrections,
) {
  @gone.remove(scan.key(path))
  known = tree.known(path, scan.at)
  if known.is_stale {
    made.stale += 1
  } else if known.file_size is not none {
    delete_files(scan, path, edit tree, edit made)
  }
}

fn Scans.create(edit self, scan: Scan, path: TreePath, edit tree: Tree, edit made: Corrections) {
  claim tree.differs_only_on(old tree, scan.at)

  Listed { size, is_new, .. } = @listed(scan, path)
  @files.remove(scan.key(path))
  if not is_new { return }

  outcome = tree.apply(:create(Write { at: scan.at, path, size }))
  if outcome is :applied { made.created += 1 } else { made.stale += 1 }
}
