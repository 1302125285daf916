// What events did to the tree, and how that looks from inside one branch. This is where growth is
// told from moving. Here and elsewhere, `top` is the branch's path.
//
// The code has three words for a folder's end, though README.md calls the first two deletions.
// - It's *deleted* if it goes with files in it. That one change has all of its loss.
// - It's *removed* if it goes once it's empty, as an event reports or a listing finds. Its loss is
//   in earlier changes, and this only marks that any later folder at its path is another.
// - The branch that's asked about has *ended* if it or a folder above it is deleted or removed, or
//   if it's moved away. The journal doesn't record that, and a walk works it out.
import ./paths { TreePath }
import ./tree { FolderId }

// A file, or a whole folder, and its size at the time.
pub data Item { path: TreePath, folder: FolderId?, bytes: i128 }

pub type Change =
  | grew(file: TreePath, by: i128)
  | deleted(Item)
  | moved(item: Item, to: TreePath)
  | removed(folder: TreePath)

// A change as one branch sees it.
pub type Step =
  | grew(file: TreePath, by: i128)
  | deleted(Item)
  | removed(folder: TreePath)
  | arrived(Item)
  | left(Item)
  | rearranged(item: Item, to: TreePath)
  | carried(bytes: i128)  // The branch itself came or went, perhaps inside a larger folder.
  | branch_ended          // The steps after this are in other folders than the steps before it.

spec fn Step.is_within(self, top: TreePath) -> Bool {
  match self {
    :grew(path, _) | :removed(path) => top.contains(path)
    :deleted(item) | :arrived(item) | :left(item) => top.contains(item.path)
    :rearranged(item, to) => top.contains(item.path) and top.contains(to)
    :carried(_) | :branch_ended => true
  }
}

// Returns none if the change did nothing in the branch, or moved all of it, which `carried` counts.
// The deletion of a folder above the branch has to be narrowed to the branch first.
pub fn Change.seen_from(self, top: TreePath) -> Step? {
  // A move is never growth for any folder, and nothing at all for one that holds both of its ends.
  claim if self is :moved(_, _) and result is some(step) { step.amount().growth == 0 }
  claim if self is :moved(item, to) and top.is_above(item.path) and top.is_above(to) {
    result is some(step) and step.amount() == Amount {}
  }

  // A file's growth counts in full for the folders above it, and for no others.
  claim if self is :grew(file, by) {
    if top.is_above(file) {
      result is some(step) and step.amount() == Amount { growth: by }
    } else {
      result is none
    }
  }

  // So does a deletion, and a move across the branch's edge counts in full as moved.
  claim if self is :deleted(item) and top.is_above(item.path) {
    result is some(step) and step.amount().growth == -item.bytes and step.amount().moved == 0
  }

  claim if self is :moved(item, to) and top.is_above(item.path) != top.is_above(to) {
    result is some(step)
      and step.amount().moved == if top.is_above(to) { item.bytes } else { -item.bytes }
  }

  claim if result is some(step) { step.is_within(top) }

  match self {
    :grew(file, by) => if top.is_above(file) { :grew(file, by) } else { none }
    :deleted(item) => {
      is_whole_branch = item.path == top and item.folder is not none
      if is_whole_branch or top.is_above(item.path) { :deleted(item) } else { none }
    }
    :removed(folder) => if top.is_above(folder) { :removed(folder) } else { none }
    :moved(item, to) => match (top.is_above(item.path), top.is_above(to)) {
      (true, true) => :rearranged(item, to)
      (true, false) => :left(item)
      (false, true) => :arrived(Item { ..item, path: to })
      (false, false) => none
    }
  }
}

// Whether this deletes or removes the branch or a folder above it, whatever the branch held.
pub fn Change.deletes_or_removes(self, top: TreePath) -> Bool {
  match self {
    :deleted(item) => item.folder is not none and item.path.contains(top)
    :removed(folder) => folder.contains(top)
    :grew(_, _) | :moved(_, _) => false
  }
}

// Whether this moves the branch or a folder above it, away or into place.
pub fn Change.moves(self, top: TreePath) -> Bool {
  self is :moved(item, to) and (item.path.contains(top) or to.contains(top))
}

// What the branch gained by being moved itself. Returns none if it was a folder above it that was
// moved, since a move doesn't record the size of each folder inside it.
pub fn Change.carried(self, top: TreePath) -> i128? {
  :moved(item, to) = self else return 0
  if item.folder is none { return 0 }
  if item.path.is_above(top) or to.is_above(top) { return none }
  if item.path == top { -item.bytes } else if to == top { item.bytes } else { 0 }
}

// The bytes that came into a branch from a far folder, less those that went there.
pub data Transfer { path: TreePath, moved: i128 }

// Returns none unless this is a move with just one of its ends beneath the branch. The far folder
// is the other end, or for a file the folder that's directly above that.
pub fn Change.crossing(self, top: TreePath) -> Transfer? {
  // A crossing counts for just what it adds to the branch's `moved`, and no such move is missed.
  claim (result is not none) == (@seen_from(top) is some(:arrived(_) | :left(_)))
  claim if result is some(transfer) {
    @seen_from(top) is some(step) and transfer.moved == step.amount().moved
  }

  claim if self is :moved(item, to) and result is some(transfer) {
    [item.path, to].any(end => {
      not top.is_above(end)
        and transfer.path == if item.folder is none { end.parent() } else { end }
    })
  }

  :moved(item, to) = self else return none
  is_arrival = top.is_above(to)
  if is_arrival == top.is_above(item.path) { return none }

  far_end = if is_arrival { item.path } else { to }
  Transfer {
    path: if item.folder is none { far_end.parent() } else { far_end },
    moved: if is_arrival { item.bytes } else { -item.bytes },
  }
}

// A step says nothing of where something came from, or of where it went. Only `crossing` does.
pub proof fn far_end_is_hidden(top: TreePath, item: Item, far: TreePath, other_far: TreePath) {
  require top.is_above(item.path), not top.contains(far), not top.contains(other_far)

  claim Change.moved(item, far).seen_from(top) == Change.moved(item, other_far).seen_from(top)
  claim Change.moved(Item { ..item, path: far }, item.path).seen_from(top)
    == Change.moved(Item { ..item, path: other_far }, item.path).seen_from(top)
}

// A change in size. `growth` is what was written less what was deleted, and `moved` is what came
// into the branch less what left it.
pub data Amount { growth: i128 = 0, moved: i128 = 0 }

pub fn Amount.plus(self, other: Amount) -> Amount {
  Amount { growth: @growth + other.growth, moved: @moved + other.moved }
}

pub fn Amount.minus(self, other: Amount) -> Amount {
  Amount { growth: @growth - other.growth, moved: @moved - other.moved }
}

// Shrinking explains as much as growing does.
pub fn Amount.weight(self) -> i128 { @growth.abs() + @moved.abs() }

pub fn Amount.net(self) -> i128 { @growth + @moved }

pub fn Step.amount(self) -> Amount {
  match self {
    :grew(_, by) => Amount { growth: by }
    :deleted(item) => Amount { growth: -item.bytes }
    :arrived(item) => Amount { moved: item.bytes }
    :left(item) => Amount { moved: -item.bytes }
    :removed(_) | :rearranged(_, _) | :branch_ended => Amount {}
    :carried(bytes) => Amount { moved: bytes }
  }
}
