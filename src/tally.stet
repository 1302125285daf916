// Puts each step's bytes down to one folder, which goes by its name at the end of the period. So
// growth follows a file or a folder that's later moved within the branch.
//
// It goes back through the steps, undoing each move, so it always knows where a path will end up.
import time { Date }
import ./changes { Amount, Item, Step }
import ./groups { Group }
import ./members { Taken, Taking }
import ./paths { TreePath }
import ./removals { Removals, Spot }
import ./shortlist { Place }

// A folder at the time that the tally has gone back to. If it's later deleted, or leaves the
// branch, then its subfolders share its place, since all that they gained goes with it.
data Folder { id: Int, spot: Spot, is_leaving: Bool = false }

// A name in one of those folders.
type Slot = (Int, Text)

pub type Tally {
  top: TreePath,
  pub readonly places: List<Place> = [Place { parent: shortlist.other, name: "" }],
  places_by_name: Map<(Size, Text), Size> = Map(),
  folders: Map<Slot, Folder> = Map(),
  folder_count: Int = 0,
  // Where the files end up that are going to be moved to another folder.
  files: Map<Slot, Spot> = Map(),
  removals: Removals = Removals.new(),
}

pub fn Tally.new(top: TreePath) -> Tally {
  var tally = Tally { top }
  _ = tally.branch_spot()  // It has a place even if nothing happened.
  tally
}

spec fn Tally.growth(self) -> Int { @places.sum(place => place.own.growth) }
spec fn Tally.moved(self) -> Int { @places.sum(place => place.own.moved) }

// Steps have to be added newest first.
pub fn Tally.add(edit self, date: Date, step: Step) {
  claim @growth() == (old self).growth() + step.amount().growth
  claim @moved() == (old self).moved() + step.amount().moved

  spot = @undo(step)
  @credit(spot.place, step.amount())
  @removals.add(spot, date, step.amount())
}

// Once every step has been added, this leaves only the changes that no group takes.
pub fn Tally.give_to(edit self, groups: [Group]) -> List<Taking> {
  Taken { takings, is_taken } = members.take_changes(edit @places, @top, groups)
  @removals.forget(is_taken)
  takings
}

// Makes one change of each sudden removal. The groups have to be given their share first.
pub fn Tally.merge_removals(edit self) { @removals.merge(edit @places) }

fn Tally.branch_spot(edit self) -> Spot {
  top = copy @top
  @folder(top.names()).spot
}

fn Tally.credit(edit self, place: Size, amount: Amount) {
  @places[place].own = @places[place].own.plus(amount)
}

pub fn Tally.path_of(self, place: Size) -> TreePath {
  var names = List<Str>(), at = place
  while at != shortlist.other {
    names.push(@places[at].name)
    at = @places[at].parent
  }

  paths.of_names(@top.names()[..@top.depth()] + names.reversed())
}

// Goes back to just before the step, and returns the spot that it counts for.
fn Tally.undo(edit self, step: Step) -> Spot {
  claim @growth() == (old self).growth() and @moved() == (old self).moved()

  match step {
    :grew(file, _) => {
      (parent, slot) = @locate(file)
      @files.get(slot) else parent.spot
    }
    :deleted(item) | :left(item) => @undo_leaving(item)
    :removed(folder) => {
      (parent, slot) = @locate(folder)
      var removed = @new_folder(parent, slot.1)
      if removed.spot.removal is none { removed.spot.removal = removed.id }
      @folders[slot] = removed
      removed.spot
    }
    :arrived(item) => {
      if item.folder is none { @take_file(item.path) } else { @take_folder(item.path).spot }
    }
    :rearranged(item, to) => @undo_move(item, to)
    :carried(_) => @branch_spot()
    :branch_ended => {
      @folders = Map()
      @files = Map()
      @branch_spot()
    }
  }
}

fn Tally.undo_leaving(edit self, item: Item) -> Spot {
  (parent, slot) = @locate(item.path)
  if item.folder is none {
    _ = @files.swap_remove(slot)  // That was a later file of the same name.
    return parent.spot
  }

  folder = Folder { ..@new_folder(parent, slot.1), is_leaving: true }
  @folders[slot] = folder
  folder.spot
}

fn Tally.undo_move(edit self, item: Item, to: TreePath) -> Spot {
  (parent, slot) = @locate(item.path)
  if item.folder is none {
    spot = @take_file(to)

    // Programs often save by renaming a temporary file, and those needn't be remembered.
    if spot == parent.spot { _ = @files.swap_remove(slot) } else { @files[slot] = spot }
    return spot
  }

  folder = @take_folder(to)
  @folders[slot] = folder
  folder.spot
}

fn Tally.take_file(edit self, path: TreePath) -> Spot {
  (parent, slot) = @locate(path)
  @files.swap_remove(slot) else parent.spot
}

fn Tally.take_folder(edit self, path: TreePath) -> Folder {
  (parent, slot) = @locate(path)
  @folders.swap_remove(slot) else @new_folder(parent, slot.1)
}

fn Tally.locate(edit self, path: TreePath) -> (Folder, Slot) {
  names = path.names()
  parent = @folder(names[..names.size - 1])
  (parent, (parent.id, names[names.size - 1]))
}

fn Tally.folder(edit self, names: [Str]) -> Folder {
  claim @growth() == (old self).growth() and @moved() == (old self).moved()

  var folder = Folder { id: 0, spot: Spot { place: shortlist.other } }
  for name in names[@top.depth()..] {
    slot: Slot = (folder.id, name)
    if @folders.get(slot) is some(known) {
      folder = known
    } else {
      folder = @new_folder(folder, name)
      @folders[slot] = folder
    }
  }

  folder
}

fn Tally.new_folder(edit self, parent: Folder, name: Str) -> Folder {
  @folder_count += 1
  if parent.is_leaving { return Folder { ..parent, id: @folder_count } }

  above = parent.spot.place
  place = @places_by_name.get_or_insert((above, name), @places.size)
  if place == @places.size { @places.push(Place { parent: above, name }) }
  Folder { id: @folder_count, spot: Spot { ..parent.spot, place } }
}
