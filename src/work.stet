// Counts the work that a step of a listing has done. That bounds both the number of rows that the
// step reads or writes, and their size.
import ./paths { TreePath }

pub type Work { pub readonly units: Int = 0 }

pub fn Work.new() -> Work { Work {} }

// A path was looked at, and may have been corrected.
pub fn Work.count_path(edit self, path: TreePath) {
  @units += 4 + path.depth() + path.prefix.size / 32
}

// One name of a path was looked up.
pub fn Work.count_step_down(edit self) { @units += 1 }

// The parent of a folder with that name was found, which takes two lookups.
pub fn Work.count_step_up(edit self, name: Str) { @units += 2 + name.size / 32 }
