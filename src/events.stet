// What agents report.
import json { Json }
import ./paths { TreePath }
import ./totals { FileSize }

pub type BelowRoot = TreePath where not it.is_root(), "can't be the root"

// A creation and a resize both give the file's whole size, so either makes up for a missed event.
pub data Write { at: Moment, path: BelowRoot, size: FileSize }

// These two apply to a file or to a whole folder.
pub data Delete { at: Moment, path: BelowRoot }

pub data Move { at: Moment, from: TreePath, to: TreePath }
  where not from.overlaps(to), "a move's paths can't be the same, or one inside the other"

pub type Event = create(Write) | resize(Write) | delete(Delete) | move(Move)
pub Event is Json { tag = :member("type") }

pub fn Event.at(self) -> Moment {
  match self {
    :create(write) | :resize(write) => write.at
    :delete(delete) => delete.at
    :move(move) => move.at
  }
}

pub fn Event.name_count(self) -> Int {
  match self {
    :create(write) | :resize(write) => write.path.depth()
    :delete(delete) => delete.path.depth()
    :move(move) => move.from.depth() + move.to.depth()
  }
}

// An event is `stale` if something newer is known of its path, and a move is `missing` if there's
// nothing to move. Neither changes anything.
pub type Outcome = applied | stale | missing
