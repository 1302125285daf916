// Why a folder's size differs between two dates.
import time { Date }
import ./access { Branch }
import ./changes { Amount }
import ./history { History }
import ./paths { TreePath }
import ./shortlist
import ./tally { Tally }

// A folder's amount leaves out that of any listed folder beneath it.
pub data Cause { path: TreePath, amount: Amount }

// `causes` and `other` add up to `whole`, and that's the difference between the two sizes.
pub data Explanation {
  bytes_before: i128,
  bytes_after: i128,
  whole: Amount,
  causes: List<Cause>,
  other: Amount,
}

// Returns none if the branch held no files on either date, and nothing happened in it between them.
pub fn explain(
  history: History,
  branch: Branch,
  from: Date,
  to: Date,
  limit: Size,
) -> Explanation? {
  require from <= to

  // A difference is always put down to some folder.
  claim if result is some(found) and found.whole != Amount {} and limit > 0 {
    not found.causes.is_empty()
  }

  // The list and `other` add up to the whole, and that's the difference between the two sizes.
  claim if result is some(found) {
    found.causes.sum(cause => cause.amount.growth) + found.other.growth == found.whole.growth
      and found.causes.sum(cause => cause.amount.moved) + found.other.moved == found.whole.moved
      and found.whole.growth + found.whole.moved == found.bytes_after - found.bytes_before
  }

  claim if result is some(found) { found.causes.size <= limit }

  var tally = Tally(branch.path), has_changed = false
  history.each_step_back(branch, from, to, step => {
    tally.add(step)
    has_changed = true
  })

  // The sizes are kept apart from the journal, so each is a check on the other.
  (before, after) = (history.total(branch, from), history.total(branch, to))
  whole = shortlist.total(tally.places)
  if whole.net() != after.bytes - before.bytes { panic("the journal doesn't match the totals") }
  if before.files == 0 and after.files == 0 and not has_changed { return none }

  chosen = shortlist.of(tally.places, limit)
  causes =
    chosen.listed.map(share => Cause { path: tally.path_of(share.place), amount: share.amount })
  Explanation {
    bytes_before: before.bytes,
    bytes_after: after.bytes,
    whole,
    causes,
    other: chosen.other,
  }
}
