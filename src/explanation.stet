// Why a folder's size differs between two dates.
import time { Date }
import ./access { Branch }
import ./changes { Amount }
import ./history { History }
import ./paths { TreePath }
import ./shortlist
import ./tally { Tally }

// A folder's amount leaves out that of any listed folder beneath it.
pub data Cause { path: TreePath, amount: Amount }

// `causes` and `other` add up to `whole`, and that's the difference between the two sizes.
pub data Explanation {
  bytes_before: i128,
  bytes_after: i128,
  whole: Amount,
  causes: List<Cause>,
  other: Amount,
}

// Returns none if the branch held no files at any time between the two dates.
pub fn explain(
  history: History,
  branch: Branch,
  from: Date,
  to: Date,
  limit: Size,
) -> Explanation? {
  require from <= to

  // A difference is always put down to some folder.
  claim if result is some(found) and found.whole != Amount {} and limit > 0 {
    not found.causes.is_empty()
  }

  var tally = Tally(branch.path), was_carried = false, has_changed = false
  history.each_step_back(branch, from, to, step => {
    tally.add(step)
    if step is :carried { was_carried = true } else { has_changed = true }
  })

  (before, after) = (history.total(branch, from), history.total(branch, to))
  if before.files == 0 and after.files == 0 and not has_changed { return none }

  // The sizes are kept apart from the journal, so each is a check on the other.
  recorded = shortlist.total(tally.places)
  carried = after.bytes - before.bytes - recorded.growth - recorded.moved
  if carried != 0 and not was_carried { panic("the journal doesn't match the totals") }
  tally.add_carried(carried)

  chosen = shortlist.of(tally.places, limit)
  causes =
    chosen.listed.map(share => Cause { path: tally.path_of(share.place), amount: share.amount })
  Explanation {
    bytes_before: before.bytes,
    bytes_after: after.bytes,
    whole: shortlist.total(tally.places),
    causes,
    other: chosen.other,
  }
}
