// Why a folder's size differs between two dates.
import time { Date }
import ./access { Branch }
import ./changes { Amount, Transfer }
import ./groups { Group }
import ./history { History }
import ./paths { TreePath }
import ./shortlist
import ./tally { Tally }
import ./transfers { FarFolders }

// A folder's amount leaves out that of any listed folder or member beneath it.
pub data Cause { path: TreePath, amount: Amount }

pub data GroupLine { name: Text, amount: Amount }

// `causes`, `groups` and `other` add up to `whole`, and that's the difference between the two
// sizes. `transfers` and `other_moved` share out what moved a second time, by its far folders.
pub data Explanation {
  bytes_before: i128,
  bytes_after: i128,
  whole: Amount,
  causes: List<Cause>,
  groups: List<GroupLine>,
  other: Amount,
  transfers: List<Transfer>,
  other_moved: i128,
}

// Returns none if the branch held no files on either date, and nothing happened in it between them.
// The groups have to be in order of name.
pub fn explain(
  history: History,
  branch: Branch,
  from: Date,
  to: Date,
  limit: Size,
  groups: [Group] = [],
) -> Explanation? {
  require from <= to

  // Whatever difference the groups leave is put down to some folder.
  claim if result is some(found) and found.causes.is_empty() and limit > 0 {
    found.other == Amount {}
  }

  claim if result is some(found) { found.groups.size <= groups.size }

  // The lists and `other` add up to the whole, and that's the difference between the two sizes.
  claim if result is some(found) {
    found.causes.sum(cause => cause.amount.growth)
          + found.groups.sum(line => line.amount.growth)
          + found.other.growth
        == found.whole.growth
      and found.causes.sum(cause => cause.amount.moved)
          + found.groups.sum(line => line.amount.moved)
          + found.other.moved
        == found.whole.moved
      and found.whole.growth + found.whole.moved == found.bytes_after - found.bytes_before
  }

  claim if result is some(found) { found.causes.size <= limit }

  // What moved is all accounted for, and no folder is named that the caller may not be told of.
  claim if result is some(found) {
    found.transfers.sum(transfer => transfer.moved) + found.other_moved == found.whole.moved
      and found.transfers.size <= limit
  }

  claim if result is some(found) {
    every transfer in found.transfers { transfer.moved != 0 and branch.may_name(transfer.path) }
  }

  var period = try tally_up(history, branch, from, to, wants_far_folders: true)
  var lines = period.tally.give_to(groups)
    .map(taking => GroupLine { name: taking.name, amount: taking.amount })
  lines.retain(line => line.amount != Amount {})
  lines.sort_by(line => -line.amount.weight())
  period.tally.merge_removals()

  prove lines.sum(line => line.amount.growth) + period.tally.places.sum(place => place.own.growth)
    == period.whole.growth
  prove lines.sum(line => line.amount.moved) + period.tally.places.sum(place => place.own.moved)
    == period.whole.moved

  chosen = shortlist.of(period.tally.places, limit)
  causes = chosen.listed.map(share => Cause {
    path: period.tally.path_of(share.place),
    amount: share.amount,
  })

  prove causes.sum(cause => cause.amount.growth) == chosen.listed.sum(share => share.amount.growth)
  prove causes.sum(cause => cause.amount.moved) == chosen.listed.sum(share => share.amount.moved)

  largest = period.far_folders.largest(limit)
  Explanation {
    bytes_before: period.bytes_before,
    bytes_after: period.bytes_after,
    whole: period.whole,
    causes,
    groups: lines,
    other: chosen.other,
    transfers: largest,
    other_moved: period.whole.moved - largest.sum(transfer => transfer.moved),
  }
}

// `members` and `other` add up to `whole`, which is the group's line.
pub data GroupExplanation { whole: Amount, members: List<Cause> = [], other: Amount = Amount {} }

spec fn GroupExplanation.growth(self) -> Int {
  @members.sum(member => member.amount.growth) + @other.growth
}

spec fn GroupExplanation.moved(self) -> Int {
  @members.sum(member => member.amount.moved) + @other.moved
}

// Returns none if the group has no member to list, and likewise if there's no such group. The
// others are needed too, since they may take its folders.
pub fn explain_group(
  history: History,
  branch: Branch,
  from: Date,
  to: Date,
  limit: Size,
  groups: [Group],
  name: Str,
) -> GroupExplanation? {
  require from <= to
  claim if result is some(found) {
    found.members.size <= limit
      and found.growth() == found.whole.growth
      and found.moved() == found.whole.moved
  }

  var period = try tally_up(history, branch, from, to, wants_far_folders: false)
  takings = period.tally.give_to(groups)
  taking = try takings.first_where(each => each.name == name and not each.members.is_empty())

  // There may be millions of members, with long paths, so only the best so far are kept.
  var found = GroupExplanation { whole: taking.amount }
  for at, share in taking.members {
    invariant found.growth() == taking.members[..at].sum(each => each.amount.growth)
    invariant found.moved() == taking.members[..at].sum(each => each.amount.moved)

    found.add(Cause { path: period.tally.path_of(share.place), amount: share.amount }, limit)
  }

  found
}

fn GroupExplanation.add(edit self, take member: Cause, limit: Size) {
  at = @members.partition_point(listed => listed.outranks(member))
  @members.insert(at, member)
  if @members.size > limit { @other = @other.plus(@members.remove(limit).amount) }
}

fn Cause.outranks(self, other: Cause) -> Bool {
  if @amount.weight() != other.amount.weight() { return @amount.weight() > other.amount.weight() }
  @path.sorts_before(other.path)
}

// What happened in a branch between two dates.
data Period {
  tally: Tally,
  far_folders: FarFolders,
  bytes_before: i128,
  bytes_after: i128,
  whole: Amount,
}

fn tally_up(
  history: History,
  branch: Branch,
  from: Date,
  to: Date,
  wants_far_folders: Bool,
) -> Period? {
  claim if result is some(period) {
    period.whole.growth == period.tally.places.sum(place => place.own.growth)
      and period.whole.moved == period.tally.places.sum(place => place.own.moved)
      and period.whole.net() == period.bytes_after - period.bytes_before
  }

  claim if result is some(period) {
    every far, _ in period.far_folders.moved { branch.may_name(far) }
  }

  var tally = Tally(branch.path), far_folders = FarFolders.new(), has_changed = false
  history.each_step_back(
    branch,
    from,
    to,
    (date, step) => {
      tally.add(date, step)
      if step is not :removed(_) | :branch_ended { has_changed = true }
    },
    crossing => {
      if wants_far_folders { far_folders.add(crossing) }
    },
  )

  // The sizes are kept apart from the journal, so each is a check on the other.
  (before, after) = (history.total(branch, from), history.total(branch, to))
  whole = shortlist.total(tally.places)
  if whole.net() != after.bytes - before.bytes { panic("the journal doesn't match the totals") }
  if before.files == 0 and after.files == 0 and not has_changed { return none }

  Period { tally, far_folders, bytes_before: before.bytes, bytes_after: after.bytes, whole }
}
