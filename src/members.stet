// Finds the groups' members among the places of a tally, and gives them their changes.
import ./changes { Amount }
import ./groups { Group }
import ./paths { TreePath }
import ./shortlist { Place, Share, TakenOut, branch_place }
import ./wildcards { Wildcard }

// What a group took, and its members for which that isn't nothing.
pub data Taking { name: Text, amount: Amount = Amount {}, members: List<Share> = [] }

pub spec fn Taking.adds_up(self) -> Bool {
  @members.sum(share => share.amount.growth) == @amount.growth
    and @members.sum(share => share.amount.moved) == @amount.moved
}

// What each group took, and whether each place has a member at or above it.
pub data Taken { takings: List<Taking>, is_taken: List<Bool> }

// Takes each change that has a member at or above it out of `places`, and gives it to the nearest.
pub fn take_changes(edit places: List<Place>, top: TreePath, groups: [Group]) -> Taken {
  claim result.takings.size == groups.size and every taking in result.takings { taking.adds_up() }
  claim if groups.is_empty() { places == old places }

  // No byte is counted twice, or lost.
  claim result.takings.sum(taking => taking.amount.growth) + places.sum(place => place.own.growth)
    == (old places).sum(place => place.own.growth)
  claim result.takings.sum(taking => taking.amount.moved) + places.sum(place => place.own.moved)
    == (old places).sum(place => place.own.moved)

  if groups.is_empty() {
    return Taken { takings: [], is_taken: List.filled(places.size, false) }
  }

  group_of = find(places, top, groups)
  TakenOut { shares, is_taken } =
    shortlist.take_out(edit places, group_of.map(group => group is not none))
  var takings = groups.map(group => Taking { name: group.name })
  for place in branch_place..shares.size {
    invariant takings.size == groups.size and every taking in takings { taking.adds_up() }
    invariant takings.sum(taking => taking.amount.growth)
      == shares[branch_place..place].sum(share => share.growth)
    invariant takings.sum(taking => taking.amount.moved)
      == shares[branch_place..place].sum(share => share.moved)

    amount = shares[place]
    if group_of[place] is some(group) and amount != Amount {} {
      edit taking = takings[group]
      taking.amount = taking.amount.plus(amount)
      taking.members.push(Share { place, amount })
    }
  }

  Taken { takings, is_taken }
}

// For each place that's a member, the position of its group. `top` is the branch's path. A member
// of several groups is in the first.
fn find(places: [Place], top: TreePath, groups: [Group]) -> List<Size?> {
  var group_of = List<Size?>.filled(places.size, none)
  var children = List.filled(places.size, List<Size>())
  for place in branch_place..places.size { children[places[place].parent].push(place) }

  for position, group in groups {
    for pattern in group.patterns {
      for place in matching(places, children, top, pattern) {
        if group_of[place] is none { group_of[place] = position }
      }
    }
  }

  group_of
}

// The places beneath the branch whose whole paths match. It goes down a name at a time, so it never
// looks inside a folder that the pattern doesn't lead through.
fn matching(
  places: [Place],
  children: [List<Size>],
  top: TreePath,
  pattern: TreePath,
) -> List<Size> {
  if pattern.depth() <= top.depth() { return [] }

  wildcards = pattern.names().map(name => Wildcard(name))
  for depth, name in top.names() {
    if not wildcards[depth].matches(name) { return [] }
  }

  var found: List<Size> = [branch_place]
  for wildcard in wildcards[top.depth() + 1..] {
    for parent in replace(edit found, []) {
      for child in children[parent] {
        if wildcard.matches(places[child].name) { found.push(child) }
      }
    }
  }

  found
}
