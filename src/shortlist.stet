// Chooses the few folders that best explain a change, and shares the bytes out among them.
import ./changes { Amount }
import ./churn { Churn }

// A folder, and what's put down to it and not to any of its subfolders.
pub data Place { parent: Size, name: Text, own: Amount = Amount {} }

// Places make a tree, in which a parent comes before its children. The first is above the branch,
// and its share is whatever the listed folders don't explain. The second is the branch.
pub const other = 0
pub const branch_place = 1

pub fn is_tree(places: [Place]) -> Bool {
  places.size > 0 and every at in 1..places.size { places[at].parent < at }
}

pub data Share { place: Size, amount: Amount }
pub data Shortlist { listed: List<Share>, other: Amount }

spec fn Shortlist.flags(self, places: [Place]) -> List<Bool> {
  range_list(0, places.size).map(at => @listed.any(share => share.place == at))
}

// Lists up to `limit` folders, the largest change first.
pub fn of(places: [Place], limit: Size) -> Shortlist {
  require is_tree(places) and places.size > branch_place
  claim result.listed.size <= limit

  // `other` is only left with everything if that comes to nothing.
  claim if limit > 0 and result.listed.is_empty() { result.other == Amount {} }

  // No byte is counted twice, or lost, and no moved byte is turned into growth.
  claim result.listed.sum(share => share.amount.growth) + result.other.growth
    == places.sum(place => place.own.growth)
  claim result.listed.sum(share => share.amount.moved) + result.other.moved
    == places.sum(place => place.own.moved)

  // No folder is listed twice, and each has just the bytes of which it's the nearest listed holder.
  claim every share in result.listed { result.listed.count(each => each.place == share.place) == 1 }
  claim every share in result.listed {
    share.amount.growth == growth_held(places, result.flags(places), share.place, places.size)
      and share.amount.moved == moved_held(places, result.flags(places), share.place, places.size)
  }

  is_listed = choose(places, limit)
  shares = share_out(places, is_listed)

  var listed = List<Share>()
  for place in 1..places.size {
    invariant listed.size <= is_listed[..place].count(is_chosen => is_chosen)
    invariant every share in listed {
      1 <= share.place < place and share.amount == shares[share.place]
    }

    invariant every at in 1..places.size {
      listed.count(each => each.place == at) == if at < place and is_listed[at] { 1 } else { 0 }
    }

    invariant listed.is_empty() == not is_listed[branch_place..place].has(true)
    invariant listed.sum(share => share.amount.growth) + shares[other].growth
      == shares[..place].sum(share => share.growth)
    invariant listed.sum(share => share.amount.moved) + shares[other].moved
      == shares[..place].sum(share => share.moved)

    if is_listed[place] { listed.push(Share { place, amount: shares[place] }) }
  }

  // This step spares the prover a long search.
  prove if limit > 0 and listed.is_empty() { shares[other] == Amount {} }

  listed.sort_by(share => -share.amount.weight())
  chosen = Shortlist { listed, other: shares[other] }
  prove every at in 1..places.size { chosen.flags(places)[at] == is_listed[at] }
  prove chosen.flags(places) == is_listed
  chosen
}

fn choose(places: [Place], limit: Size) -> List<Bool> {
  proved require is_tree(places) and places.size > branch_place
  claim result.size == places.size and result.count(is_listed => is_listed) <= limit
  claim not result[other]
  claim limit == 0 or result[branch_place..].has(true) or total(places) == Amount {}

  churn = Churn(places)
  var is_listed = most_specific(places, contenders(places, churn, limit), limit)

  // A folder that stood out still holds the churn that's beneath it, which may leave it nothing.
  shares = share_out(places, is_listed)
  for place in branch_place..places.size {
    if shares[place] == Amount {} { is_listed[place] = false }
  }

  // It can be that too many folders stand out at one threshold, and none at the next.
  if limit > 0 and not is_listed[branch_place..].has(true) and total(places) != Amount {} {
    is_listed = List.filled(places.size, false)
    is_listed[main_cause(places, churn)] = true
  }

  is_listed
}

pub fn total(places: [Place]) -> Amount {
  Amount {
    growth: places.sum(place => place.own.growth),
    moved: places.sum(place => place.own.moved),
  }
}

// The folder that changed most in the same direction as the branch, counting its subfolders. Of
// two that tie, it's never the one above. It's never beneath a churning folder either.
fn main_cause(places: [Place], churn: Churn) -> Size {
  proved require places.size > branch_place
  claim branch_place <= result < places.size

  whole = total(places)
  var gains = places.map(
    place => place.own.growth * whole.growth.sign() + place.own.moved * whole.moved.sign()
  )
  for place in reverse branch_place..places.size { gains[places[place].parent] += gains[place] }

  is_covered = churn.covers(places)
  var best: Size = branch_place
  for place in branch_place..places.size {
    if gains[place] >= gains[best] and not is_covered[place] { best = place }
  }

  best
}

// The amount that a place is ranked by. One that's kept is listed however small that is.
data Contender { amount: Amount, is_kept: Bool = false }

// Churn is ranked as one change. But while that would leave places over, the folders that have a
// place keep it, and the outermost churn is opened up to fill the rest.
fn contenders(places: [Place], take churn: Churn, limit: Size) -> List<Contender> {
  churn.open(branch_place)  // There's nothing outside it to make room for.

  var amounts = churn.fold(places), is_kept = List.filled(places.size, false)
  while amounts.count(amount => amount != Amount {}) < limit {
    closed = churn.outermost(places)
    if closed.is_empty() { break }
    for place in closed { churn.open(place) }
    is_kept = amounts.map(amount => amount != Amount {})
    amounts = churn.fold(places)
  }

  List.filled_by(places.size, at => Contender { amount: amounts[at], is_kept: is_kept[at] })
}

// Bisects for a low threshold at which few enough folders stand out. The lower it is, the more
// specific they are.
fn most_specific(places: [Place], ranked: [Contender], limit: Size) -> List<Bool> {
  claim result.size == places.size and result.count(is_listed => is_listed) <= limit
  claim result.get(other) != true

  var too_low: i128 = 0, high_enough = ranked.sum(each => each.amount.weight()) + 1
  var chosen = List.filled(places.size, false)
  while high_enough - too_low > 1 {
    threshold = (too_low + high_enough) / 2
    candidates = standing_out(places, ranked, threshold)
    if candidates.count(is_listed => is_listed) <= limit {
      high_enough = threshold
      chosen = candidates
    } else {
      too_low = threshold
    }
  }

  chosen
}

// A folder stands out if its change reaches the threshold without the help of any subfolder that
// stands out itself. So a parent is only named for a change that's spread over its children.
fn standing_out(places: [Place], ranked: [Contender], threshold: i128) -> List<Bool> {
  var unexplained = ranked.map(each => each.amount), is_listed = List.filled(places.size, false)
  for place in reverse 1..places.size {
    needed = if ranked[place].is_kept { 1 } else { threshold }
    if unexplained[place].weight() >= needed {
      is_listed[place] = true
    } else {
      parent = places[place].parent
      unexplained[parent] = unexplained[parent].plus(unexplained[place])
    }
  }

  is_listed
}

// The nearest listed folder at or above a place, or else `other`.
spec fn holder_of(places: [Place], is_listed: [Bool], at: Int) -> Int {
  decreases max(at, 0)

  place = places.get(at) else return other
  if is_listed.get(at) == true { return at }
  if place.parent < at { holder_of(places, is_listed, place.parent) } else { other }
}

spec fn growth_held(places: [Place], is_listed: [Bool], holder: Int, count: Int) -> Int {
  range_list(0, count).sum(at => {
    if holder_of(places, is_listed, at) == holder { places.get(at)?.own.growth else 0 } else { 0 }
  })
}

spec fn moved_held(places: [Place], is_listed: [Bool], holder: Int, count: Int) -> Int {
  range_list(0, count).sum(at => {
    if holder_of(places, is_listed, at) == holder { places.get(at)?.own.moved else 0 } else { 0 }
  })
}

fn share_out(places: [Place], is_listed: [Bool]) -> List<Amount> {
  proved require is_tree(places) and is_listed.size == places.size
  claim result.size == places.size

  // Each place has one holder, and its bytes are in that share alone.
  claim every holder, share in result {
    share.growth == growth_held(places, is_listed, holder, places.size)
      and share.moved == moved_held(places, is_listed, holder, places.size)
  }

  claim every at in 1..places.size { is_listed[at] or result[at] == Amount {} }
  claim result.sum(share => share.growth) == places.sum(place => place.own.growth)
  claim result.sum(share => share.moved) == places.sum(place => place.own.moved)

  var holders = List<Size>(), shares = List.filled(places.size, Amount {})
  for at, place in places {
    invariant holders.size == at and shares.size == places.size
    invariant every done in 0..at {
      holders[done] == holder_of(places, is_listed, done)
        and holders[done] <= done
        and (holders[done] == other or is_listed[holders[done]])
    }

    invariant every each, share in shares {
      share.growth == growth_held(places, is_listed, each, at)
        and share.moved == moved_held(places, is_listed, each, at)
    }

    invariant every each in 1..places.size { is_listed[each] or shares[each] == Amount {} }

    holder = if at == other or is_listed[at] { at } else { holders[place.parent] }
    holders.push(holder)
    shares[holder] = shares[holder].plus(place.own)
  }

  shares
}

// For each place, what it took, and whether it has a taker at or above it.
pub data TakenOut { shares: List<Amount>, is_taken: List<Bool> }

// Shares the bytes out among the takers, and leaves in `places` only those that none of them holds.
pub fn take_out(edit places: List<Place>, is_taker: [Bool]) -> TakenOut {
  require is_tree(places) and is_taker.size == places.size and not is_taker[other]
  claim result.shares.size == places.size and places.size == (old places).size

  // A taker gets the bytes of which it's the nearest holder, and those are just the ones that go.
  claim every at in 1..places.size { is_taker[at] or result.shares[at] == Amount {} }
  claim every holder, share in result.shares {
    share.growth == growth_held(old places, is_taker, holder, places.size)
      and share.moved == moved_held(old places, is_taker, holder, places.size)
  }

  claim every at, place in old places {
    is_left = holder_of(old places, is_taker, at) == other
    places[at] == Place { ..place, own: if is_left { place.own } else { Amount {} } }
  }

  claim result.is_taken.size == places.size and every at, is_taken in result.is_taken {
    is_taken == (holder_of(old places, is_taker, at) != other)
  }

  claim result.shares[branch_place..].sum(share => share.growth)
      + places.sum(place => place.own.growth)
    == (old places).sum(place => place.own.growth)
  claim result.shares[branch_place..].sum(share => share.moved)
      + places.sum(place => place.own.moved)
    == (old places).sum(place => place.own.moved)

  shares = share_out(places, is_taker)
  var is_taken = copy is_taker
  for at in branch_place..places.size {
    invariant places.size == (old places).size and is_taken.size == places.size
    invariant every done in 0..at {
      is_taken[done] == (holder_of(old places, is_taker, done) != other)
    }

    invariant every each in at..places.size { is_taken[each] == is_taker[each] }
    invariant every each, place in old places {
      places[each]
        == Place { ..place, own: if each < at and is_taken[each] { Amount {} } else { place.own } }
    }

    invariant places[..at].sum(place => place.own.growth)
      == growth_held(old places, is_taker, other, at)
    invariant places[..at].sum(place => place.own.moved)
      == moved_held(old places, is_taker, other, at)

    if is_taken[places[at].parent] { is_taken[at] = true }
    if is_taken[at] { places[at].own = Amount {} }
  }

  TakenOut { shares, is_taken }
}
