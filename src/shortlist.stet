// Chooses the few folders that best explain a change, and shares the bytes out among them.
import ./changes { Amount }

// A folder, and what's put down to it and not to any of its subfolders.
pub data Place { parent: Size, name: Text, own: Amount = Amount {} }

// Places make a tree, in which a parent comes before its children. The first is above the branch,
// and its share is whatever the listed folders don't explain.
pub const other = 0

pub data Share { place: Size, amount: Amount }
pub data Shortlist { listed: List<Share>, other: Amount }

// Lists up to `limit` folders, the largest change first.
pub fn of(places: [Place], limit: Size) -> Shortlist {
  is_listed = choose(places, limit)
  shares = share_out(places, is_listed)

  var listed = List<Share>()
  for place in 1..places.size {
    if is_listed[place] { listed.push(Share { place, amount: shares[place] }) }
  }

  listed.sort_by(share => -weight(share.amount))
  Shortlist { listed, other: shares[other] }
}

// Shrinking explains as much as growing does.
fn weight(amount: Amount) -> i128 { amount.growth.abs() + amount.moved.abs() }

// Bisects for a low threshold at which few enough folders stand out. The lower it is, the more
// specific they are.
fn choose(places: [Place], limit: Size) -> List<Bool> {
  var too_low: i128 = 0, high_enough = places.sum(place => weight(place.own)) + 1
  var chosen = List.filled(places.size, false)
  while high_enough - too_low > 1 {
    threshold = (too_low + high_enough) / 2
    candidates = standing_out(places, threshold)
    if candidates.count(is_listed => is_listed) <= limit {
      high_enough = threshold
      chosen = candidates
    } else {
      too_low = threshold
    }
  }

  chosen
}

// A folder stands out if its change reaches the threshold without the help of any subfolder that
// stands out itself. So a parent is only named for a change that's spread over its children.
fn standing_out(places: [Place], threshold: i128) -> List<Bool> {
  var unexplained = places.map(place => place.own), is_listed = List.filled(places.size, false)
  for place in reverse 1..places.size {
    if weight(unexplained[place]) >= threshold {
      is_listed[place] = true
    } else {
      parent = places[place].parent
      unexplained[parent] = unexplained[parent].plus(unexplained[place])
    }
  }

  is_listed
}

// Gives each place's bytes to the nearest listed folder at or above it.
fn share_out(places: [Place], is_listed: [Bool]) -> List<Amount> {
  var holders = List<Size>(), shares = List.filled(places.size, Amount {})
  for at, place in places {
    holder = if at == other or is_listed[at] { at } else { holders[place.parent] }
    holders.push(holder)
    shares[holder] = shares[holder].plus(place.own)
  }

  shares
}
