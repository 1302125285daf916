// Finds the folders in which many changes cancel out, such as one of rotating backups, so that
// those changes can count as one. README.md gives the rule.
import ./changes { Amount }
import ./shortlist { Place, branch }

const many = 8

// One change, or the sum of several. `size` ignores their signs.
data Change { size: i128 = 0, net: i128 = 0 }

fn Change.plus(self, other: Change) -> Change {
  Change { size: @size + other.size, net: @net + other.net }
}

fn Change.minus(self, other: Change) -> Change {
  Change { size: @size - other.size, net: @net - other.net }
}

fn Change.cancels_down_to(self, net: i128) -> Bool { @size > 0 and net.abs() * 5 <= @size }

// The changes in a folder and beneath it. The churn of a subfolder only adds its net to `sum`.
data Changes {
  sum: Change = Change {},
  // Up to `many` of those that aren't churn so far, the largest first.
  largest: List<Change> = [],
  // The highest cutoff of any churn that's among them.
  churn_cutoff: i128 = 0,
}

fn Changes.of(place: Place) -> Changes {
  change = Change { size: place.own.weight(), net: place.own.net() }
  Changes { sum: change, largest: if change.size > 0 { [change] } else { [] } }
}

fn Changes.add(edit self, subfolder: Changes) {
  @sum = @sum.plus(subfolder.sum)
  @churn_cutoff = max(@churn_cutoff, subfolder.churn_cutoff)
  @largest.extend(subfolder.largest)
  @largest.sort_by(change => -change.size)
  @largest.truncate(many)
}

fn Changes.are_many(self) -> Bool { @largest.size == many }

// A change that's larger than this is news. It's 0 if the changes are too few to be churn.
fn Changes.cutoff(self) -> i128 {
  if @are_many() { return 2 * @largest[many - 1].size }

  // Churn may be spread unevenly, so a few changes of about its size are judged as it was.
  if @largest.all(change => change.size * 4 >= @churn_cutoff) { @churn_cutoff } else { 0 }
}

fn Changes.without_news(self, cutoff: i128) -> Change {
  var rest = @sum
  for change in @largest {
    if change.size > cutoff { rest = rest.minus(change) }
  }

  rest
}

// The changes up to `cutoff` in a folder and beneath it are churn, and come to `sum`.
data Finding { cutoff: i128, sum: Change }

// If all but the news is churn, counts it as one change from here on.
fn Changes.take_churn(edit self) -> Finding? {
  cutoff = @cutoff()
  rest = @without_news(cutoff)

  // Many changes may cancel each other out, or be cancelled out by the news.
  cancels_out = rest.cancels_down_to(rest.net) or (@are_many() and rest.cancels_down_to(@sum.net))
  if cutoff == 0 or not cancels_out { return none }

  @sum = @sum.minus(rest).plus(Change { size: rest.net.abs(), net: rest.net })
  @largest.retain(change => change.size > cutoff)
  @churn_cutoff = max(@churn_cutoff, cutoff)
  Finding { cutoff, sum: rest }
}

// For each place, the size up to which the changes in it and beneath it are churn, or else 0.
pub type Churn { cutoffs: List<i128> }

pub fn Churn.new(places: [Place]) -> Churn {
  var changes = places.map(place => Changes.of(place))
  var findings = List<Finding?>.filled(places.size, none)
  for place in reverse branch..places.size {
    findings[place] = changes[place].take_churn()
    changes.edit_two(places[place].parent, place, (parent, child) => parent.add(child))
  }

  // What only the news cancels out may be a few new projects, which should keep their names.
  var cutoffs = findings.map(found => found?.cutoff else 0)
  for place in branch..places.size {
    parent = places[place].parent
    found = findings[parent] else continue
    part = changes[place].without_news(found.cutoff)
    if not found.sum.cancels_down_to(found.sum.net) and part.net.abs() * 4 > found.sum.size {
      cutoffs[parent] = 0
      if findings[place] is none {
        findings[place] = found
        cutoffs[place] = found.cutoff
      }
    }
  }

  Churn { cutoffs }
}

// The outermost churning folder at or above a place, or else the place itself, and the highest
// cutoff on the way there.
data Pool { place: Size, cutoff: i128 }

fn Churn.pools(self, places: [Place]) -> List<Pool> {
  var pools = List<Pool>()
  for at, place in places {
    if pools.get(place.parent) is some(above) and above.cutoff > 0 {
      pools.push(Pool { place: above.place, cutoff: max(above.cutoff, @cutoffs[at]) })
    } else {
      pools.push(Pool { place: at, cutoff: @cutoffs[at] })
    }
  }

  pools
}

// Each place's own amount, once churn is put down to the folder in which it cancels out.
pub fn Churn.fold(self, places: [Place]) -> List<Amount> {
  var amounts = List.filled(places.size, Amount {})
  for at, pool in @pools(places) {
    own = places[at].own
    holder = if own.weight() <= pool.cutoff { pool.place } else { at }
    amounts[holder] = amounts[holder].plus(own)
  }

  amounts
}

// Whether each place is beneath a churning folder.
pub fn Churn.covers(self, places: [Place]) -> List<Bool> {
  pools = @pools(places)
  List.filled_by(places.size, at => pools[at].place != at)
}

// Stops counting a folder's churn as one change. That of its subfolders still is.
pub fn Churn.open(edit self, place: Size) { @cutoffs[place] = 0 }

// The churning folders that aren't beneath another.
pub fn Churn.outermost(self, places: [Place]) -> List<Size> {
  var found = List<Size>()
  for at, pool in @pools(places) {
    if pool.place == at and pool.cutoff > 0 { found.push(at) }
  }

  found
}
