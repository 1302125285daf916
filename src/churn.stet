// Finds the folders in which many changes cancel out, such as one of rotating backups, so that
// those changes can count as one. README.md gives the rule.
import ./changes { Amount }
import ./shortlist { Place, branch_place }

const many = 8

// What one folder gained or lost in the whole period, which README.md calls a change, or the sum of
// several of those. `size` ignores their signs.
data Delta { size: i128 = 0, net: i128 = 0 }

fn Delta.plus(self, other: Delta) -> Delta {
  Delta { size: @size + other.size, net: @net + other.net }
}

fn Delta.minus(self, other: Delta) -> Delta {
  Delta { size: @size - other.size, net: @net - other.net }
}

fn Delta.cancels_down_to(self, net: i128) -> Bool { @size > 0 and net.abs() * 5 <= @size }

fn Delta.cancels_out(self) -> Bool { @cancels_down_to(@net) }

fn one_delta(net: i128) -> Delta { Delta { size: net.abs(), net } }

data Deltas {
  sum: Delta = Delta {},
  // Up to `many` of those that aren't churn so far, the largest first.
  largest: List<Delta> = [],
}

fn Deltas.add(edit self, other: Deltas) {
  @sum = @sum.plus(other.sum)
  if other.largest.is_empty() { return }
  @largest.extend(other.largest)
  @largest.sort_by(delta => -delta.size)
  @largest.truncate(many)
}

fn Deltas.are_many(self) -> Bool { @largest.size == many }

// A change that's larger than this is news. It's 0 if the changes are too few to be churn.
fn Deltas.cutoff(self, churn_cutoff: i128) -> i128 {
  if @are_many() { return 2 * @largest[many - 1].size }

  // Churn may be spread unevenly, so a few changes of about its size are judged as it was.
  if @largest.all(delta => delta.size * 4 >= churn_cutoff) { churn_cutoff } else { 0 }
}

fn Deltas.without_news(self, cutoff: i128) -> Delta {
  var rest = @sum
  for delta in @largest {
    if delta.size > cutoff { rest = rest.minus(delta) }
  }

  rest
}

// Many changes may cancel each other out, or be cancelled out by the news.
fn Deltas.are_churn(self, cutoff: i128) -> Bool {
  rest = @without_news(cutoff)
  rest.cancels_out() or (@are_many() and rest.cancels_down_to(@sum.net))
}

// The changes in a folder and beneath it.
data Subtree {
  // Those that aren't in a churning subfolder.
  loose: Deltas = Deltas {},
  // The news in the churning subfolders. Their churn only adds its net to `sum`.
  settled: Deltas = Deltas {},
  // The highest cutoff of that churn.
  churn_cutoff: i128 = 0,
}

fn Subtree.of(place: Place) -> Subtree {
  delta = Delta { size: place.own.weight(), net: place.own.net() }
  Subtree { loose: Deltas { sum: delta, largest: if delta.size > 0 { [delta] } else { [] } } }
}

fn Subtree.add(edit self, subfolder: Subtree) {
  @loose.add(subfolder.loose)
  @settled.add(subfolder.settled)
  @churn_cutoff = max(@churn_cutoff, subfolder.churn_cutoff)
}

fn Subtree.all(self) -> Deltas {
  var all = copy @loose
  all.add(@settled)
  all
}

// Whether the loose changes mostly go one way, and only seem to cancel out because of the churn
// that's beside them. Those of about its size may be strays from it, if they make up its net.
fn Subtree.has_bystanders(self, cutoff: i128) -> Bool {
  rest = @loose.without_news(cutoff)
  are_strays = @loose.largest.any(delta => delta.size <= @churn_cutoff <= delta.size * 4)
    and rest.plus(one_delta(@settled.sum.net)).cancels_out()
  rest.net.abs() * 2 > rest.size and not are_strays and not @loose.are_churn(cutoff)
}

// The changes up to `cutoff` in a folder and beneath it are churn, and come to `sum`.
data Finding { cutoff: i128, sum: Delta, spares_loose: Bool }

// If all but the news and any bystanders is churn, counts it as one change from here on.
fn Subtree.take_churn(edit self) -> Finding? {
  all = @all()
  cutoff = all.cutoff(@churn_cutoff)
  if cutoff == 0 or not all.are_churn(cutoff) { return none }

  spares_loose = @has_bystanders(cutoff)
  if spares_loose and not @settled.are_churn(cutoff) { return none }
  if not spares_loose { @settled.add(replace(edit @loose, Deltas {})) }

  rest = @settled.without_news(cutoff)
  @settled.sum = @settled.sum.minus(rest).plus(one_delta(rest.net))
  @settled.largest.retain(delta => delta.size > cutoff)
  @churn_cutoff = max(@churn_cutoff, cutoff)
  Finding { cutoff, sum: rest, spares_loose }
}

pub type Churn {
  // For each place, the size up to which the changes in it and beneath it are churn, or else 0.
  cutoffs: List<i128>,
  // Whether that's only so of the changes in its churning subfolders.
  spares_loose: List<Bool>,
}

pub fn Churn.new(places: [Place]) -> Churn {
  var subtrees = places.map(place => Subtree.of(place))
  var findings = List<Finding?>.filled(places.size, none)
  for place in reverse branch_place..places.size {
    findings[place] = subtrees[place].take_churn()
    subtrees.edit_two(places[place].parent, place, (parent, child) => parent.add(child))
  }

  // What only the news cancels out may be a few new projects, which should keep their names.
  var cutoffs = findings.map(found => found?.cutoff else 0)
  for place in branch_place..places.size {
    parent = places[place].parent
    found = findings[parent] else continue
    part = subtrees[place].all().without_news(found.cutoff)
    if not found.sum.cancels_out() and part.net.abs() * 4 > found.sum.size {
      cutoffs[parent] = 0
      if findings[place] is none {
        findings[place] = found
        cutoffs[place] = found.cutoff
      }
    }
  }

  Churn { cutoffs, spares_loose: findings.map(found => found?.spares_loose else false) }
}

// The outermost churning folder at or above a place, or else the place itself, and the highest
// cutoff on the way there. The place `is_spared` if all of that churn leaves loose changes alone.
data Pool { place: Size, cutoff: i128, is_spared: Bool }

fn Churn.pools(self, places: [Place]) -> List<Pool> {
  var pools = List<Pool>()
  for at, place in places {
    var pool = Pool {
      place: at,
      cutoff: @cutoffs[at],
      is_spared: @cutoffs[at] == 0 or @spares_loose[at],
    }

    if pools.get(place.parent) is some(above) and above.cutoff > 0 {
      pool.place = above.place
      pool.cutoff = max(above.cutoff, pool.cutoff)
      pool.is_spared = above.is_spared and pool.is_spared
    }

    pools.push(pool)
  }

  pools
}

// Each place's own amount, once churn is put down to the folder in which it cancels out.
pub fn Churn.fold(self, places: [Place]) -> List<Amount> {
  var amounts = List.filled(places.size, Amount {})
  for at, pool in @pools(places) {
    own = places[at].own
    holder = if own.weight() <= pool.cutoff and not pool.is_spared { pool.place } else { at }
    amounts[holder] = amounts[holder].plus(own)
  }

  amounts
}

// Whether each place is beneath a churning folder.
pub fn Churn.covers(self, places: [Place]) -> List<Bool> {
  pools = @pools(places)
  List.filled_by(places.size, at => pools[at].place != at and not pools[at].is_spared)
}

// Stops counting a folder's churn as one change. That of its subfolders still is.
pub fn Churn.open(edit self, place: Size) { @cutoffs[place] = 0 }

// The churning folders that aren't beneath another.
pub fn Churn.outermost(self, places: [Place]) -> List<Size> {
  var found = List<Size>()
  for at, pool in @pools(places) {
    if pool.place == at and pool.cutoff > 0 { found.push(at) }
  }

  found
}
