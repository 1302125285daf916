// A folder that was emptied and then removed counts as one change, as it would if it had been
// deleted whole, so that its subfolders don't pass for churn. README.md gives the rule.
import time { Date }
import ./changes { Amount }
import ./shortlist { Place }

// Where a change is put down, and the id of the outermost removed folder that it was in.
pub data Spot { place: Size, removal: Int? = none }

// The changes in removed folders, by removal, place and date.
pub type Removals { amounts: Map<(Int, Size, Date), Amount> = Map() }

pub fn Removals.new() -> Removals { Removals {} }

pub fn Removals.add(edit self, spot: Spot, date: Date, amount: Amount) {
  removal = spot.removal else return
  if amount == Amount {} { return }
  edit sum = @amounts.get_or_insert((removal, spot.place, date), Amount {})
  sum = sum.plus(amount)
}

// What a group has taken plays no part in a removal.
pub fn Removals.forget(edit self, is_taken: [Bool]) {
  @amounts.retain(((_, place, _), _) => not is_taken[place])
}

// Puts each sudden removal down to one place.
pub fn Removals.merge(self, edit places: List<Place>) {
  claim places.sum(place => place.own.growth) == (old places).sum(place => place.own.growth)
  claim places.sum(place => place.own.moved) == (old places).sum(place => place.own.moved)

  summaries = @summarize(places)
  for (removal, place, _), amount in @amounts {
    if summaries.get(removal) is some(summary) and summary.is_sudden() {
      places[place].own = places[place].own.minus(amount)
      places[summary.holder].own = places[summary.holder].own.plus(amount)
    }
  }
}

// `holder` is the deepest place that holds all of a removal's changes.
data Summary { holder: Size, loss: i128 = 0, worst_loss_on_a_date: i128 = 0 }

// A large `rm -r` may run past midnight, but a folder of backups is emptied over many nights.
fn Summary.is_sudden(self) -> Bool { @worst_loss_on_a_date * 3 >= @loss }

fn Removals.summarize(self, places: [Place]) -> Map<Int, Summary> {
  var summaries = Map<Int, Summary>(), losses = Map<(Int, Date), i128>()
  for (removal, place, date), amount in @amounts {
    edit summary = summaries.get_or_insert(removal, Summary { holder: place })
    summary.holder = holder_of_both(places, summary.holder, place)
    losses.get_or_insert((removal, date), 0) -= amount.net()
  }

  for (removal, _), loss in losses {
    edit summary = summaries.get(removal) else panic("a removal with a loss has a summary")
    summary.loss += loss
    summary.worst_loss_on_a_date = max(summary.worst_loss_on_a_date, loss)
  }

  summaries
}

fn holder_of_both(places: [Place], first: Size, second: Size) -> Size {
  var one = first, other = second
  while one != other {
    if one > other { one = places[one].parent } else { other = places[other].parent }
  }

  one
}
