// Walks back through a period, and tells what happened as one branch sees it. This takes a
// `Branch`, which shows that the caller may look there.
part of history

// Visits what happened in the branch after the end of `from` and up to the end of `to`, newest
// first. `visit_crossing` is also given each crossing whose far folder the caller may be told of.
pub fn History.each_step_back(
  self,
  branch: Branch,
  from: Date,
  to: Date,
  visit: fn(Date, Step),
  visit_crossing: fn(Transfer),
) {
  var last = to, has_left = false
  while @journal.all().after(from).through(last).reversed().limit(1).keys() is [(date, _, _)] {
    @each_step_on(
      branch.path,
      date,
      edit has_left,
      step => visit(date, step),
      crossing => {
        if branch.may_name(crossing.path) { visit_crossing(crossing) }
      },
    )

    last = day_before(date)
  }
}

// `has_left` is whether the next thing to happen to the branch moves it away.
fn History.each_step_on(
  self,
  top: TreePath,
  date: Date,
  edit has_left: Bool,
  visit: fn(Step),
  visit_crossing: fn(Transfer),
) {
  var own_moves = OwnMoves { top, date }
  for row in @journal.all().under(date).reversed() {
    change = @narrow(row.value(), top, date)
    if change.moves(top) { has_left = own_moves.add(self, row.key(), change) }
    if change.deletes_or_removes(top) { visit(:branch_ended) }
    step = change.seen_from(top) else continue
    if replace(edit has_left, false) { visit(:branch_ended) }

    own_moves.leave_out(step)
    visit(step)
    if change.crossing(top) is some(crossing) { visit_crossing(crossing) }
  }

  carried = own_moves.carried(self)
  if carried != 0 { visit(:carried(carried)) }
}

// Turns the deletion of a folder above the branch into that of the branch. Nothing changes inside a
// deleted folder, so the end of that date shows what it held.
fn History.narrow(self, take change: Change, top: TreePath, date: Date) -> Change {
  if change is :deleted(item) and item.path.is_above(top) and item.folder is some(deleted) {
    if @descend(deleted, top.names()[item.path.depth() + 1..], date) is some(folder) {
      total = @total_of(folder, date)
      if total.files > 0 {
        return :deleted(Item { path: top, folder, bytes: total.bytes })
      }
    }
  }

  change
}
