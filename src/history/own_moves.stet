// What a branch gained on one date by being moved itself. All of those moves make one step, so it
// doesn't show whether the branch went alone or inside a larger folder.
part of history

// A move of the branch alone records its size, so those can be `counted`. A move of a folder above
// it doesn't, and then the whole date is `replayed`, once.
type Reckoning = counted(i128) | replayed(Replayed)

type OwnMoves {
  top: TreePath,
  date: Date,
  reckoning: Reckoning = :counted(0),
  other_steps: i128 = 0,
}

// Takes a move of the branch or of a folder above it, and returns whether it took the branch away.
// That only counts if the branch held something, or it would give away the move of a folder above.
fn OwnMoves.add(edit self, history: History, key: JournalKey, move: Change) -> Bool {
  if move.carried(@top) is some(bytes) {
    if edit @reckoning is :counted(sum) { sum += bytes }
    return bytes < 0
  }

  if @reckoning is :counted(_) { @reckoning = :replayed(history.replay(@top, @date)) }
  @reckoning is :replayed(found) and found.departures.has(key)
}

// A replay gives the date's whole gain, so it has to be told of the steps inside the branch.
fn OwnMoves.leave_out(edit self, step: Step) { @other_steps += step.amount().net() }

fn OwnMoves.carried(self, history: History) -> i128 {
  match @reckoning {
    :counted(sum) => sum
    :replayed(found) => {
      found.final_size - history.total_at(@top, day_before(@date)).bytes - @other_steps
    }
  }
}
