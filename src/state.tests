// These tests break each rule on purpose. The routes never do, so nothing else would notice if a
// rule were weakened.
import ./groups { fill }
import ./samples { write }
import ./tree { Slip, slipped }

fn is_allowed(role: Role, make_edit: fn(edit State)) -> Bool {
  before = State {}
  var after = copy before, tx = saved_state.fake_tx("ann", Moment.epoch(), role.rank)
  make_edit(edit after)
  saved_state.run_rules(before, after, edit tx)
  tx.broken_rule is none
}

test "only administrators change keys" {
  role = each(Role.all)
  key = Key { name: "spare", role: :agent, branches: [], hash: "00" }
  expect is_allowed(role, state => state.keys.put("1", key)) == (role is :admin)
}

test "only administrators change groups" {
  role = each(Role.all)
  expect is_allowed(role, state => { fill(edit state.groups, 1) }) == (role is :admin)
}

test "there are at most 50 groups" {
  count = each(50, 51)
  expect is_allowed(:admin, state => { fill(edit state.groups, count) }) == (count == 50)
}

test "owners change nothing" {
  role = each(Role.all)
  expect is_allowed(role, state => { _ = state.tree.apply(write(1, "/a", 1)) })
    == (role is not :owner)
}

test "a change is saved only if the tree and its history agree" {
  slip = each([none] + Slip.all.map(slip => some(slip)))
  (before, after) = slipped(slip)
  var tx = saved_state.fake_tx("ann", Moment.epoch(), Role.agent.rank)
  saved_state.run_rules(State { tree: before }, State { tree: after }, edit tx)
  expect (tx.broken_rule is none) == (slip is none)
}
