// Asking which folders grew.
import error
import json { Json, RawJson }
import time { Date }
import server/http { Request, SignedIn }
import server/verbs { Verbs }
import /src/access
import /src/changes { Amount, Transfer }
import /src/explanation { Cause, Explanation, GroupExplanation, GroupLine }
import /src/paths { TreePath }
import /src/state { database }
import /src/totals { json_number }

pub fn add_routes(edit router: http.Router<Text>) {
  // These read every change in the period, and remember every folder that had one.
  options = http.Options { time_limit: 10m, memory: 2 << 30 }
  router.with(options, slow => {
    slow.read("GET /growth", show)
    slow.read("GET /groups/:name/growth", show_group)
  })
}

type ListSize = Int where 1 <= it <= 100
data Wanted is http.Query { path: TreePath, from: Date, to: Date, limit: ListSize = 10 }

data AmountView { growth: RawJson, moved: RawJson }
data CauseView { path: TreePath, growth: RawJson, moved: RawJson, excluding: List<TreePath> }
data GroupLineView { name: Text, growth: RawJson, moved: RawJson }
data TransferView { path: TreePath, moved: RawJson }

data GrowthView is Json {
  bytes_before: RawJson,
  bytes_after: RawJson,
  growth: RawJson,
  moved: RawJson,
  folders: List<CauseView>,
  groups: List<GroupLineView>,
  other: AmountView,
  transfers: List<TransferView>,
  other_moved: RawJson,
}

fn show(caller: SignedIn<Text>, request: Request, wanted: Wanted) -> GrowthView {
  error.check(wanted.from <= wanted.to, "from can't be after to")
  database.read(request, state => {
    branch = access.open(state, caller, wanted.path)
    (history, groups) = (state.tree.history, state.groups.all())
    found = explanation.explain(history, branch, wanted.from, wanted.to, wanted.limit, groups)
      else fail error.not_found("there were no files beneath that path between those dates")
    view(found)
  })
}

fn view(found: Explanation) -> GrowthView {
  AmountView { growth, moved } = amount_view(found.whole)
  GrowthView {
    bytes_before: json_number(found.bytes_before),
    bytes_after: json_number(found.bytes_after),
    growth,
    moved,
    folders: found.causes.map(cause => cause_view(cause, found.causes)),
    groups: found.groups.map(line_view),
    other: amount_view(found.other),
    transfers: found.transfers.map(transfer_view),
    other_moved: json_number(found.other_moved),
  }
}

fn cause_view(cause: Cause, causes: [Cause]) -> CauseView {
  AmountView { growth, moved } = amount_view(cause.amount)
  excluding = causes.map(listed => listed.path).filter(path => cause.path.is_above(path))
  CauseView { path: cause.path, growth, moved, excluding }
}

fn line_view(line: GroupLine) -> GroupLineView {
  AmountView { growth, moved } = amount_view(line.amount)
  GroupLineView { name: line.name, growth, moved }
}

fn transfer_view(transfer: Transfer) -> TransferView {
  TransferView { path: transfer.path, moved: json_number(transfer.moved) }
}

data MemberView { path: TreePath, growth: RawJson, moved: RawJson }

data GroupGrowthView is Json {
  growth: RawJson,
  moved: RawJson,
  members: List<MemberView>,
  other: AmountView,
}

fn show_group(
  caller: SignedIn<Text>,
  request: Request,
  name: Str,
  wanted: Wanted,
) -> GroupGrowthView {
  Wanted { path, from, to, limit } = wanted
  error.check(from <= to, "from can't be after to")
  database.read(request, state => {
    branch = access.open(state, caller, path)
    (history, groups) = (state.tree.history, state.groups.all())

    // One reply for both, so that an owner can't find out which groups there are.
    found = explanation.explain_group(history, branch, from, to, limit, groups, name)
      else fail error.not_found("no such group changed beneath that path between those dates")
    group_view(found)
  })
}

fn group_view(found: GroupExplanation) -> GroupGrowthView {
  AmountView { growth, moved } = amount_view(found.whole)
  GroupGrowthView {
    growth,
    moved,
    members: found.members.map(member_view),
    other: amount_view(found.other),
  }
}

fn member_view(member: Cause) -> MemberView {
  AmountView { growth, moved } = amount_view(member.amount)
  MemberView { path: member.path, growth, moved }
}

fn amount_view(amount: Amount) -> AmountView {
  AmountView { growth: json_number(amount.growth), moved: json_number(amount.moved) }
}
