// Who is calling, and what they may do.
import codec
import error
import server/auth
import server/config
import server/http
import server/verbs
import ./listings { Listing }
import ./paths { TreePath }
import ./state { State, database }

// `rank` is the number that the server library knows a role by.
pub table Role | rank: Int {
  owner        | 0
  agent        | 1
  admin        | 2
}

// Administrators aren't given keys. Their tokens come from a setting.
pub type KeyRole = Role where it is not :admin, "must be owner or agent"

// Only the hash of a key's token is kept.
pub data Key { name: Text, role: KeyRole, branches: List<TreePath>, hash: Text }

pub type Admin = http.Staff<Text>

// An agent, whose rank is 1, or an administrator.
pub type Agent = verbs.HasRole<Text, 1>

// A caller's id is their key's, or an administrator's name.
pub fn sign_in(admins: config.Tokens, request: http.SignInRequest) -> auth.SignIn<Text> {
  if auth.verify_token(request.bearer(), admins) is some(admin) {
    return auth.by_proof(admin, Role.admin.rank)
  }

  auth.by_hash(request.bearer(), hash => {
    (id, key) = database.state().keys.find(it => it.hash, codec.hex(hash)) else return :unknown
    :found(id, key.role.rank)
  })
}

// The paths at and beneath which the caller may look.
pub fn branches(state: State, caller: http.SignedIn<Text>) -> List<TreePath> {
  if caller.role == Role.admin.rank { return [paths.root] }
  state.keys.get(caller.id)?.branches else []
}

// A path that the caller may look at. Only `open` makes one.
pub check Branch { pub readonly path: TreePath, callers_branches: List<TreePath> }

// Whether whoever opened this may be told of that path, which needn't be beneath this one.
pub fn Branch.may_name(self, other: TreePath) -> Bool {
  @callers_branches.any(top => top.contains(other))
}

// The answer doesn't depend on what's in the tree, so it can't show whether a folder exists.
pub fn open(state: State, caller: http.SignedIn<Text>, path: TreePath) -> Branch {
  spec owns_it = state.keys.row(caller.id) is some(key)
    and any top in key.branches { path.prefix.starts_with(top.prefix) }
  claim if succeeds {
    result.path == path and (owns_it or caller.role == Role.admin.rank)
  }

  // What's opened lets an owner be told of every path in their branches, and of no other.
  claim if succeeds and caller.role != Role.admin.rank {
    every other: TreePath {
      result.may_name(other)
        == (state.keys.row(caller.id) is some(key)
          and any top in key.branches { other.prefix.starts_with(top.prefix) })
    }
  }

  claim if owns_it and caller.role != Role.admin.rank { succeeds }

  opened = Branch { path, callers_branches: branches(state, caller) }
  if not opened.may_name(path) { fail error.forbidden("that path is outside your branches") }
  opened
}

// Another agent's listing gets 404, as if it didn't exist.
pub fn listing(state: State, agent: Agent, id: Str) -> Listing {
  claim if succeeds {
    result.agent == agent.caller.id or agent.caller.role == Role.admin.rank
  }

  found = error.found(state.listings.get(id))
  if found.agent != agent.caller.id and agent.caller.role != Role.admin.rank {
    fail error.not_found()
  }

  found
}
