// Who is calling, and what they may do.
import codec
import server/auth
import server/config
import server/http
import server/verbs
import ./paths { TreePath }
import ./state { database }

// `rank` is the number that the server library knows a role by.
pub table Role | rank: Int {
  owner        | 0
  agent        | 1
  admin        | 2
}

// Administrators aren't given keys. Their tokens come from a setting.
pub type KeyRole = Role where it is not :admin, "must be owner or agent"

// Only the hash of a key's token is kept.
pub data Key { name: Text, role: KeyRole, branches: List<TreePath>, hash: Text }

pub type Admin = http.Staff<Text>

// An agent or an administrator.
pub type Agent = verbs.HasRole<Text, 1>

// A caller's id is their key's, or an administrator's name.
pub fn sign_in(admins: config.Tokens, request: http.SignInRequest) -> auth.SignIn<Text> {
  if auth.verify_token(request.bearer(), admins) is some(admin) {
    return auth.by_proof(admin, Role.admin.rank)
  }

  auth.by_hash(request.bearer(), hash => {
    (id, key) = database.state().keys.find(it => it.hash, codec.hex(hash)) else return :unknown
    :found(id, key.role.rank)
  })
}
