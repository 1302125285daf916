// Administrators issue and revoke the keys of agents and department owners.
import codec
import error
import json { Json }
import server/auth
import server/http { Created, Reply, Request, Response }
import server/verbs { Verbs }
import /src/access { Admin, Key, KeyRole }
import /src/paths { TreePath }
import /src/state { database }

pub fn add_routes(edit router: http.Router<Text>) {
  router.write("POST /keys", issue)
  router.read("GET /keys", list)
  router.write("DELETE /keys/:id", revoke)
}

type KeyName = Text where 1 <= it.size <= 200
data NewKey is Json { name: KeyName, role: KeyRole, branches: List<TreePath> = [] }
data KeyView is Json { id: Text, name: Text, role: KeyRole, branches: List<TreePath> }
data KeyList is Json { keys: List<KeyView> }

fn view(id: Str, key: Key) -> KeyView {
  KeyView { id, name: key.name, role: key.role, branches: key.branches }
}

fn issue(caller: Admin, request: Request, new: NewKey) -> Response {
  has_branches = not new.branches.is_empty()
  error.check(
    has_branches == (new.role is :owner),
    "an owner needs branches, and an agent has none",
  )

  token = auth.new_token()
  key = Key { name: new.name, role: new.role, branches: new.branches, hash: codec.hex(token.hash) }
  database.write(request, caller, (state, tx) => {
    id = tx.new_id()
    state.keys.insert(id, key)
    Created(view(id, key)).respond().with_token("token", token)
  })
}

fn list(_: Admin, request: Request) -> KeyList {
  database.read(request, state => {
    KeyList { keys: state.keys.all().map(row => view(row.key(), row.value())) }
  })
}

fn revoke(caller: Admin, request: Request, id: Str) -> Response {
  database.write(request, caller, (state, _) => {
    if not state.keys.has(id) { fail error.not_found() }
    state.keys.remove(id)
    http.empty(204)
  })
}
