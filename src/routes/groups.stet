// Administrators set, list and delete groups.
import json { Json }
import server/http { Request, Response, Rest }
import server/verbs { Verbs }
import /src/access { Admin }
import /src/groups { Group, Patterns }
import /src/state { database }

pub fn add_routes(edit router: http.Router<Text>) {
  // This leaves room for ten of the longest patterns, even if JSON escapes every byte.
  router.with(http.Options { max_body: 256 << 10 }, large => large.write("PUT /groups/*", set))
  router.read("GET /groups", list)
  router.write("DELETE /groups/:name", delete)
}

data Setting is Json { patterns: Patterns }
data GroupList is Json { groups: List<Group> }

// The name is the rest of the path, so one that's empty or has a slash gets 400 too.
fn set(caller: Admin, request: Request, name: Rest, setting: Setting) -> Response {
  group = Group { name: name.text, patterns: setting.patterns }
  database.write(request, caller, (state, _) => {
    state.groups.set(group)
    http.json_of(200, group)
  })
}

fn list(_: Admin, request: Request) -> GroupList {
  database.read(request, state => GroupList { groups: state.groups.all() })
}

fn delete(caller: Admin, request: Request, name: Str) -> Response {
  database.write(request, caller, (state, _) => {
    state.groups.remove(name)
    http.empty(204)
  })
}
