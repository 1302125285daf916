// Exploring the tree as it stood on some date.
import error
import json { Json, RawJson }
import time { Date }
import server/http { Request, SignedIn }
import server/verbs { Verbs }
import /src/access
import /src/paths { TreePath }
import /src/state { database }
import /src/totals { json_number }

pub fn add_routes(edit router: http.Router<Text>) {
  router.read("GET /branches", list_branches)

  // This may read past every subfolder that a folder has ever had.
  router.with(http.Options { time_limit: 10m }, group => group.read("GET /folder", show))
}

data Branches is Json { branches: List<TreePath> }

fn list_branches(caller: SignedIn<Text>) -> Branches {
  Branches { branches: access.branches(database.state(), caller) }
}

type PageSize = Int where 1 <= it <= 1000

data Wanted is http.Query { path: TreePath, date: Date?, after: Text = "", limit: PageSize = 100 }
data SubfolderView { name: Text, bytes: RawJson, files: Int }

data FolderView is Json {
  path: TreePath,
  date: Date,
  bytes: RawJson,
  files: Int,
  subfolders: List<SubfolderView>,
  next: Text?,
}

fn show(caller: SignedIn<Text>, request: Request, wanted: Wanted) -> FolderView {
  date = wanted.date else time.date(Clock.now())
  database.read(request, state => {
    branch = access.open(state, caller, wanted.path)
    total = state.tree.history.total(branch, date)
    if total.files == 0 and not branch.path.is_root() {
      fail error.not_found("there were no files beneath that path on that date")
    }

    // One more than was asked for shows whether there's another page.
    found = state.tree.history.subfolders(branch, date, wanted.after, wanted.limit + 1)
    subfolders = found.first_items(wanted.limit).map(each => {
      SubfolderView {
        name: each.name,
        bytes: json_number(each.total.bytes),
        files: each.total.files,
      }
    })

    next = if found.size > wanted.limit { subfolders.last()?.name } else { none }
    FolderView {
      path: branch.path,
      date,
      bytes: json_number(total.bytes),
      files: total.files,
      subfolders,
      next,
    }
  })
}
