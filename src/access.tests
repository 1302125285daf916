// For other modules' tests, which have no caller. This one is as an administrator would open it.
pub fn any_branch(path: TreePath) -> Branch { owned_branch(path, [paths.root]) }

pub fn owned_branch(path: TreePath, owned: [TreePath]) -> Branch {
  Branch { path, callers_branches: owned }
}
