// For other modules' tests, which have no caller.
pub fn any_branch(path: TreePath) -> Branch { Branch { path } }
