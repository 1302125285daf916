import ./samples { path }

// For the tests of the store's rules, since `set` keeps to the limit.
pub fn fill(edit groups: Groups, count: Int) {
  for number in 0..count { groups.rows.put("{number}", Row { patterns: [path("/a")] }) }
}
