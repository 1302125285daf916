// The stored data, and the rules that every change to it has to pass.
import error
import server/saved_state { Tx }
import server/store
import ./access { Key, Role }
import ./groups { Groups }
import ./listings { Listings }
import ./tree { Tree }

pub data KeyIndexes { hash: store.Index<Text> }

pub KeyIndexes is store.Indexes<Text, Key> {
  fn add_keys(edit self, _id: Text, key: Key) { @hash.add_unique(key.hash) }
}

pub type State {
  pub keys: store.Table<Text, Key, store.InMemory, KeyIndexes> = store.Table(),
  pub tree: Tree = Tree.new(),
  pub listings: Listings = Listings.new(),
  pub groups: Groups = Groups.new(),
}

pub State is store.Tables

pub const database = saved_state.Database<State>.new()

pub State is saved_state.Stored {
  // A key can be revoked while a request that used it is still running.
  fn check_caller(self, user: saved_state.AppUser, _now: Moment) {
    hash = user.key_hash else return
    if @keys.find(it => it.hash, hash) is none { fail error.new(401, code: "key_revoked") }
  }

  fn rules(before: State, after: State, edit tx: Tx) {
    // A new table won't compile until it's listed here.
    State { keys, tree, listings: _, groups } = after

    has_same_keys = keys.all_changes(before.keys, (_, _, _) => false)
    tx.guard_rule("only administrators change keys", has_same_keys or tx.role >= Role.admin.rank)

    has_same_groups = groups.are_same_as(before.groups)
    tx.guard_rule(
      "only administrators change groups",
      has_same_groups or tx.role >= Role.admin.rank,
    )
    tx.guard_rule("there are at most 50 groups", groups.are_few_enough())

    is_owner = tx.caller_id != "" and tx.role < Role.agent.rank
    tx.guard_rule("owners change nothing", not is_owner)
    tx.guard_rule("each folder's total is the sum of its entries", tree.adds_up_since(before.tree))
    tx.guard_rule(
      "the history has the right dates and links",
      tree.keeps_history_since(before.tree),
    )
  }
}
