// Named sets of folders, each of which an explanation gives as one line.
import error
import json { Json }
import server/store
import ./paths { TreePath }

const max_groups = 50

// A path in which each * stands for any characters within one name, or none.
pub type Pattern = TreePath where not it.is_root(), "can't be the root"
pub type Patterns = List<Pattern> where 1 <= it.size <= 10

pub data Group is Json { name: Text, patterns: Patterns }

data Row { patterns: Patterns }

pub type Groups { rows: store.Table<Text, Row> = store.Table() }

pub Groups is store.Tables { may edit }

pub fn Groups.new() -> Groups { Groups {} }

// They come in order of name.
pub fn Groups.all(self) -> List<Group> {
  @rows.all().map(row => Group { name: row.key(), patterns: row.value().patterns })
}

// Creates the group, or replaces the one of that name.
pub fn Groups.set(edit self, group: Group) {
  error.check(is_name(group.name), "a group's name is 1 to 64 of a-z, 0-9 and -")
  has_room = @rows.has(group.name) or @rows.size() < max_groups
  error.check(has_room, "there can be at most {max_groups} groups")
  @rows.put(group.name, Row { patterns: group.patterns })
}

pub fn Groups.remove(edit self, name: Str) {
  if not @rows.has(name) { fail error.not_found() }
  @rows.remove(name)
}

pub fn Groups.are_same_as(self, before: Groups) -> Bool {
  @rows.all_changes(before.rows, (_, _, _) => false)
}

pub fn Groups.are_few_enough(self) -> Bool { @rows.size() <= max_groups }

fn is_name(name: Str) -> Bool {
  1 <= name.size <= 64 and name.bytes.all(byte => byte is 'a'..='z' | '0'..='9' | '-')
}
