// An owner's answers may depend only on what happened in their branch. So a second tree is told of
// nothing else, and has to give the same ones.
import random
import ./access { owned_branch }
import ./events { Delete, Event, Move, Write }
import ./explanation { explain, explain_group }
import ./model { is_within }
import ./samples { date, path }
import ./tree { Tree }

// The event as an owner would tell it, given the files that it found. What came in was made a
// moment before in `nowhere`, what left went there, and nothing ever happened to a folder above.
fn retold(event: Event, before: model.Files, top: Str, nowhere: Str) -> List<Event> {
  (at, places) = (event.at(), model.paths_of(event))
  if places.all(place => is_within(place, top)) { return [event] }

  var told = List<Event>(), after = copy before
  after.apply(event)
  for index, place in places {
    if not model.overlap(place, top) { continue }
    part = if is_within(place, top) { place[..] } else { top }
    if event is :move(_) and index == 0 {
      told.push(:move(Move { at, from: path(part), to: path("{nowhere}/out") }))
      continue
    }

    is_reported = event is :delete(_) and not before.sizes.has(place)
    if is_reported or before.total(place).files > 0 {
      told.push(:delete(Delete { at, path: path(part) }))
    }

    for file, size in after.sizes {
      if is_within(file, part) {
        told.push(:create(Write { at, path: path("{nowhere}/in{file[part.size..]}"), size }))
      }
    }

    told.push(:move(Move { at, from: path("{nowhere}/in"), to: path(part) }))
  }

  told
}

test "nothing outside a branch changes what its owner is told" (seed: u64) {
  var rng = random.new(seed), tree = Tree.new(), plain = Tree.new(), files = model.Files {}
  top = ["/a", "/a/ab", "/ab/a/a"][rng.below(3)]
  for number, event in model.feed(model.random_events(edit rng), event => tree.apply(event)) {
    for told in retold(event, files, top, "/nowhere/{number}") {
      expect plain.apply(told) != :stale
    }

    files.apply(event)
  }

  groups = model.random_groups(edit rng)
  for folder in model.all_folders().filter(folder => is_within(folder, top)) {
    branch = owned_branch(path(folder), [path(top)])
    for day in 0..=model.last_day {
      (from, to, limit) = (date(rng.below(day + 1)), date(day), 1 + rng.below(4))
      expect tree.history.total(branch, to) == plain.history.total(branch, to)
      expect tree.history.subfolders(branch, to, "", 9)
        == plain.history.subfolders(branch, to, "", 9)
      expect explain(tree.history, branch, from, to, limit)
        == explain(plain.history, branch, from, to, limit)
      expect explain(tree.history, branch, from, to, limit, groups)
        == explain(plain.history, branch, from, to, limit, groups)

      name = groups[rng.below(groups.size)].name
      expect explain_group(tree.history, branch, from, to, limit, groups, name)
        == explain_group(plain.history, branch, from, to, limit, groups, name)
    }
  }
}
