// Where the losses of a folder that has gone are put.
import server/scenarios
import /src/events { Event }
import /src/main { with_server }
import /src/samples { delete, nightly_backups, november, write }
import ./client { becomes_done, create_all, explained, move_all, send_all, send_listing, set_group }

// On 2 November, deletes those paths in turn, or else sends a listing that has only /eng/keep/f.
fn remove_or_list(gone: [Text]) {
  if each(true, false) {
    send_all(gone.map(place => delete(november(2), place)))
  } else {
    expect becomes_done(send_listing("/", november(2), [("/eng/keep/f", 1)]))
  }
}

test "a removed folder's loss doesn't follow the one that's built in its place" with scenarios {
  with_server(() => {
    is_nested = each(true, false)
    gone: List<Text> = if is_nested {
      ["/eng/build/x/old", "/eng/build/x"]
    } else {
      ["/eng/build/old"]
    }

    create_all(0, [("/eng/keep/f", 1), (gone[0], 5000)])
    remove_or_list(gone + ["/eng/build"])
    create_all(3, [("/eng/build/new", 5200)])
    move_all(4, [("/eng/build", "/eng/release")])
    loser = if is_nested { "/eng/build/x" } else { "/eng/build" }
    expect explained("path=/eng") == "200 [] [/eng/release 5200, {loser} -5000] 0"
  })
}

test "a project that's removed a piece at a time is listed beside the one that replaces it"
    with scenarios {
  with_server(() => {
    modules = List.filled_by(4, at => "m{at + 1}")
    create_all(0, [("/eng/keep/f", 1)])
    send_all(modules.map(name => write(november(0), "/eng/old/{name}/f", 1000)))
    remove_or_list(
      modules.flat_map(name => ["/eng/old/{name}/f", "/eng/old/{name}"]) + ["/eng/old"]
    )
    send_all(modules.map(name => write(november(3), "/eng/new/{name}/f", 1000)))
    send_all(List.filled_by(10, at => write(november(5), "/home/u{at + 1}/f", at + 1)))

    new = modules.reversed().map(name => "/eng/new/{name} 1000").join(", ")
    expect explained().starts_with("55 [] [/eng/old -4000, {new}, ")
  })
}

test "backups that are removed night by night are churn, and stay in their group" with scenarios {
  with_server(() => {
    joint = each("-", "/")
    build = write(november(30), "/eng/builds/out", 800)
    backups = nightly_backups("/backup/", joint, _ => (1000, 1001), deletes_file_first: true)
    send_all([build] + backups + [delete(november(30), "/backup/oct")])
    expect explained("path=/&limit=2") == "830 [] [/eng/builds 800, /backup 30] 0"
    if joint == "-" { expect explained().starts_with("830 [] [/eng/builds 800") }

    _ = set_group("backups", [if joint == "-" { "/backup/*" } else { "/backup/*/*" }])
    expect explained() == "830 [backups 30] [/eng/builds 800] 0"
  })
}

test "a removal is one change just if a third of its loss came on one date" with scenarios {
  with_server(() => {
    last = each(1500, 1499)
    files = [
      ("/eng/old/a/f", 1000),
      ("/eng/old/b/f", 1000),
      ("/eng/old/c/f", 1000),
      ("/eng/old/d/f", last),
    ]
    create_all(0, files)
    for index, (file, _) in files { send_all([delete(november(2 + index), file)]) }
    send_all([delete(november(5), "/eng/old")])

    apart = "{-3000 - last} [] [/eng/old/d {-last}, /eng/old/c -1000, /eng/old/b -1000, /eng/old/a -1000] 0"
    expect explained("path=/eng")
      == if last == 1500 { "-4500 [] [/eng/old -4500] 0" } else { copy apart }
    expect explained("path=/eng/old") == apart
  })
}

test "a folder that's only emptied is still the same folder" with scenarios {
  with_server(() => {
    create_all(0, [("/eng/build/old", 5000)])
    send_all([delete(november(2), "/eng/build/old")])
    create_all(3, [("/eng/build/new", 5200)])
    move_all(4, [("/eng/build", "/eng/release")])
    expect explained("path=/eng") == "200 [] [/eng/release 200] 0"
  })
}

test "a deleted folder's loss follows the folder above it, which lives on" with scenarios {
  with_server(() => {
    create_all(0, [("/eng/ci/k", 1), ("/eng/ci/x/f", 500)])
    send_all([delete(november(2), "/eng/ci/x")])
    move_all(3, [("/eng/ci", "/eng/builds")])
    expect explained("path=/eng") == "-500 [] [/eng/builds/x -500] 0"
  })
}
