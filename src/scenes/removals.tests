// Where the losses of a folder that has gone are put.
import server/scenarios
import /src/events { Event }
import /src/main { with_server }
import /src/samples { delete, november, write }
import ./client { becomes_done, create_all, explained, move_all, send_all, send_listing, set_group }

// On 2 November, deletes those paths in turn, or else sends a listing that has only /eng/keep/f.
fn remove_or_list(gone: [Text]) {
  if each(true, false) {
    send_all(gone.map(place => delete(november(2), place)))
  } else {
    expect becomes_done(send_listing("/", november(2), [("/eng/keep/f", 1)]))
  }
}

test "a removed folder's loss doesn't follow the one that's built in its place" with scenarios {
  with_server(() => {
    is_nested = each(true, false)
    gone: List<Text> = if is_nested {
      ["/eng/build/x/old", "/eng/build/x"]
    } else {
      ["/eng/build/old"]
    }

    create_all(0, [("/eng/keep/f", 1), (gone[0], 5000)])
    remove_or_list(gone + ["/eng/build"])
    create_all(3, [("/eng/build/new", 5200)])
    move_all(4, [("/eng/build", "/eng/release")])
    loser = if is_nested { "/eng/build/x" } else { "/eng/build" }
    expect explained("path=/eng") == "200 [] [/eng/release 5200, {loser} -5000] 0"
  })
}

test "a project that's removed a piece at a time is listed beside the one that replaces it"
    with scenarios {
  with_server(() => {
    modules = List.filled_by(4, at => "m{at + 1}")
    create_all(0, [("/eng/keep/f", 1)])
    send_all(modules.map(name => write(november(0), "/eng/old/{name}/f", 1000)))
    remove_or_list(
      modules.flat_map(name => ["/eng/old/{name}/f", "/eng/old/{name}"]) + ["/eng/old"]
    )
    send_all(modules.map(name => write(november(3), "/eng/new/{name}/f", 1000)))
    send_all(List.filled_by(10, at => write(november(5), "/home/u{at + 1}/f", at + 1)))

    new = modules.reversed().map(name => "/eng/new/{name} 1000").join(", ")
    expect explained().starts_with("55 [] [/eng/old -4000, {new}, ")
  })
}

test "backups that are removed night by night are churn, and stay in their group" with scenarios {
  with_server(() => {
    joint = each("-", "/")
    var batch: List<Event> = [write(november(30), "/eng/builds/out", 800)]
    for night in 1..=30 {
      batch.extend([
        write(november(0), "/backup/oct{joint}{night}/db", 1000),
        delete(november(night), "/backup/oct{joint}{night}/db"),
        delete(november(night), "/backup/oct{joint}{night}"),
        write(november(night), "/backup/nov{joint}{night}/db", 1001),
      ])
    }

    send_all(batch + [delete(november(30), "/backup/oct")])
    expect explained("path=/&limit=2") == "830 [] [/eng/builds 800, /backup 30] 0"
    if joint == "-" { expect explained().starts_with("830 [] [/eng/builds 800") }

    _ = set_group("backups", [if joint == "-" { "/backup/*" } else { "/backup/*/*" }])
    expect explained() == "830 [backups 30] [/eng/builds 800] 0"
  })
}
