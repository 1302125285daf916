// Folders that are renamed while a scan runs.
import server/scenarios
import /src/main { with_server }
import /src/samples { an_hour_later, move, november }
import ./client {
  admin, amount_in, becomes_done, create_all, in_december, in_november, send_all, send_listing,
}

// The size of /o at the end of the period, its growth and what moved.
fn size_and_growth(period: Str) -> Text {
  reply = admin().get("/growth?path=/o&{period}")
  "{reply.int_at("bytes_after")} {amount_in(reply, "")}"
}

// November's scan finds /o/b/v/f, and `also`, while that folder is renamed to /o/z.
fn scan_during_rename(renamed: Str, also: [(Text, Int)] = []) {
  create_all(0, [("/o/a/v/f", 7000), ("/o/a/k", 1), ("/o/b/j", 2)])
  send_all([an_hour_later(move(november(20), renamed, "/o/z"))])
  found: List<(Text, Int)> = [("/o/b/v/f", 7000), ("/o/a/k", 1), ("/o/b/j", 2)]
  expect becomes_done(send_listing("/", november(20), found + also))
}

test "a missed move isn't growth because either end was renamed during the scan" with scenarios {
  with_server(() => {
    (source, target) = each(("/o/z", "/o/b"), ("/o/a", "/o/z"))
    scan_during_rename(if source == "/o/z" { "/o/a" } else { "/o/b" })
    expect size_and_growth(in_november) == "7003 0"

    found = [("{target}/v/f", 7000), ("{source}/k", 1), ("{target}/j", 2)]
    expect becomes_done(send_listing("/", november(50), found))
    expect size_and_growth(in_december) == "7003 0"
    for (folder, bytes) in [(target, 7002), (source, 1)] {
      expect admin().get("/folder?path={folder}&date=2026-12-31").int_at("bytes") == bytes
    }
  })
}

test "a copy is growth although the original was renamed during the scan" with scenarios {
  with_server(() => {
    scan_during_rename("/o/a", [(each("/o/a/v/f", "/o/z/v/f"), 7000)])
    expect size_and_growth(in_november) == "14003 7000"
  })
}
