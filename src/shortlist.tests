// Each folder is its parent's position, its name and its own growth. The branch is at position 1.
fn places_of(folders: [(Size, Str, Int)]) -> List<Place> {
  top: List<Place> = [Place { parent: 0, name: "" }, Place { parent: 0, name: "branch" }]
  top + folders.map(((parent, name, growth)) => Place { parent, name, own: Amount { growth } })
}

fn summary(folders: [(Size, Str, Int)], limit: Size) -> Text {
  places = places_of(folders)
  chosen = of(places, limit)
  listed = chosen.listed.map(share => "{places[share.place].name} {share.amount.growth}, ")
  "{listed.join("")}other {chosen.other.growth}"
}

test "the deepest folder is named, and not its ancestors" {
  expect summary([(1, "eng", 0), (2, "builds", 0), (3, "nightly", 90)], 5) == "nightly 90, other 0"
}

test "growth that's spread thinly is put down to the parent" {
  folders: List<(Size, Str, Int)> = [
    (1, "home", 0),
    (2, "ann", 10),
    (2, "bo", 10),
    (2, "cy", 10),
    (2, "di", 500),
    (1, "tmp", 1),
  ]
  expect summary(folders, 2) == "di 500, home 30, other 1"
  expect summary(folders, 1) == "di 500, other 31"
}

test "growth isn't hidden by as much shrinking elsewhere" {
  expect summary([(1, "a", 70), (1, "b", -70), (1, "c", 0)], 5) == "a 70, b -70, other 0"
}

test "if no folder stands out, the one that went furthest the same way as the branch is named" {
  expect summary([(1, "old", -150), (1, "a", 0), (3, "x", 120), (1, "b", 100)], 1)
    == "x 120, other -50"
  expect summary([(1, "new", 150), (1, "a", -120), (1, "b", -100)], 1) == "a -120, other 50"
}

test "nothing is listed if nothing changed" { expect summary([], 5) == "other 0" }

test "the list is short, and adds up" (folders: List<(u8, i16)>, limit: u8) {
  var places = places_of([])
  for (parent, growth) in folders {
    places.push(Place {
      parent: 1 + Int(parent) % (places.size - 1),
      name: "",
      own: Amount { growth },
    })
  }

  chosen = of(places, limit)
  expect chosen.listed.size <= limit and chosen.listed.all(share => share.amount.growth != 0)
  expect chosen.listed.sum(share => share.amount.growth) + chosen.other.growth
    == places.sum(place => place.own.growth)
}
