// An owner's replies may not depend on what happened outside their branches.
import server/scenarios { anonymous }
import server/two_worlds
import /src/events { Event }
import /src/main { with_server }
import /src/samples { date, delete, move, write }
import ./client { admin, new_owner, send }

// This tries every combination of the scene's words in /growth's inputs, so the scene is small.
test "one department can't tell that another has a new folder" with scenarios {
  set_time_limit(5m)
  two_worlds.run(with_server, worlds => {
    (hr, eng) = (new_owner("/hr"), new_owner("/eng"))
    _ = send(admin(), [write(1, "/eng/f", 5)])
    _ = worlds.secretly(owner: hr, outsiders: [eng, anonymous()], () => send(admin(), [
      write(1, "/hr/layoffs/f", 5),
    ]))
    worlds.also_get(["/folder?path=/hr/layoffs", "/growth?path=/eng&from=2026-12-31&to=2027-01-05"])
  })
}

// This past and the next look the same from inside /co/eng.
fn eventful_past() -> List<Event> {
  [
    write(1, "/co/f", 9),
    write(1, "/hr/x/f", 7),
    write(1, "/hr/x/y/f", 9),
    delete(2, "/hr/x/y"),
    move(2, "/hr/x", "/co/eng/x"),
    move(2, "/co/eng/y", "/hr/y"),
    write(2, "/hr/y/f", 9),
    move(2, "/co", "/hr"),
    move(2, "/hr", "/co"),
    move(3, "/co", "/hr"),
    write(3, "/hr/eng/x/f", 8),
    move(4, "/hr", "/co"),
    delete(5, "/co"),
  ]
}

fn quiet_past() -> List<Event> {
  [
    write(2, "/co/x/f", 7),
    move(2, "/co/x", "/co/eng/x"),
    move(2, "/co/eng/y", "/co/y"),
    move(3, "/co/eng", "/co/y"),
    write(4, "/co/x/x/f", 8),
    move(4, "/co/x", "/co/eng"),
    delete(5, "/co/eng"),
  ]
}

// two_worlds would try too many combinations of these scenes' words, so this names its questions.
fn answers_after(past: List<Event>) -> List<Text> {
  var answers = List<Text>()
  with_server(() => {
    eng = new_owner("/co/eng")
    _ = send(admin(), [write(1, "/co/eng/y/f", 5)])
    expect send(admin(), past).int_at("applied") == past.size
    for folder in ["/co", "/hr/y", "/co/eng", "/co/eng/x", "/co/eng/x/y", "/co/eng/y"] {
      for on_day in 1..=5 {
        for question in [
          "/folder?path={folder}&date={date(on_day)}",
          "/growth?path={folder}&from={date(on_day - 1)}&to={date(on_day)}",
          "/growth?path={folder}&from={date(0)}&to={date(on_day)}",
        ] {
          reply = eng.get(question)
          answers.push("{question}: {reply.status()} {reply.body}")
        }
      }
    }
  })

  answers
}

test "an owner can't tell what's at the other end of a move, or what happened above their branch"
    with scenarios {
  expect answers_after(eventful_past()) == answers_after(quiet_past())
}
