// How long the messages at the foot of the screen stay.
import ./chiller { Chiller }
import ./helpers { hall_with, sloped, typed_hall }
import ./ladder { Points }
import ./plant { Plant }
import ./rig { Rig }
import ./rig { down, escape, up }

const told_of_one = "1 typed point was forgotten, since the ladder no longer has its step."
const told_of_extra = "1 extra stage went with that machine."
const glance = 50ms

// Page 5's form is as tall as it gets, and 800 is typed as the first step-up point.
fn plant_of_fourteen() -> Plant {
  var plant = Plant {}
  for i in 0..14 {
    readings = sloped("Any", 100, 1100, 20, 220).readings
    plant.lineup.add(Chiller { name: "CH-{i}", lowest: 100, highest: 1000 + 7 * i, readings })
  }

  plant.loads.fill(1000)
  plant.lineup.set_points(plant.study().ladder.sides_at(1), Points { up: 800 })
  plant
}

// The message may be wrapped anywhere. If a line below it is cut off, the ellipsis that says so can
// take the place of its full stop.
fn shows_whole(screen: Str, message: Str) -> Bool {
  screen.words().list().join("").contains(message.replace(" ", "").trim_suffix("."))
}

// Lets that long pass, and returns for how much of it the whole message was on the screen.
fn Rig.watch(edit self, message: Str, time: Duration) -> Duration {
  var readable = 0s
  for _ in 0..time.ms() / glance.ms() {
    if shows_whole(@press(""), message) { readable += glance }
    @session.advance(glance)
  }

  readable
}

test "a form that covers the message about forgotten points doesn't use up its time" {
  var rig = Rig(plant_of_fourteen(), size: (80, 20))
  _ = rig.press("5a{down} \ra")
  beside = rig.watch(told_of_one, 5s)
  expect beside >= 4s or rig.app.forgotten_message() is not none

  _ = rig.press(escape)
  expect 4s <= beside + rig.watch(told_of_one, 6s) <= 4500ms
  expect rig.app.forgotten_message() is none
}

test "on a screen of any size, the message's time runs just if all of it is there" {
  set_time_limit(120s)
  var rig = Rig(typed_hall(1, Points { down: 480 }))
  _ = rig.press("o")
  rig.session.resize((each(0, 1, 9, 23, 35, 68, 69, 70, 80), each(0..9)))
  was_shown = rig.watch(told_of_one, 4500ms) > 0s
  expect (rig.app.forgotten_message() is none) == was_shown
}

test "the message starts its time again if another point is forgotten, even in the same words" {
  var rig = Rig(typed_hall(1, Points { down: 480 }))
  _ = rig.press("o")
  expect rig.watch(told_of_one, 3s) == 3s
  _ = rig.press("u{down}o")
  expect rig.watch(told_of_one, 5s) >= 4s
}

// A key may take a while to work through, and the screen isn't drawn until it's done.
type Happening = wait(u8) | resize(u8, u8) | key(u8, is_slow: Bool)

test "whatever happens meanwhile, a message goes once it could be read for 4 s, and no sooner" (
  is_about_points: Bool,
  is_edit_slow: Bool,
  happenings: [Happening; 6],
) {
  set_time_limit(120s)
  (plant, edit_keys, message) = if is_about_points {
    (typed_hall(1, Points { down: 480 }), "o", told_of_one)
  } else {
    (hall_with(["Pony"]), "d", told_of_extra)
  }

  var rig = Rig(plant), readable = 0s
  _ = rig.press(edit_keys)
  if is_edit_slow { rig.session.advance(9s) }
  for happening in happenings {
    match happening {
      :wait(tenths) => readable += rig.watch(message, 100ms * (tenths % 40))
      :resize(columns, rows) => rig.session.resize((columns % 90, rows % 14))
      :key(choice, is_slow) => {
        was_shown = shows_whole(rig.press(""), message)
        _ = rig.press(["1a", "4e", "5a", "2", escape, escape][choice % 6])
        if is_slow { rig.session.advance(5s) }
        if is_slow and was_shown { readable += 5s }
      }
    }

    expect readable >= 4s or rig.app.forgotten_message() is not none or rig.app.notice is not none
  }

  rig.session.resize((80, 24))
  _ = rig.press(escape)
  expect readable + rig.watch(message, 4500ms) >= 4s and not shows_whole(rig.press(""), message)
}
