import ./chiller { Chiller }
import ./example
import ./helpers { hall_with, mixed_plant, sloped, typed_hall }
import ./ladder { Points }
import ./plant { Plant }
import ./rig { Rig, shows }
import ./rig { down, end, escape, left, right, up }

test "the totals show what the last change did" {
  var rig = Rig()
  before = rig.app.study.totals
  screen = rig.press("{down}{down}{down}o")
  expect shows(screen, "Veteran 700–1,400 out of service")
  expect before.hours_short == 0 and shows(screen, " 4 +4")
}

test "a setting stops at its limit" {
  var rig = Rig()
  expect shows(rig.press("+".repeat(12) + "[".repeat(12)), "at 100% of capacity")
  expect rig.app.plant.tuning.deadband_percent == 1
}

test "an empty week says how to fill it, and the example doesn't replace it once it's filled" {
  var rig = Rig(Plant {})
  expect shows(rig.press(""), "no loads to replay")
  expect not shows(rig.press("4e700\r1x"), "no loads to replay")
  expect rig.app.plant.loads[..2] == [700, 0] and rig.stages() == [1, 2, 3, 4]
}

// Whole entries are among these, since single keys would seldom get through a form.
const gestures: List<Text> = [
  "1",
  "2",
  "3",
  "4",
  "5",
  "x",
  "o",
  "d",
  "u",
  "n",
  "e",
  "a",
  "+",
  "-",
  "[",
  "]",
  "\r",
  "\t",
  up,
  down,
  left,
  right,
  escape,
  end,
  "1aTiny\r1\r1\r1=0.1\r",
  "1aHuge\r900000\r1000000\r1=1000000 1000000=0.1\r",
  "4e0 1 1000000\r",
  " ",
  "5a \r",
  "5a{down}{down} \r",
  "5a {end} \r",
  "3e400\r\r",
  "3{down}e\r1790\r",
  "3{end}e2000\r1800\r",
]

test "whatever is pressed, at any size, the screen matches the plant and undo leads back" (
  choices: List<u8>,
  columns: u8,
  rows: u8,
) {
  set_time_limit(120s)
  var rig = Rig(size: (columns % 120, rows % 40))
  for choice in choices.first_items(15) { _ = rig.press(gestures[choice % gestures.size]) }
  fresh = rig.app.plant.study()
  expect rig.app.study.hours == fresh.hours and rig.app.study.bands == fresh.bands

  // No typed point is kept out of sight, on a step that has gone.
  expect fresh.ladder.typed.sum(points => points.count()) == rig.app.plant.lineup.point_count()
  expect Plant.from_json(rig.app.plant.to_json()) == rig.app.plant

  rig.session.resize((80, 24))
  _ = rig.press(escape)
  _ = rig.press("u".repeat(20))
  expect rig.app.plant == example.hall()
}

test "each of the week's totals is under its own heading" {
  var rig = Rig(mixed_plant())
  expect rig.app.study.totals == Totals {
    starts: 20,
    kwh: 53_757,
    hours_without_spare: 135,
    hours_cycling: 5,
    hours_wasteful: 11,
    hours_short: 3,
  }

  lines = rig.press(each("1", "2", "3", "4", "5")).lines()
  expect shows(lines[1], "Starts Energy, kWh No spare, h Cycling, h Wasteful, h Short, h")
  expect shows(lines[2], "20 53,757 135 5 11 3")
}

const told_of_one = "1 typed point was forgotten, since the ladder no longer has its step."

// Page 5's form is as tall as it gets, and 800 is typed as the first step-up point.
fn plant_of_fourteen() -> Plant {
  var plant = Plant {}
  for i in 0..14 {
    readings = sloped("Any", 100, 1100, 20, 220).readings
    plant.lineup.add(Chiller { name: "CH-{i}", lowest: 100, highest: 1000 + 7 * i, readings })
  }

  plant.loads.fill(1000)
  plant.lineup.set_points(plant.lineup.sides_of(plant.study().ladder, 1), Points { up: 800 })
  plant
}

// The message may be wrapped anywhere. If a line below it is cut off, the ellipsis that says so can
// take the place of its full stop.
fn shows_whole(screen: Str, message: Str) -> Bool {
  screen.words().list().join("").contains(message.replace(" ", "").trim_suffix("."))
}

const glance = 50ms

// Lets that long pass, and returns for how much of it the whole message was on the screen.
fn Rig.watch(edit self, message: Str, time: Duration) -> Duration {
  var readable = 0s
  for _ in 0..time.ms() / glance.ms() {
    if shows_whole(@press(""), message) { readable += glance }
    @session.advance(glance)
  }

  readable
}

test "a form that covers the message about forgotten points doesn't use up its time" {
  var rig = Rig(plant_of_fourteen(), size: (80, 20))
  _ = rig.press("5a{down} \ra")
  beside = rig.watch(told_of_one, 5s)
  expect beside >= 4s or rig.app.forgotten_message() is not none

  _ = rig.press(escape)
  expect 4s <= beside + rig.watch(told_of_one, 6s) <= 4500ms
  expect rig.app.forgotten_message() is none
}

// A key may take a while to work through, and the screen isn't drawn until it's done.
type Happening = wait(u8) | resize(u8, u8) | key(u8, is_slow: Bool)

const told_of_extra = "1 extra stage went with that machine."

test "whatever happens meanwhile, a message goes once it could be read for 4 s, and no sooner" (
  is_about_points: Bool,
  is_edit_slow: Bool,
  happenings: [Happening; 6],
) {
  set_time_limit(120s)
  (plant, edit_keys, message) = if is_about_points {
    (typed_hall(1, Points { down: 480 }), "o", told_of_one)
  } else {
    (hall_with(["Pony"]), "d", told_of_extra)
  }

  var rig = Rig(plant), readable = 0s
  _ = rig.press(edit_keys)
  if is_edit_slow { rig.session.advance(9s) }
  for happening in happenings {
    match happening {
      :wait(tenths) => readable += rig.watch(message, 100ms * (tenths % 40))
      :resize(columns, rows) => rig.session.resize((columns % 90, rows % 14))
      :key(choice, is_slow) => {
        was_shown = shows_whole(rig.press(""), message)
        _ = rig.press(["1a", "4e", "5a", "2", escape, escape][choice % 6])
        if is_slow { rig.session.advance(5s) }
        if is_slow and was_shown { readable += 5s }
      }
    }

    expect readable >= 4s or rig.app.forgotten_message() is not none or rig.app.notice is not none
  }

  rig.session.resize((80, 24))
  _ = rig.press(escape)
  expect readable + rig.watch(message, 4500ms) >= 4s and not shows_whole(rig.press(""), message)
}

test "on a screen of any size, the message's time runs just if all of it is there" {
  set_time_limit(120s)
  var rig = Rig(typed_hall(1, Points { down: 480 }))
  _ = rig.press("o")
  rig.session.resize((each(0, 1, 9, 23, 35, 68, 69, 70, 80), each(0..9)))
  was_shown = rig.watch(told_of_one, 4500ms) > 0s
  expect (rig.app.forgotten_message() is none) == was_shown
}

test "the message starts its time again if another point is forgotten, even in the same words" {
  var rig = Rig(typed_hall(1, Points { down: 480 }))
  _ = rig.press("o")
  expect rig.watch(told_of_one, 3s) == 3s
  _ = rig.press("u{down}o")
  expect rig.watch(told_of_one, 5s) >= 4s
}
