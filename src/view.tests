// What every page shows. Each page's own tests are beside its code.
import ./example
import ./helpers { mixed_plant }
import ./plant { Plant }
import ./rig { Rig, shows }
import ./rig { down, end, escape, left, right, up }

test "each of the week's totals is under its own heading" {
  var rig = Rig(mixed_plant())
  expect rig.app.study.totals == Totals {
    starts: 20,
    kwh: 53_757,
    hours_without_spare: 135,
    hours_cycling: 5,
    hours_wasteful: 11,
    hours_short: 3,
  }

  lines = rig.press(each("1", "2", "3", "4", "5")).lines()
  expect shows(lines[1], "Starts Energy, kWh No spare, h Cycling, h Wasteful, h Short, h")
  expect shows(lines[2], "20 53,757 135 5 11 3")
}

test "the totals show what the last change did" {
  var rig = Rig()
  before = rig.app.study.totals
  screen = rig.press("{down}{down}{down}o")
  expect shows(screen, "Veteran 700–1,400 out of service")
  expect before.hours_short == 0 and shows(screen, " 4 +4")
}

test "= raises the step-up setting, as + does" {
  var rig = Rig()
  expect shows(rig.press(each("=", "+")), "Step up at 91% of capacity")
  expect rig.steps() == "500/450 1820/1620 3185/2835"
  expect rig.app.study.totals is Totals { kwh: 52_450, hours_without_spare: 140, .. }
}

test "an empty week says how to fill it, and the example doesn't replace it once it's filled" {
  var rig = Rig(Plant {})
  expect shows(rig.press(""), "no loads to replay")
  expect not shows(rig.press("4e700\r1x"), "no loads to replay")
  expect rig.app.plant.loads[..2] == [700, 0] and rig.stages() == [1, 2, 3, 4]
}

test "a setting stops at its limit" {
  var rig = Rig()
  expect shows(rig.press("+".repeat(12) + "[".repeat(12)), "at 100% of capacity")
  expect rig.app.plant.tuning.deadband_percent == 1
}

// Whole entries are among these, since single keys would seldom get through a form.
const gestures: List<Text> = [
  "1",
  "2",
  "3",
  "4",
  "5",
  "x",
  "o",
  "d",
  "u",
  "n",
  "e",
  "a",
  "+",
  "-",
  "[",
  "]",
  "\r",
  "\t",
  up,
  down,
  left,
  right,
  escape,
  end,
  "1aTiny\r1\r1\r1=0.1\r",
  "1aHuge\r900000\r1000000\r1=1000000 1000000=0.1\r",
  "4e0 1 1000000\r",
  " ",
  "5a \r",
  "5a{down}{down} \r",
  "5a {end} \r",
  "3e400\r\r",
  "3{down}e\r1790\r",
  "3{end}e2000\r1800\r",
]

test "whatever is pressed, at any size, the screen matches the plant and undo leads back" (
  choices: List<u8>,
  columns: u8,
  rows: u8,
) {
  set_time_limit(120s)
  var rig = Rig(size: (columns % 120, rows % 40))
  for choice in choices.first_items(15) { _ = rig.press(gestures[choice % gestures.size]) }
  fresh = rig.app.plant.study()
  expect rig.app.study.hours == fresh.hours and rig.app.study.bands == fresh.bands

  // No typed point is kept out of sight, on a step that has gone.
  expect fresh.ladder.typed.sum(points => points.count()) == rig.app.plant.lineup.point_count()
  expect Plant.from_json(rig.app.plant.to_json()) == rig.app.plant

  rig.session.resize((80, 24))
  _ = rig.press(escape)
  _ = rig.press("u".repeat(20))
  expect rig.app.plant == example.hall()
}
