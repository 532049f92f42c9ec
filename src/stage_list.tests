// Page 5, and the form for an extra stage.
import ./example
import ./helpers { hall_with, plain }
import ./rig { Rig, adding, listed_lines, shows }
import ./rig { down, end, erase_line, escape, up }

// What the list shows

test "a stage of South alone ends the example's cycling" {
  var rig = Rig(hall_with(["South"]))
  screen = rig.press("5")
  expect listed_lines(screen) == [
    "1 order Pony 120–500 4",
    "2 extra South 450–1,500 38",
    "3 order Pony, North 620–2,000 40",
    "4 order Pony, North, South 1,070–3,500 71",
    "5 order Pony, North, South, Veteran 1,770–4,900 15",
  ]
  expect shows(screen, "22 51,281 137 0 26 0")
    and shows(screen, "5 Stages s save table u undo q quit")

  machines = rig.press("1")
  expect shows(machines, "Pony 120–500 5 130") and shows(machines, "South 450–1,500 11 124")
  expect listed_lines(rig.press("3")) == [
    "1 ↔ 2 500 450 South Pony",
    "2 ↔ 3 1,350 1,200 Pony, North South",
    "3 ↔ 4 1,800 1,600 South",
    "4 ↔ 5 3,150 2,800 Veteran",
  ]
}

test "a waiting stage is listed last with its reason, and comes into use when that has gone" {
  var rig = Rig(hall_with(["South", "North"]))
  at_first = listed_lines(rig.press("5"))
  expect at_first[1] == "2 extra South 450–1,500 38"
  expect at_first[5..] == ["extra North 500–1,500", "Waits: stage 2 has the same capacity"]
  expect rig.app.study.totals == hall_with(["South"]).study().totals

  lines = listed_lines(rig.press("1{down}{down}o5"))
  expect lines[1].starts_with("2 extra North") and rig.app.study.ladder.top() == 4
  expect lines[4..] == ["extra South 450–1,500", "Waits: South is out of service"]
  expect rig.app.study.totals
    is Totals { starts: 13, kwh: 58_472, hours_cycling: 1, hours_short: 7, .. }

  again = listed_lines(rig.press("1o5"))
  expect again[1].starts_with("2 extra South") and again[5..] == at_first[5..]
  expect rig.app.study.totals.hours_cycling == 0
}

// The form

test "an extra stage is added by ticking its machines, and is then the chosen one" {
  var rig = Rig()
  screen = rig.press("5a {down}{down} {up}{up} ")
  expect shows(screen, "[ ] Pony 120–500 kW") and shows(screen, "[x] South 450–1,500 kW")
  _ = rig.press("\r")
  expect rig.app.plant == hall_with(["South"]) and rig.app.dialog is none and rig.app.stage_row == 1
}

test "no machines, or the same as another extra stage, are refused with the reason" {
  (keys, reason) =
    each(("5a\r", "needs at least one machine"), (adding(2), "has the same machines"))
  var rig = Rig(hall_with(["South"]))
  expect shows(rig.press(keys), reason) and rig.app.dialog is not none
  _ = rig.press(escape)
  expect rig.app.plant == hall_with(["South"]) and rig.app.dialog is none
}

test "a machine that's out of service can be ticked, even if they all are" {
  var rig = Rig()
  expect shows(rig.press("o{down}o{down}o{down}o5ed"), "no chillers in service")
  expect shows(rig.press("a {down} "), "[x] North out of service")
  expect shows(rig.press("\r"), "Waits: Pony, North are out of service")
}

test "at 80 by 24, the last of many machines can be ticked" {
  var plant = example.hall()
  for i in 0..30 { plant.lineup.add(plain("CH-{i}", 1, 900)) }
  var rig = Rig(plant)
  screen = rig.press("5a\r{end} ")
  expect shows(screen, "[x] CH-29")
    and shows(screen, "at least one")
    and shows(screen, "esc cancel")
  expect shows(rig.press("\r"), "2 extra CH-29 1–900")
}

// Changing and deleting

test "on a stage of the starting order, e and d only say where it's changed" {
  var rig = Rig(hall_with(["South"]))
  expect shows(rig.press("5" + each("", down + down) + each("e", "d")), "changed on page 1")
  expect rig.app.plant == hall_with(["South"]) and rig.app.dialog is none
}

test "d deletes an extra stage, and u brings it back" {
  var rig = Rig()
  _ = rig.press("{adding(2)}d")
  expect rig.app.plant == example.hall()
  expect rig.app.study.totals is Totals { starts: 24, kwh: 52_448, .. }
  expect step_table.to_csv(rig.app.study.ladder).lines()[1]
    == "1,2,500,450,North,,cycles from 450 to 619 kW"
  _ = rig.press("u")
  expect rig.app.plant == hall_with(["South"])
  _ = rig.press("u")
  expect rig.app.plant == example.hall()
}

test "a waiting stage can be changed or deleted, and u takes each back" {
  var rig = Rig(hall_with(["Pony", "South", "North"]))
  expect shows(rig.press("5{down.repeat(5)}e"), "[x] Pony")

  _ = rig.press(" {down}{down}{down} \r")
  expect rig.app.plant == hall_with(["Veteran", "South", "North"]) and rig.app.stage_row == 1
  _ = rig.press("{down.repeat(5)}d")
  expect rig.app.plant == hall_with(["Veteran", "South"])
  _ = rig.press("uu")
  expect rig.app.plant == hall_with(["Pony", "South", "North"])
}

test "an extra stage follows a machine that's edited, and goes when it's deleted" {
  var rig = Rig()
  _ = rig.press("{adding(2)}{adding(1)}1{down}{down}e{erase_line}Main\r\r{erase_line}1400\r\r")
  lines = listed_lines(rig.press("5"))
  expect lines[1].starts_with("2 extra Main") and lines[2].starts_with("3 extra North")
  expect shows(rig.press("3"), "2 ↔ 3 1,260 1,120 North Main") and rig.app.study.totals.starts == 21

  before = rig.app.plant
  expect shows(rig.press("1d"), "1 extra stage went with that machine.")
  expect listed_lines(rig.press("5"))[1].starts_with("2 extra North")
  _ = rig.press("u")
  expect rig.app.plant == before
}

test "deleting a machine counts its extra stages, waiting or not, and says nothing of none" {
  var rig = Rig()
  _ = rig.press("{adding(0)}5a {down}{down} \r")
  expect shows(rig.press("1d"), "2 extra stages went") and rig.app.plant.lineup.extras.is_empty()
  expect not shows(rig.press("d"), "went")
}
