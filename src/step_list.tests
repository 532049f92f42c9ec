// Page 3, and the form for a step's points.
import ./example
import ./helpers { typed_hall }
import ./ladder { Points }
import ./plant { Plant }
import ./rig { Rig, adding, listed_lines, pasted, shows, typing }
import ./rig { down, erase_line, escape, home, left, up }

// Returns what the plant's file would hold, without its spaces and line breaks.
fn Rig.saved_text(self) -> Text { @app.plant.to_json().words().list().join("") }

// What the list shows

test "the Steps page follows the two settings" {
  var rig = Rig()
  expect shows(rig.press("3"), "1 ↔ 2 500 450 North 450–619")
  expect shows(rig.press(""), "2 ↔ 3 1,800 1,600 South")
  expect shows(rig.press("---+]]]["), "2 ↔ 3 1,760 1,520 South")
}

test "the Steps page stars just the points that are typed" {
  var rig = Rig(typed_hall(2, Points { up: 1900 }))
  screen = rig.press("3")
  expect shows(screen, "* typed") and not shows(screen, "not in use")
  expect listed_lines(screen)
    == ["1 ↔ 2 500 450 North 450–619", "2 ↔ 3 * 1,900 1,700 South", "3 ↔ 4 3,150 2,800 Veteran"]

  var untyped = Rig()
  expect not untyped.press("3").contains("*")
}

// Typing points

test "a step is brought forward to keep a spare, and the others stay as they were" {
  var rig = Rig()
  before = rig.table_rows()
  expect shows(rig.press(typing(3, "2000", "1800")), "3 ↔ 4 * 2,000 * 1,800 Veteran")
  expect rig.app.study.totals
    is Totals { starts: 27, kwh: 57_844, hours_without_spare: 88, hours_wasteful: 68, .. }
  expect rig.table_rows() == before[..2] + ["3,4,2000,1800,Veteran,,"]

  var reopened = Rig(Plant.from_json(rig.app.plant.to_json()))
  screen = reopened.press("3{down}{down}e")
  expect shows(screen, "Up above 2000") and shows(screen, "Down below 1800")
  expect reopened.app.study.totals == rig.app.study.totals
}

test "a typed step-up point keeps the usual deadband, which the setting still moves" {
  var rig = Rig()
  _ = rig.press(typing(2, "1900", ""))
  expect rig.steps() == "500/450 1900/1700 3150/2800"
  expect rig.app.study.totals.hours_without_spare == 142
  _ = rig.press("-]")
  expect rig.steps() == "500/445 1900/1680 3115/2730"
}

test "a typed step-down point leaves the step-up point to the program" {
  var rig = Rig()
  _ = rig.press(typing(2, "", "1200"))
  expect rig.steps() == "500/450 1800/1200 3150/2800"
  expect rig.app.study.totals is Totals { starts: 21, hours_without_spare: 111, .. }
  _ = rig.press("+")
  expect rig.steps() == "500/450 1820/1200 3185/2835"
}

test "text that isn't whole kW is refused, Esc changes nothing, and blanks give the step back" {
  var rig = Rig()
  _ = rig.press(typing(3, "2000", "1800"))
  text = each("abc", "1900.5", "-5", pasted("19\t00"), pasted("19\r\n00"))
  (keys, field) = each((typing(3, text, "1800"), "up"), (typing(3, "2000", text), "down"))
  expect shows(rig.press(keys), "a whole number of kW") and rig.session.focused_name() == field
  _ = rig.press(escape)
  expect rig.steps().ends_with(" 2000/1800") and rig.app.dialog is none

  expect not shows(rig.press(typing(3, "", "")), "forgotten")
  expect rig.steps().ends_with(" 3150/2800") and rig.app.study.totals.starts == 24
  expect rig.app.plant == example.hall()
}

test "e opens the last step if the chosen one has gone, and nothing if there are none" {
  var rig = Rig()
  expect shows(rig.press("3{down}{down}1o3e"), "Step 2 ↔ 3, in kW")
  _ = rig.press(escape)
  _ = rig.press("1{down}o{down}o3e")
  expect rig.app.dialog is none
}

test "u undoes each change to typed points, and accepting the same ones isn't a change" {
  var rig = Rig()
  _ = rig.press(typing(2, "1900", "") + typing(1, "", "480") + typing(2, "1700", "1000"))
  _ = rig.press("e\r\r")
  for steps in [
    "500/480 1700/1000", "500/480 1900/1700", "500/450 1900/1700", "500/450 1800/1600",
  ] {
    expect rig.steps().starts_with(steps)
    _ = rig.press("u")
  }
}

test "a stage that typed points always take the plant through earns no mark or warning" {
  var rig = Rig()
  _ = rig.press(typing(2, "500", "450"))
  expect rig.table_rows()[..2]
    == ["1,2,500,450,North,,", "2,3,500,450,South,,cycles from 450 to 1069 kW"]
  expect rig.app.study.totals is Totals { starts: 68, hours_cycling: 22, .. }
  expect listed_lines(rig.press("5"))[1] == "2 order Pony, North 620–2,000 0"
  expect rig.app.study.bands.all(band => band.verdict is not :trapped(2) | :wasteful(2, _))
  expect shows(rig.press("2"), "501–619 7 x Too much for stage 1, too little for stage 2")
}

// Typed points that no longer fit

test "a setting that reaches a typed step-down point sets it aside, and every page says so" {
  var rig = Rig(typed_hall(2, Points { down: 1780 }))
  said = "Step 2 ↔ 3 isn't using your typed 1,780: it isn't below the step-up point."
  expect shows(rig.press("-" + each("1", "2", "3", "4", "5")), said)
  screen = rig.press("3")
  expect listed_lines(screen)[1..3] == ["2 ↔ 3 1,780 1,580 South", "(1,780)"]
  expect shows(screen, "( ) typed but not in use")

  screen_after = rig.press("+")
  expect shows(screen_after, "2 ↔ 3 1,800 * 1,780") and not shows(screen_after, "isn't using")
}

test "a machine that shrinks below a typed step-up point sets it aside, and no hour is short" {
  var rig = Rig(typed_hall(3, Points { up: 3500, down: 3300 }))
  screen = rig.press("{down}e\t\t{erase_line}1300\r\r")
  said = "Step 3 ↔ 4 isn't using your typed 3,500: stage 3 gives only 3,300 kW."
  expect shows(screen, said) and shows(screen, "1 more") and rig.app.study.totals.hours_short == 0
  expect listed_lines(rig.press("3"))[2..] == ["3 ↔ 4 2,970 2,640 Veteran", "(3,500) (3,300)"]

  var reopened = Rig(Plant.from_json(rig.app.plant.to_json()))
  expect shows(reopened.press(""), said)
  expect shows(rig.press("1e\t\t{erase_line}1500\r\r3"), "3 ↔ 4 * 3,500 * 3,300")
}

// Typed points whose step moves or goes

test "typed points stay with their step when it's renumbered, and a machine is renamed" {
  var rig = Rig()
  _ = rig.press(typing(3, "2000", "1800") + adding(2))
  _ = rig.press("1{down}{down}{down}e{erase_line}Old\r\r\r\r")
  expect rig.table_rows()[2..] == ["3,4,1800,1600,South,,", "4,5,2000,1800,Old,,"]
  expect rig.app.study.totals is Totals { starts: 25, hours_without_spare: 89, .. }
}

test "an extra stage and a typed step keep their machines when one is added, and another deleted" {
  var rig = Rig()
  _ = rig.press("5a{down} {down} \r" + typing(4, "3000", "2500"))
  _ = rig.press("1aNew\r200\r800\r200=50 800=160\r")
  expect rig.app.study.totals is Totals { starts: 35, kwh: 52_156, .. }
  expect rig.table_rows() == [
    "1,2,500,450,North,,cycles from 450 to 619 kW",
    "2,3,1800,1600,South,Pony,",
    "3,4,2700,2400,Pony,,",
    "4,5,3000,2500,Veteran,,",
    "5,6,4410,3920,New,,",
  ]

  extras = `"extra_stages":[[{"name":"North"},{"name":"South"}]]`
  three = `{"name":"Pony"},{"name":"North"},{"name":"South"}`
  expect rig.saved_text().contains(extras)
  expect rig.saved_text()
    .contains(`"lower":[` + three + `],"upper":[` + three + `,{"name":"Veteran"}]`)

  expect shows(rig.press("{home}d"), "2 typed points were forgotten")
  expect rig.app.study.totals is Totals { starts: 13, kwh: 50_743, .. }
  expect rig.saved_text().contains(extras) and not rig.saved_text().contains("typed_steps")
  expect rig.table_rows()
    == ["1,2,1350,1200,South,,", "2,3,2700,2400,Veteran,,", "3,4,3960,3520,New,,"]
}

test "an edit that leaves a typed step alone says nothing of it" {
  var rig = Rig(typed_hall(1, Points { down: 480 }))
  screen = rig.press(each("{down}{down}{down}" + each("d", "o", left), "aE\r1\r1\r1=1\r", "-]"))
  expect not shows(screen, "forgotten") and rig.app.study.ladder.step(1).down == 480
}

test "any edit that takes a step off the ladder says that its points were forgotten" {
  keys = each("{down}{down}{down}" + each("d", "o", left), "d", "5a{down} {down} \r")
  plant = typed_hall(if keys.starts_with("5") { 2 } else { 3 }, Points { up: 2000, down: 1800 })
  var rig = Rig(plant)
  expect shows(rig.press(keys), "2 typed points were forgotten")
  expect rig.app.plant.lineup.typed.is_empty()
  expect not shows(rig.press("u"), "forgotten") and rig.app.plant == plant
}

test "a stage that splits a typed step makes it forgotten, and one u brings it back" {
  var rig = Rig()
  _ = rig.press(typing(1, "", "480"))
  expect rig.table_rows()[0] == "1,2,500,480,North,,cycles from 480 to 619 kW"
  expect rig.app.study.totals is Totals { starts: 22, hours_cycling: 7, .. }
  expect shows(rig.press(adding(2)), "1 typed point was forgotten")
  expect rig.steps().starts_with("500/450 ")
  _ = rig.press("u")
  expect rig.steps() == "500/480 1800/1600 3150/2800" and rig.app.plant.lineup.extras.is_empty()
}

test "deleting a machine tells of both its extra stages and its typed points" {
  var rig = Rig(typed_hall(3, Points { up: 2000 }))
  screen = rig.press("{adding(2)}1{down}{down}d")
  expect shows(screen, "1 extra stage went") and shows(screen, "1 typed point was forgotten")
}

test "the message about forgotten points outlasts other edits, and the undoing of them" {
  var rig = Rig(typed_hall(1, Points { down: 480 }))
  for keys in ["{down}{down}{left}{left}", "-", "uu"] {
    expect shows(rig.press(keys), "1 typed point was forgotten")
  }

  expect not shows(rig.press("u"), "forgotten")
}
