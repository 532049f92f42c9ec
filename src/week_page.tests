// Page 4, and the form for loads.
import ./example
import ./helpers { hall_with, mixed_plant }
import ./plant { Plant }
import ./rig { Rig, pasted, shows }
import ./rig { escape, left, right, up }

// The calendar

test "the calendar has each hour's spare, stage and mark" {
  var rig = Rig(mixed_plant())
  screen = rig.press("4")
  for day, name in week.day_names {
    cells = rig.app.study.hours[day * 24..][..24].map(hour => {
      spare = if hour.has_spare { "█" } else { "▒" }
      mark = match hour.condition {
        :steady => " "
        :wasteful(_) => "$"
        :cycling => "x"
        :short => "!"
      }

      "{spare}{hour.stage}{mark}"
    })

    expect screen.contains("{name} {cells.join("")}")
  }
}

test "a narrow calendar scrolls to the chosen hour" {
  var rig = Rig(size: (40, 24))
  expect shows(rig.press("4"), "00 01 02") and shows(rig.press(left), "21 22 23")
}

test "n visits every marked hour, and no other" {
  var rig = Rig(), visited = Set<Int>()
  _ = rig.press("4")
  for _ in 0..40 {
    _ = rig.press("n")
    visited.add(rig.app.hour)
    expect rig.app.study.hours[rig.app.hour].condition is not :steady
  }

  expect visited.size == rig.app.study.hours.count(hour => hour.condition is not :steady)
}

// The chosen hour

test "the Week page shows what each machine did in the chosen hour" {
  var rig = Rig()
  expect shows(rig.press("4"), "Mon 00:00, 1,336 kW, stage 2, no spare")

  // Saturday's coolest hour is in the gap between stages 1 and 2.
  screen = rig.press("{up}{up}{right}{right}{right}")
  expect shows(screen, "Sat 03:00, 540 kW, stage 2, no spare")
  expect shows(screen, "Cycling: on at 620 kW, its lowest, for 87% of the hour, using 123.7 kWh.")
  expect shows(screen, "North 500.0 500–1,500 90.6 started")
}

test "a short hour and a wasteful one show each machine beside its own range" {
  var rig = Rig(mixed_plant())
  short = rig.press("4")
  expect shows(short, "Short by 100 kW, using 905.0 kWh.")
  expect shows(short, "South 1,500.0 450–1,500 238.0") and not shows(short, "Retired")

  wasteful = rig.press("nnnn")
  expect shows(wasteful, "Wed 13:00, 3,372 kW, stage 4, has a spare")
  expect shows(wasteful, "Wasteful: 608.3 kWh, where stage 3 would use 568.0.")
  expect shows(wasteful, "Pony 314.5 120–500 66.9")
  expect shows(wasteful, "Veteran 1,058.3 700–1,400 241.7")
}

test "each hour of a day says whether it has a spare, and which machines started" {
  var rig = Rig(mixed_plant())
  _ = rig.press("4")
  for at in 0..24 {
    hour = rig.app.study.hours[at]
    screen = rig.press(if at == 0 { "" } else { right })
    spare = if hour.has_spare { "has a spare" } else { "no spare" }
    expect shows(screen, "{hour.load.with_commas()} kW, stage {hour.stage}, {spare}")
    for place, chiller in rig.app.study.ladder.stages[hour.stage].chillers {
      line =
        screen.lines().first_where(each => each.contains(chiller.name)) else panic("not listed")
      expect line.contains("started") == hour.runs[place].has_started
    }
  }
}

test "the stages that are passed through within an hour start nothing" {
  var plant = hall_with(["South"])
  plant.loads.fill(400)
  (plant.loads[1], plant.loads[2]) = (2500, 1000)
  var rig = Rig(plant)
  expect rig.press("4").contains("Mon ▒1 ▒4 ▒2 ▒1 ") and rig.app.study.totals.starts == 3
  for expected in ["North South", "", "Pony"] {
    started = rig.press(right).lines().filter(line => line.contains("started"))
    expect started.map(line => line.words().list()[1]).join(" ") == expected
  }
}

// Typing and pasting loads

test "loads are typed or pasted into the week, and replayed at once" {
  var rig = Rig()
  expect shows(rig.press("4{right}e9000 x\r"), `"x" isn't a load`)
  expect rig.app.plant == example.hall()
  expect shows(rig.press("\x7f0\r"), "Mon 03:00")
  expect rig.app.plant.loads[..3] == [1336, 9000, 0] and rig.app.study.totals.hours_short == 1

  _ = rig.press("\r\x1b[200~10\r\n20\r\n\x1b[201~\r")
  expect rig.app.plant.loads[3..5] == [10, 20] and rig.app.dialog is none
}

test "pasted rows fill the hours across and then down" {
  var rig = Rig()
  _ = rig.press("4e{pasted("1000\t1100\r\n1200\t1300\r\n")}\r")
  expect rig.app.plant.loads[..5] == [1000, 1100, 1200, 1300, 1150]
  expect rig.app.study.totals.kwh == 52_400
}

test "two columns that are pasted one after the other stay apart" {
  var rig = Rig()
  _ = rig.press("4e{pasted("600\r\n700\r\n")}{pasted("800\r\n900\r\n")}\r")
  expect rig.app.plant.loads[..5] == [600, 700, 800, 900, 1150]
}

test "the Tab key parts two loads" {
  var rig = Rig()
  _ = rig.press("4e700\t800\r")
  expect rig.app.plant.loads[..3] == [700, 800, 1196]
}

test "a separator counts once, however it arrives and wherever the cursor is" {
  // The keys are Space, Tab, Ctrl-J and Alt-Enter.
  separator = if each(true, false) {
    each(" ", "\t", "\n", "\x1b\r")
  } else {
    pasted(each(" ", "\t", "\n", "\r", "\r\n"))
  }

  (keys, outcome) = each(
    ("70{separator}80", "Mon 02:00, "),
    ("0{left}7{right}0{left}{separator}8", "Mon 02:00, "),
    ("70{separator}80{separator}{separator}", "Mon 02:00, "),
    ("70{separator}{separator}80", "there's no load for Mon 01:00."),
    ("{separator}70 80", "there's no load for Mon 00:00."),
  )

  var expected = example.hall().loads, rig = Rig(Plant { loads: expected })
  expect shows(rig.press("4e{keys}\r"), outcome)
  if rig.app.dialog is none { (expected[0], expected[1]) = (70, 80) }
  expect rig.app.plant.loads == expected
}

test "an entry means the same, wherever it's cut into two pastes" {
  text = each("1\t2\n3\n", "1\n\n3\n", "\n2\t3")
  cut = each(0..=text.size)
  var whole = Rig(Plant {}), in_two = Rig(Plant {})
  expect in_two.press("4e{pasted(text[..cut])}{pasted(text[cut..])}\r")
    == whole.press("4e{pasted(text)}\r")
  expect in_two.app.plant == whole.app.plant
}

// Empty cells

test "a pasted week that lacks a reading is refused, and the hour is named" {
  var rig = Rig(), cells = example.hall().loads.map(load => "{load}\r\n")
  cells[2] = "\r\n"
  screen = rig.press("4e{pasted(cells.join(""))}\r")
  expect shows(screen, "Not accepted: there's no load for Mon 02:00.")

  _ = rig.press(escape)
  expect rig.app.plant == example.hall() and rig.app.dialog is none
  expect rig.app.study.totals.starts == 24 and rig.app.study.totals.kwh == 52_448
}

test "an empty cell at the end of a row, or before the first load, is refused" {
  (text, hour) = each(("1000\t\r\n1200\t1300\r\n", "Mon 01:00"), ("\n1100\n1200", "Mon 00:00"))
  var rig = Rig()
  expect shows(rig.press("4e{pasted(text)}\r"), "Not accepted: there's no load for {hour}.")
  expect rig.app.plant == example.hall()
}

test "a doubled space is an empty cell, which takes up an hour, and stays to be corrected" {
  var rig = Rig()
  expect shows(rig.press("4{left}{left}{left}e700  800\r"), "there's no load for Sun 22:00.")
  _ = rig.press(escape)
  screen = rig.press("{right}e700  800\r")
  expect shows(screen, "that's 3 loads, and the week has room for 2.")
  expect screen.contains("700  800") and rig.app.plant == example.hall()

  _ = rig.press("{left}{left}{left}\x7f{right}{right}{right}  \r")
  expect rig.app.plant.loads == example.hall().loads[..166] + [700, 800]
}

test "a missing reading is filled in where it belongs, in a whole pasted week" {
  var rig = Rig(Plant {}), cells = example.hall().loads.map(load => "{load}\r\n")
  cells[2] = "\r\n"
  _ = rig.press("4e{pasted(cells.join(""))}\r")

  // Ctrl-R does nothing here, and Ctrl-A goes to the start.
  expect rig.press("\x12\x01").contains("1336 1258  1150 1150")
  _ = rig.press(right.repeat(10) + pasted("1196") + "\r")
  expect rig.app.plant.loads == example.hall().loads
}
