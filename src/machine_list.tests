// Page 1, and the form for a chiller.
import ./example
import ./helpers { hall_with, machines_in_mask, mixed_plant }
import ./plant { Plant }
import ./rig { Rig, adding, listed_lines, shows }
import ./rig { down, erase_line, escape, left, right, up }

// Moving and deleting machines

test "an empty plant offers the example" {
  var rig = Rig(Plant {})
  expect shows(rig.press("{left}{right}odu"), "There are no chillers yet")
  expect shows(rig.press("x"), "Pony 120–500")
}

test "the arrows choose a machine and move it, and u takes each move back" {
  var rig = Rig()
  _ = rig.press("{down}{down}{left}")
  expect rig.stages() == [1, 2, 2, 3]
  _ = rig.press("{up}{up}{right}")
  expect rig.stages() == [1, 1, 1, 2]
  _ = rig.press("u")
  expect rig.stages() == [1, 2, 2, 3]
  _ = rig.press("uu")
  expect rig.app.plant == example.hall() and rig.app.study.totals == example.hall().study().totals
}

test "the last machine can be deleted, and brought back" {
  var rig = Rig()
  expect shows(rig.press("{down}{down}{down}ddddd"), "There are no chillers yet")
  expect shows(rig.press("u"), "Pony")
}

test "an edit, a deletion or a change of service is of the chosen machine alone" {
  row = each(0..4)
  var rig = Rig(), expected = example.hall().lineup.machines
  _ = rig.press(down.repeat(row) + "e{erase_line}Renamed\r\r\r\r")
  expected[row].chiller.name = "Renamed"
  expect rig.app.plant.lineup.machines == expected

  _ = rig.press("o")
  expect rig.stages().find(0) == row and rig.stages().count(stage => stage == 0) == 1

  _ = rig.press("d")
  expected.remove(row)
  expect rig.app.plant.lineup.machines.map(machine => machine.chiller)
    == expected.map(machine => machine.chiller)
}

// The form

test "a chiller is typed in, and starts last" {
  var rig = Rig()
  screen = rig.press("aquad 1\r200\r900\r200=50 900=180\r")
  expect shows(screen, "quad 1 200–900") and rig.app.dialog is none
  expect rig.stages() == [1, 2, 3, 4, 5] and rig.app.machine_row == 4
  expect not rig.session.has_quit()
}

test "a mistake keeps the form open, at the field that's wrong" {
  var rig = Rig(Plant {})
  expect shows(rig.press("aA\r200\r100\r200=50 900=180\r"), "can't be below the lowest")
  expect rig.session.focused_name() == "highest" and rig.stages() == []
  expect shows(rig.press("{erase_line}900\r\r"), "A 200–900")
}

test "editing keeps a machine's stage, and Esc changes nothing" {
  var rig = Rig()
  expect shows(rig.press("{down}e"), "500=104 750=122 1125=170 1500=245")
  _ = rig.press("\t{erase_line}700")
  _ = rig.press(escape)
  expect rig.app.plant == example.hall() and rig.app.dialog is none
  expect shows(rig.press("e\t{erase_line}700\r\r\r"), "North 700–1,500")
  expect rig.stages() == [1, 2, 3, 4]
}

test "a new or edited chiller can't take another's name" {
  var rig = Rig()
  screen = rig.press(each("aSOUTH\r1\r1\r1=1\r", "e{erase_line}south\r\r\r\r"))
  expect shows(screen, "Another chiller has that name.") and rig.app.plant == example.hall()
}

// What the list shows

test "each machine is listed with its own starts, hours and energy" {
  var rig = Rig(mixed_plant(), size: (100, 30))
  screen = rig.press("")
  study = rig.app.study
  for machine in rig.app.plant.lineup.machines {
    stage = machine.stage else continue

    // The screen finds a machine's runs by its row, and this finds them by its name.
    var starts = 0, hours = 0, watt_hours = 0
    for hour in study.hours {
      running = study.ladder.stages[hour.stage].chillers
      at = running.find_where(each => each.name == machine.chiller.name) else continue
      if hour.runs[at].has_started { starts += 1 }
      hours += 1
      watt_hours += hour.runs[at].watt_hours
    }

    range = "{machine.chiller.lowest}–{machine.chiller.highest.with_commas()}"
    kwh = ((watt_hours + 500) / 1000).with_commas()
    runs_in = ["●━━━━━━", "· ●━━━━", "· · ●━━", "· · · ●"][stage - 1]
    expect shows(
      screen,
      "{machine.chiller.name} {range} {starts} {hours} {kwh} {stage} {runs_in} │",
    )
  }
}

test "a machine is shown in every stage that runs it, and marked where the order brings it in" {
  var rig = Rig()
  expect shows(rig.press(adding(0)), "Waits: stage 1 has the same capacity")
  expect rig.app.study.totals == example.hall().study().totals

  machines = listed_lines(rig.press("1{right.repeat(4)}"))
  for row, ending in [" 4 1, ●4–5", " 2 ●2–5", " 3 ●3–5", " 5 ●5"] {
    expect machines[row].ends_with(ending)
  }

  expect rig.app.study.totals is Totals { starts: 13, kwh: 49_993, hours_cycling: 1, .. }
  stages = listed_lines(rig.press("5"))
  for row, start in [
    "1 extra Pony 120",
    "2 order North 500",
    "3 order North, South 950",
    "4 order Pony, North, South 1,070",
    "5 order Pony, North, South, Veteran 1,770",
  ] {
    expect stages[row].starts_with(start)
  }
}

test "a machine that's out of service has no figures, and the others' stages close up" {
  var rig = Rig(hall_with(["South"]))
  lines = listed_lines(rig.press("{down}{down}{down}o"))
  expect lines[0].starts_with("Pony") and lines[0].ends_with(" 1 ●1, 3–4")
  expect lines[1].starts_with("North") and lines[1].ends_with(" 3 ●3–4")
  expect lines[2].starts_with("South") and lines[2].ends_with(" 4 2, ●4")
  expect lines[3] == "Veteran 700–1,400 out of service"
  expect rig.app.study.totals is Totals { starts: 20, hours_short: 4, .. }
}

test "none of a machine's stages is cut off, on a ladder of every choice of machines" {
  var plant = example.hall()
  for mask in 1..16 {
    plant.lineup.set_extra(none, machines_in_mask(plant.lineup, mask))
  }

  // By capacity, the stages are P, V, N, PV, PN, NV, NS, PNV, PNS, NSV and PNSV.
  var rig = Rig(plant, size: (80, 40))
  lines = listed_lines(rig.press(""))
  expect lines[0].ends_with(" 1 ●1, 4–5, 8–9,") and lines[1] == "11"
  expect lines[2].ends_with(" 5 3, ●5–11") and lines[3].ends_with(" 9 7, ●9–11")
  expect lines[4].ends_with(" 11 2, 4, 6, 8, 10,") and lines[5] == "●11"
}

test "a short screen gives up the chart, and keeps the machines" {
  var rig = Rig(size: (80, 16))
  screen = rig.press("")
  expect shows(screen, "Veteran") and not shows(screen, "Ladder")
}
