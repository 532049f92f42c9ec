// What the four forms have in common. Each one's own tests are with its page's.
import ./example
import ./helpers { hall_with }
import ./rig { Rig, down, escape, shows }

const field_by_field = "enter next field, or accept at the last  esc cancel"

test "each form has its own title and last line, and Esc closes it" {
  (keys, title, last_line) = each(
    ("a", "Add a chiller", field_by_field),
    ("3e", "Step 1 ↔ 2, in kW", field_by_field),
    ("4e", "Load from Mon 00:00, in kW", "enter accept  esc cancel"),
    ("5a", "Add an extra stage", "↑ ↓ choose  space tick or untick  enter accept  esc cancel"),
  )
  var rig = Rig()
  screen = rig.press(keys)
  expect shows(screen, title)

  lines = screen.lines()
  at = lines.find_where(line => line.contains("│ {last_line}  ")) else panic("no such line")
  expect lines[at + 1].contains("╰")
  expect not shows(rig.press(escape), title) and rig.app.plant == example.hall()
}

test "Enter opens the chosen machine with its figures" {
  var rig = Rig()
  screen = rig.press("{down}\r")
  expect shows(screen, "Edit a chiller") and shows(screen, "Name North")
  expect shows(screen, "Lowest output, kW 500") and shows(screen, "Highest output, kW 1500")
  expect shows(screen, "Power use, kW 500=104 750=122 1125=170 1500=245")
}

test "Enter opens nothing on page 3" {
  var rig = Rig()
  before = rig.press("3")
  expect rig.press("\r") == before and rig.app.dialog is none
}

test "Enter opens an extra stage with its machines ticked, but not one of the starting order" {
  var rig = Rig(hall_with(["South"]))
  said = "This stage is part of the starting order, which is changed on page 1."
  expect shows(rig.press("5\r"), said) and rig.app.dialog is none

  screen = rig.press("{down}\r")
  expect shows(screen, "Edit an extra stage") and shows(screen, "[x] South")
  expect screen.count("[x]") == 1
}
