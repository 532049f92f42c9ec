// Rows that wrap, on pages 1, 3 and 5.
import ./example
import ./helpers { machines_in_mask, plain, plant_of, sloped, with_extras }
import ./plant { Plant }
import ./rig { Rig, listed_lines, shows }
import ./rig { down, end, escape, page_down, page_up, up }

fn north_hall() -> Plant {
  small = List.filled_by(6, i => sloped("North Hall {i + 1}", 100, 500, 20, 100))
  with_extras(plant_of(small + [sloped("Big", 800, 3500, 160, 700)]), ["Big"])
}

// No two names share a word. Those of the first machines are the longest.
fn long_named_plant(name_size: u8, masks: [u16]) -> Plant {
  var plant = Plant {}
  for row in 0..12 {
    words = List.filled_by(name_size / (row + 8) + 1, word => "m{row}w{word}.")
    plant.lineup.add(plain(words.join(" "), 1, 10 + row))
  }

  for mask in masks {
    // One that's empty, or is there already, is left out.
    plant.lineup.set_extra(none, machines_in_mask(plant.lineup, mask)) catch _ {}
  }

  plant
}

test "a list of machines that's too long for its column wraps" {
  var plant = example.hall()
  for name in ["Basement East", "Basement West"] { plant.lineup.add(plain(name, 1, 900)) }
  var rig = Rig(with_extras(plant, ["Basement East+Basement West"]), size: (80, 30))
  expect listed_lines(rig.press("3"))[..2] == ["1 ↔ 2 450 400 Basement East, Pony", "Basement West"]
  expect listed_lines(rig.press("5")).last_items(2)
    == ["7 order Pony, North, South, Veteran, Basement East, 1,772–6,700 0", "Basement West"]
}

test "at 80 by 24, all of a machine's stages can be read, however many there are" {
  // Every choice of machines has its own capacity, and the first is in every other stage.
  var plant = plant_of(List.filled_by(6, row => plain("M{row}", 1, 100 << row)))
  for mask in 1..64 {
    plant.lineup.set_extra(none, machines_in_mask(plant.lineup, mask))
  }

  var rig = Rig(plant)
  _ = rig.press("")
  listed = (rig.read_chosen_row().join(" ") + ",").replace("●", " ")
  for number in 1..64 by 2 { expect listed.words().has("{number},") }
}

test "at 80 by 24, every machine that a step stops or starts can be read" {
  var rig = Rig(north_hall())
  from = each(6, 7)
  _ = rig.press("3{down.repeat(from - 1)}")
  views = rig.read_chosen_row()
  for number in 1..=6 { expect views.any(view => shows(view, "North Hall {number}")) }
  expect views.all(view => shows(view, "{from} ↔ {from + 1}"))
}

test "at 80 by 24, all of a long stage's machines can be read, and why it waits" {
  names = List.filled_by(40, row => "Trane CVHF Chiller {row + 1}")
  plant = plant_of(names.map(name => sloped(name, 100, 500, 20, 100)))
  var rig = Rig(with_extras(plant, [names[1..].join("+")]))
  _ = rig.press("5{end}")
  text = rig.read_chosen_row().join(" ")
  numbers = text.replace(",", " ").words().filter_map(word => word.to_int())
  for number in 2..=40 { expect numbers.has(number) }
  expect shows(text, "Waits: stage 39 has the same capacity")
}

test "a cell that would just fit is read whole beside one that doesn't, from either direction" {
  north = List.filled_by(6, i => plain("North Hall {i + 1}", 100, 500))
  south = List.filled_by(5, i => plain("South Hall {i + 1}", 100, 610))
  var rig = Rig(with_extras(plant_of(north + south), [south.map(each => each.name).join("+")]))
  _ = rig.press("3" + each(down.repeat(5), down.repeat(8) + up.repeat(3)))
  text = rig.read_chosen_row().join("\n")
  for i in 1..=5 {
    expect shows(text, "North Hall {i + 1}") and shows(text, "South Hall {i}")
  }

  expect shows(text, "North Hall 1")
}

test "another row starts at its first line, and a form keeps Page Down for itself" {
  var rig = Rig(north_hall())
  expect shows(rig.press("3{down.repeat(5)}{page_down}"), "Lines 3–6 of this row's 6.")
  expect shows(rig.press(down), "Lines 1–4 of this row's 6.")
  _ = rig.press("e{page_down}")
  expect shows(rig.press(escape), "Lines 1–4 of this row's 6.")
}

test "from 80 by 24 up, the keys reach all of any row, and the screen says when they're needed" (
  name_size: u8,
  masks: [u16; 4],
  is_one_out: Bool,
  extra_size: (u8, u8),
  warning_lines: u8,
  row: u8,
) {
  set_time_limit(120s)
  var plant = long_named_plant(name_size, masks)
  if is_one_out { plant.lineup.toggle_service(0) }
  columns = 80 + extra_size.0 % 30
  var rig = Rig(plant, size: (columns, 24 + extra_size.1 % 12))
  var roomy = Rig(plant, size: (columns, 300))
  rig.app.warning = List.filled(warning_lines % 6, "Not saved").join("\n")

  keys = each("3", "5") + down.repeat(row % 16)
  _ = (rig.press(keys), roomy.press(keys))
  whole = roomy.chosen_row()
  views = rig.read_chosen_row()
  expect (views.size == 1) == (views[0] == whole)
  expect Set.of(views.join(" ").words().list()) == Set.of(whole.words().list())

  for view in reverse views[..views.size - 1] {
    expect shows(rig.press(""), "Page Up")
    _ = rig.press(page_up)
    expect rig.chosen_row() == view
  }
}
