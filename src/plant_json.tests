import ./example
import ./helpers { Sketch, machines_where }

test "a plant is the same after it's saved and read back" (sketches: List<Sketch>, tuning: Tuning) {
  var plant = Plant { ..example.hall(), tuning }
  for sketch in sketches.first_items(5) { plant.lineup.add(sketch.chiller("\"Süd\"")) }
  plant.lineup.toggle_service(1)
  plant.lineup.move(2, :earlier)
  expect Plant.from_json(plant.to_json()) == plant
}

test "a file that was edited to break a rule is refused, with the reason" {
  (from, to, reason) = each(
    (`"lowest": 120`, `"lowest": 501`, "the lowest output can't be above the highest"),
    (`"lowest": 120`, `"lowest": 119`, "power use must reach"),
    (`"output": 250`, `"output": 120`, "each load once"),
    (`"name": "Pony"`, `"name": " "`, "needs a name"),
    (`"stage": 2`, `"stage": 9000000000000000000`, "none left out"),
    (`"stage": 2`, `"stage": 0`, "stage"),
    (`"stage": 2`, `"stages": 2`, "isn't known"),
    (`"deadband_percent": 10`, `"deadband_percent": 0`, "deadband_percent"),
    (`"hourly_loads": [`, `"hourly_loads": [5,`, "168"),
  )
  _ = Plant.from_json(example.hall().to_json().replace(from, to)) catch e {
    expect e.reason.contains(reason)
    return
  }

  panic("it was accepted")
}

test "extra stages are read back in their order, even where machines share a name" (
  sketches: [Sketch; 3],
  choices: List<[Bool; 7]>,
) {
  var plant = example.hall()
  for sketch in sketches { plant.lineup.add(sketch.chiller("South")) }
  plant.lineup.toggle_service(1)
  for ticks in choices {
    plant.lineup.set_extra(none, machines_where(plant.lineup, row => ticks[row])) catch _ {}
  }

  expect Plant.from_json(plant.to_json()) == plant
}

// The example's file, with these extra stages written in by hand.
fn file_with_extras(extras: Str) -> Text {
  example.hall().to_json().replace(`"tuning"`, "\"extra_stages\": {extras}, \"tuning\"")
}

test "a file names the machines of an extra stage, in any order" {
  plant = Plant.from_json(file_with_extras(`[[{"name": "Veteran"}, {"name": "North"}]]`))
  expect plant.lineup.extras == [MachineSet.of([1, 3])]
  expect not example.hall().to_json().contains("extra_stages")
}

test "a file with a bad extra stage is refused, with the reason" {
  (extras, reason) = each(
    (`[[]]`, "at least one machine"),
    (`[[{"name": "West"}]]`, `"West" isn't a known machine`),
    (`[[{"name": "Pony"}, {"name": "West"}]]`, `"West" isn't a known machine`),
    (`[[{"name": "Pony", "namesake": 2}]]`, `"Pony" isn't a known machine`),
    (`[[{"name": "Pony"}, {"name": "Pony"}]]`, "twice"),
    (
      `[[{"name": "Pony"}, {"name": "South"}], [{"name": "South"}, {"name": "Pony"}]]`,
      "extra_stages[1]: Another extra stage has the same machines.",
    ),
  )
  _ = Plant.from_json(file_with_extras(extras)) catch e {
    expect e.reason.contains(reason)
    return
  }

  panic("it was accepted")
}

test "a name that two machines have doesn't pick either by itself" {
  file = file_with_extras(`[[{"name": "South"}]]`).replace(`"North"`, `"South"`)
  expect Plant.from_json(file) fails Unreadable { .. }
}

test "typed points are read back, used or not, even where machines share a name" (
  sketches: [Sketch; 3],
  choices: [[Bool; 7]; 3],
  typings: [Points; 9],
) {
  var plant = example.hall()
  for sketch in sketches { plant.lineup.add(sketch.chiller("South")) }
  for ticks in choices {
    plant.lineup.set_extra(none, machines_where(plant.lineup, row => ticks[row])) catch _ {}
  }

  for at, sides in reverse plant.lineup.ladder(plant.tuning).all_sides() {
    plant.lineup.set_points(sides, typings[at])
  }

  expect Plant.from_json(plant.to_json()) == plant
}

// The example's file, with these typed steps written in by hand.
fn file_with_typed(steps: [Text]) -> Text {
  example.hall().to_json().replace(`"tuning"`, "\"typed_steps\": [{steps.join(",")}], \"tuning\"")
}

// That's the example's first step, with these fields added.
fn first_step(fields: Str) -> Text {
  `{"lower": [{"name": "Pony"}], "upper": [{"name": "North"}, {"name": "Pony"}], ` + fields + "}"
}

test "a file names the machines on either side of a typed step" {
  plant = Plant.from_json(file_with_typed([first_step(`"down_below": 480`)]))
  expect plant.study().ladder.typed_at(1) == Points { down: 480 }
  expect not example.hall().to_json().contains("typed_steps")
}

test "a file with a bad typed step is refused, with the reason" {
  good = first_step(`"up_above": 400`)
  (steps, reason) = each<(List<Text>, Str)>(
    ([good.replace("North", "West")], `"West" isn't a known machine`),
    ([good.replace("North", "South")], "typed_steps[0]: the ladder has no such step"),
    ([good, first_step(`"down_below": 300`)], "typed_steps[1]: that step is there twice"),
    ([first_step(`"up_above": 0`)], "up_above"),
    ([first_step(`"down_below": -1`)], "down_below"),
    ([first_step(`"down": 300`)], "isn't known"),
  )
  _ = Plant.from_json(file_with_typed(steps)) catch e {
    expect e.reason.contains(reason)
    return
  }

  panic("it was accepted")
}
