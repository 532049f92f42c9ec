import ./example
import ./chiller { Power }
import ./helpers { Sketch, curved, plain, sloped }
import ./week { Load }

test "a plant is the same after it's saved and read back" (sketches: List<Sketch>, tuning: Tuning) {
  var plant = Plant { ..example.hall(), tuning }
  for sketch in sketches.first_items(5) { plant.lineup.add(sketch.chiller("\"Süd\"")) }
  plant.lineup.toggle_service(1)
  plant.lineup.move(2, :earlier)
  expect Plant.from_json(plant.to_json()) == plant
}

test "a file that was edited to break a rule is refused, with the reason" {
  (from, to, reason) = each(
    (`"lowest": 120`, `"lowest": 501`, "the lowest output can't be above the highest"),
    (`"lowest": 120`, `"lowest": 119`, "power use must reach"),
    (`"output": 250`, `"output": 120`, "each load once"),
    (`"name": "Pony"`, `"name": " "`, "needs a name"),
    (`"stage": 2`, `"stage": 9000000000000000000`, "none left out"),
    (`"stage": 2`, `"stage": 0`, "stage"),
    (`"stage": 2`, `"stages": 2`, "isn't known"),
    (`"deadband_percent": 10`, `"deadband_percent": 0`, "deadband_percent"),
    (`"hourly_loads": [`, `"hourly_loads": [5,`, "168"),
  )
  _ = Plant.from_json(example.hall().to_json().replace(from, to)) catch e {
    expect e.reason.contains(reason)
    return
  }

  panic("it was accepted")
}

test "extra stages are read back in their order, even where machines share a name" (
  sketches: [Sketch; 3],
  choices: List<[Bool; 7]>,
) {
  var plant = example.hall()
  for sketch in sketches { plant.lineup.add(sketch.chiller("South")) }
  plant.lineup.toggle_service(1)
  for ticks in choices {
    plant.lineup.set_extra(none, ticks) catch _ {}
  }

  expect Plant.from_json(plant.to_json()) == plant
}

// The example's file, with these extra stages written in by hand.
fn file_with_extras(extras: Str) -> Text {
  example.hall().to_json().replace(`"tuning"`, "\"extra_stages\": {extras}, \"tuning\"")
}

test "a file names the machines of an extra stage, in any order" {
  plant = Plant.from_json(file_with_extras(`[[{"name": "Veteran"}, {"name": "North"}]]`))
  expect plant.lineup.extras == [[false, true, false, true]]
  expect not example.hall().to_json().contains("extra_stages")
}

test "a file with a bad extra stage is refused, with the reason" {
  (extras, reason) = each(
    (`[[]]`, "at least one machine"),
    (`[[{"name": "West"}]]`, `"West" isn't a known machine`),
    (`[[{"name": "Pony"}, {"name": "West"}]]`, `"West" isn't a known machine`),
    (`[[{"name": "Pony", "namesake": 2}]]`, `"Pony" isn't a known machine`),
    (`[[{"name": "Pony"}, {"name": "Pony"}]]`, "twice"),
    (
      `[[{"name": "Pony"}, {"name": "South"}], [{"name": "South"}, {"name": "Pony"}]]`,
      "extra_stages[1]: Another extra stage has the same machines.",
    ),
  )
  _ = Plant.from_json(file_with_extras(extras)) catch e {
    expect e.reason.contains(reason)
    return
  }

  panic("it was accepted")
}

test "a name that two machines have doesn't pick either by itself" {
  file = file_with_extras(`[[{"name": "South"}]]`).replace(`"North"`, `"South"`)
  expect Plant.from_json(file) fails Unreadable { .. }
}

test "typed points are read back, used or not, even where machines share a name" (
  sketches: [Sketch; 3],
  choices: [[Bool; 7]; 3],
  typings: [Points; 9],
) {
  var plant = example.hall()
  for sketch in sketches { plant.lineup.add(sketch.chiller("South")) }
  for ticks in choices {
    plant.lineup.set_extra(none, ticks) catch _ {}
  }

  for at, sides in reverse plant.lineup.steps_of(plant.lineup.ladder(plant.tuning)) {
    plant.lineup.set_points(sides, typings[at])
  }

  expect Plant.from_json(plant.to_json()) == plant
}

// The example's file, with these typed steps written in by hand.
fn file_with_typed(steps: [Text]) -> Text {
  example.hall().to_json().replace(`"tuning"`, "\"typed_steps\": [{steps.join(",")}], \"tuning\"")
}

// That's the example's first step, with these fields added.
fn first_step(fields: Str) -> Text {
  `{"lower": [{"name": "Pony"}], "upper": [{"name": "North"}, {"name": "Pony"}], ` + fields + "}"
}

test "a file names the machines on either side of a typed step" {
  plant = Plant.from_json(file_with_typed([first_step(`"down_below": 480`)]))
  expect plant.study().ladder.typed_at(1) == Points { down: 480 }
  expect not example.hall().to_json().contains("typed_steps")
}

test "a file with a bad typed step is refused, with the reason" {
  good = first_step(`"up_above": 400`)
  (steps, reason) = each<(List<Text>, Str)>(
    ([good.replace("North", "West")], `"West" isn't a known machine`),
    ([good.replace("North", "South")], "typed_steps[0]: the ladder has no such step"),
    ([good, first_step(`"down_below": 300`)], "typed_steps[1]: that step is there twice"),
    ([first_step(`"up_above": 0`)], "up_above"),
    ([first_step(`"down_below": -1`)], "down_below"),
    ([first_step(`"down": 300`)], "isn't known"),
  )
  _ = Plant.from_json(file_with_typed(steps)) catch e {
    expect e.reason.contains(reason)
    return
  }

  panic("it was accepted")
}

// B is at its best at 300 kW, so stage 1 is wasteful around 600 kW, far from any step or limit.
fn plant_with_sweet_spot(power_at_best: Power) -> Plant {
  var plant = Plant {}
  plant.lineup.add(sloped("A", 100, 1000, 50, 500))
  plant.lineup.add(curved("B", [(100, 60), (300, power_at_best), (1000, 500)]))
  plant
}

fn Study.verdict_at(self, load: Int) -> survey.Verdict {
  @bands.first_where(band => band.has(load))?.verdict else panic("{load} is in no band")
}

test "one hour far beyond the plant doesn't hide a band of waste" {
  var plant = plant_with_sweet_spot(134)
  expect plant.study().verdict_at(600) == :wasteful(1, 2)
  plant.loads[0] = 1_000_000
  expect plant.study().verdict_at(600) == :wasteful(1, 2)
}

test "a wasteful hour isn't listed as steady, however thin its band" {
  var plant = plant_with_sweet_spot(135.7)
  plant.lineup.add(plain("C", 1000, 5000))
  plant.loads[0] = 600
  study = plant.study()
  expect study.hours[0].condition == :wasteful(2)
  expect study.verdict_at(600) == :wasteful(1, 2)
}

// A machine of 20 to 600 kW, which draws less than usual at one output in between.
data Dip { best: BestOutput, saving: SavingPercent }
type BestOutput = Int where 20 < it < 600
type SavingPercent = Int where 0 <= it <= 60

fn Dip.chiller(self) -> chiller.Chiller {
  curved("M", [(20, 4), (@best, Power.units(@best * (100 - @saving) / 50)), (600, 120)])
}

test "up to 2,000 kW of plant, every load is marked truly, whatever the week holds" (
  dips: [Dip; 3],
  tuning: Tuning,
  below_limit: Load,
) {
  var plant = Plant { tuning }
  for dip in dips { plant.lineup.add(dip.chiller()) }
  plant.loads[0] = chiller.max_kw - below_limit
  study = plant.study()
  for load in 1..=study.ladder.capacity() {
    expect study.verdict_at(load) == survey.judge(study.ladder, load)
  }
}
