// Page 2.
import ./chiller { Chiller }
import ./example
import ./helpers { mixed_plant, plant_of, sloped, with_extras }
import ./plant { Plant }
import ./rig { Rig, adding, listed_lines, shows, typing }
import ./rig { down, end, up }

fn wasteful_lines(plant: Plant) -> List<Text> {
  var rig = Rig(plant, size: (80, 40))
  listed_lines(rig.press("2")).filter(line => line.contains("$"))
}

// The plant steps up to stage 2 in the first hour, and stays there, inside the deadband.
fn deadband_plant(second: Chiller) -> Plant {
  chillers = [sloped("A", 100, 1000, 22, 220), second, sloped("C", 100, 3000, 20, 600)]
  var plant = with_extras(plant_of(chillers, load: 850), ["C"])
  plant.loads[0] = 1500
  plant
}

// The list

test "the Loads page explains each band, and counts the week's hours in it" {
  var rig = Rig(size: (80, 40))
  screen = rig.press("2")
  expect shows(screen, "1–119 0 x Too little for stage 1, which cycles")
  expect shows(screen, "450–500 1 ~ Stage 2 cycles before it steps down")
  expect shows(screen, "501–619 7 x Too much for stage 1, too little for stage 2")
  expect shows(screen, "kW more than stage 3")
  expect shows(rig.press("1oud{down}oo{down}o2"), "! More than all the machines in service")
}

test "the Loads page lists every band, and nothing else" {
  var rig = Rig(mixed_plant(), size: (100, 30))
  listed = [
    "1–119 0 x Too little for stage 1, which cycles",
    "120–449 4 = Steady",
    "450–500 1 ~ Stage 2 cycles before it steps down",
    "501–569 4 x Too much for stage 1, too little for stage 2",
    "570–2,799 130 = Steady",
    "2,800–3,500 21 $ Stage 4 draws 78.3 kW more than stage 3, at 2,828",
    "3,501–4,900 4 = Steady",
    "4,901–5,000 3 ! More than all the machines in service can give",
    "",
  ]
  lines = rig.press("2").lines()
  for i, band in listed { expect shows(lines[6 + i], "│ {band} │".replace("  ", " ")) }
}

// Waste

test "inside a deadband, a band names the wasteful stage that draws most" {
  plant = deadband_plant(sloped("B", 100, 1000, 200, 400))
  expect plant.study().totals is Totals { kwh: 61_585, hours_wasteful: 168, .. }
  expect wasteful_lines(plant) == [
    "100–799 0 $ Stage 1 draws 9.0 kW more than stage 3, at 449",
    "800–1,800 168 $ Stage 2 draws 209.4 kW more than stage 3, at 1,500",
    "2,400–3,000 0 $ Stage 4 draws 201.4 kW more than stage 3, at 2,700",
  ]
}

test "of two wasteful stages that draw the same, a band names the lower" {
  expect wasteful_lines(deadband_plant(sloped("B", 100, 1000, 22, 220))) == [
    "100–900 167 $ Stage 1 draws 17.0 kW more than stage 3, at 850",
    "901–1,800 1 $ Stage 2 draws 30.0 kW more than stage 3, at 1,500",
  ]
}

test "a band's kW is for the week's worst load in it, or for its middle if it has no hour" {
  bent = helpers.curved("A", [(100, 30), (1500, 330), (2700, 900), (3000, 1050)])
  plant = plant_of([bent, sloped("B", 100, 4000, 20, 800)], load: 2600)
  expect wasteful_lines(with_extras(plant, ["B"])) == [
    "100–2,700 168 $ Stage 1 draws 332.5 kW more than stage 2, at 2,600",
    "3,528–4,000 0 $ Stage 3 draws 63.0 kW more than stage 2, at 3,764",
  ]

  expect wasteful_lines(example.hall()) == [
    "1,766–1,800 2 $ Stage 2 draws 15.8 kW more than stage 3, at 1,780",
    "2,800–3,500 21 $ Stage 4 draws 78.3 kW more than stage 3, at 2,828",
  ]
}

test "a band's line can be read whole at 80 by 24, however large its figures" {
  var rig = Rig(plant_of(["A", "B", "C"].map(name => sloped(name, 1, 1_000_000, 900_000, 900_000))))
  _ = rig.press("2{end}")
  said = "1,600,000–2,000,000 0 $ Stage 3 draws 900,000.0 kW more than stage 2, at 1,800,000"
  expect listed_lines(rig.press(up)).join(" ").contains(said)
}

test "no hour wastes more than its band's line says, apart from rounding and 0.1 kW" (
  sketches: [helpers.Sketch; 4],
  masks: [u8; 8],
  tuning: ladder.Tuning,
  drawn: [helpers.SketchedLoad; 24],
) {
  built = helpers.swapping_ladder(sketches, masks, tuning)
  loads = drawn.map(load => week.Load(load))
  hours = replay.replay(built, loads)
  for band in survey.bands(built, loads) {
    :wasteful(running, better) = band.verdict else continue
    figures =
      explain(built, band, loads).replace(",", "").words().filter_map(word => word.to_float())
    watts = (figures[1] * 1000.0).round().to_int() else panic("it's a small number")
    for hour in hours.filter(each => band.has(each.load)) {
      holding = built.stages.filter(stage => stage.can_hold(hour.load))
      least = holding.map(stage => stage.power_at(hour.load)).min() else panic("its own holds it")
      expect hour.watt_hours() - least <= watts + 50 + 100
    }

    // Nor is it overstated, since the kW is that of the load that the line gives.
    load = figures[3].to_int() else panic("it's a small number")
    excess = built.stages[running].power_at(load) - built.stages[better].power_at(load)
    expect band.has(load) and (excess - watts).abs() <= 50
    expect loads.has(load) or not loads.any(each => band.has(each))
  }
}

// Gaps and traps

test "a rising load that's left cycling is marked, and explained without blaming a fall" {
  var rig = Rig()
  _ = rig.press(adding(2) + adding(3))
  stages = listed_lines(rig.press(""))
  expect stages[1].starts_with("2 extra Veteran") and stages[2].starts_with("3 extra South")
  expect rig.app.study.totals is Totals { starts: 37, hours_cycling: 12, .. }
  expect rig.app.study.bands.filter(band => band.verdict is :gap | :trapped(_)) == [
    Band { first: 1, last: 119, verdict: :gap },
    Band { first: 450, last: 699, verdict: :trapped(2) },
  ]

  screen = rig.press("2")
  expect shows(screen, "450–699 12 ~ Stage 2 cycles, but another stage could hold it")
  expect shows(screen, "~ can be left cycling ! overload x no stage holds")
  expect step_table.to_csv(rig.app.study.ladder).lines()[1].ends_with(",cycles from 450 to 699 kW")

  _ = rig.press("-".repeat(50))
  expect step_table.to_csv(rig.app.study.ladder).lines()[1..3]
    == ["1,2,500,450,Veteran,Pony,cycles from 450 to 590 kW", "2,3,590,450,South,Veteran,"]
}

test "a typed point that takes the plant past stage 1 changes what's said of low loads" {
  var rig = Rig(size: (80, 40))
  _ = rig.press(typing(1, "100", ""))
  expect rig.table_rows()[0] == "1,2,100,50,North,,cycles from 50 to 619 kW"
  expect listed_lines(rig.press("2"))[..3] == [
    "1–119 0 x Too little for any stage",
    "120–500 5 ~ Stage 2 cycles, but another stage could hold it",
    "501–619 7 x Too much for stage 1, too little for stage 2",
  ]
}

test "what's said of a gap or a trap is true of every load in it" (
  sketches: [helpers.Sketch; 4],
  masks: [u8; 8],
  tuning: ladder.Tuning,
) {
  expect_explanations_are_true(helpers.swapping_ladder(sketches, masks, tuning))
}

test "what's said of a gap or a trap is still true, whatever points are typed" (
  sketches: [helpers.Sketch; 4],
  masks: [u8; 8],
  tuning: ladder.Tuning,
  typings: [helpers.Typing; 7],
) {
  built = helpers.swapping_ladder(sketches, masks, tuning)
  expect_explanations_are_true(helpers.with_typed(built, typings))
}

fn expect_explanations_are_true(built: Ladder) {
  // Only a typed point can take the plant past the first stage that's too large for a load.
  has_typed_point = built.typed.any(points => points.count() > 0)
  for band in survey.bands(built, []) {
    if band.verdict is not :gap | :trapped(_) { continue }
    said = explain(built, band, [])
    numbers = said.replace(",", "").words().filter_map(word => word.to_int())
    for load in band.first..=band.last {
      expect built.stages.any(stage => stage.can_hold(load)) == said.starts_with("Stage")
      if said == "Too little for any stage" {
        expect has_typed_point and built.stages[1..].all(stage => load < stage.lowest)
        continue
      }

      named = numbers[numbers.size - 1]
      arrives_from = List.filled_by(built.stages.size, from => built.settle(from, load) == named)
      expect load < built.stages[named].lowest
      if said.contains("cycles") or not has_typed_point { expect arrives_from.has(true) }
      if said.starts_with("Too much") { expect load > built.stages[numbers[0]].highest }
      if said.ends_with("steps down") { expect not arrives_from[..named].has(true) }
    }
  }
}
