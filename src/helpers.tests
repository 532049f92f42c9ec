// Machines, ladders and plants for tests.
import ./chiller { Chiller, Output, Power, Reading }
import ./example
import ./ladder { Ladder, Points, Tuning }
import ./lineup { Lineup }
import ./machine_set { MachineSet }
import ./plant { Plant }
import ./stage { Stage }
import ./week { Load }

// Small figures, so that generated ranges often touch, overlap and tie.
pub data Sketch { lowest: Small, room: u8, idle_power: Small, extra_power: Small }
pub type Small = Int where 1 <= it <= 200

// A machine that draws 1 kW for every 5 kW of cooling, so no stage of them is wasteful.
pub fn plain(name: Str, lowest: Output, highest: Output) -> Chiller {
  sloped(name, lowest, highest, Power.units(lowest * 2), Power.units(highest * 2))
}

pub fn sloped(name: Str, lowest: Output, highest: Output, least: Power, most: Power) -> Chiller {
  var readings: List<Reading> = [Reading { output: lowest, power: least }]
  if highest > lowest { readings.push(Reading { output: highest, power: most }) }
  Chiller { name, lowest, highest, readings }
}

// A machine that runs from the first line of its data sheet to the last.
pub fn curved(name: Str, sheet: [(Output, Power)]) -> Chiller {
  readings = sheet.map(((output, power)) => Reading { output, power })
  Chiller { name, lowest: sheet[0].0, highest: sheet[sheet.size - 1].0, readings }
}

pub fn Sketch.chiller(self, name: Str) -> Chiller {
  least = Power.units(@idle_power)
  most = Power.units(@idle_power + @extra_power)
  sloped(name, @lowest, @lowest + @room, least, most)
}

// Each stage is given as the rows of its machines. One that leaves out an earlier row is extra.
pub fn ladder_with(
  chillers: [Chiller],
  stages: [List<Size>],
  tuning: Tuning = Tuning {},
) -> Ladder {
  var ladder = Ladder.new(tuning)
  for rows in stages {
    var stage = Stage.off()
    for row in rows { stage.add(row, chillers[row]) }
    if rows.any(row => row >= rows.size) { stage.origin = :extra(ladder.top()) }
    ladder.add(stage)
  }

  ladder
}

// Each stage starts one more machine.
pub fn ladder_of(chillers: [Chiller], tuning: Tuning = Tuning {}) -> Ladder {
  stages = List.filled_by(chillers.size, last => List.filled_by(last + 1, row => Size(row)))
  ladder_with(chillers, stages, tuning)
}

// Five machines are enough for every way in which stages can meet.
pub fn sketched_ladder(sketches: [Sketch], tuning: Tuning) -> Ladder {
  ladder_of(sketches.first_items(5).map(sketch => sketch.chiller("M")), tuning)
}

// Each stage runs the machines whose bits are set in its mask, unless its capacity is taken.
pub fn swapping_ladder(sketches: [Sketch; 4], masks: [u8], tuning: Tuning) -> Ladder {
  var ladder = Ladder.new(tuning)
  for mask in masks.first_items(8) {
    var stage = Stage.off()
    stage.origin = :extra(ladder.top())
    for row, sketch in sketches {
      if (mask >> row) % 2 == 1 { stage.add(row, sketch.chiller("M{row}")) }
    }

    if ladder.number_with_capacity(stage.highest) is none { ladder.add(stage) }
  }

  ladder
}

// Stage 2 would stay on from 450 to 480 kW, and cycle. But the load that starts it is past 480, and
// the one that stops stage 3 is below 450.
pub fn ladder_that_skips() -> Ladder {
  chillers = [plain("A", 100, 500), plain("B", 700, 1200), plain("C", 100, 1500)]
  ladder_with(chillers, [[0], [1], [2]], Tuning { step_up_percent: 40 })
}

// Points on the scale of sketched machines, so that some fit their step and some don't.
pub data Typing { up: SketchedLoad?, down: SketchedLoad? }
pub type SketchedLoad = Int where 0 <= it <= 700

// The first typing is for the step from stage 1.
pub fn with_typed(take ladder: Ladder, typings: [Typing]) -> Ladder {
  ladder.typed = typings.map(each => Points { up: each.up.map(load => load + 1), down: each.down })
  ladder
}

pub fn machines_where(lineup: Lineup, is_chosen: fn(Size) -> Bool) -> MachineSet {
  MachineSet.of(List.filled_by(lineup.machines.size, row => Size(row)).filter(is_chosen))
}

// `names` are joined by plus signs, as in "North+South".
pub fn machines_named(lineup: Lineup, names: Str) -> MachineSet {
  machines_where(lineup, row => names.split('+').has(lineup.machines[row].chiller.name))
}

// Returns the machines whose rows' bits are set.
pub fn machines_in_mask(lineup: Lineup, mask: Int) -> MachineSet {
  machines_where(lineup, row => (mask >> row) % 2 == 1)
}

// Each extra stage is given by its machines' names, as for `machines_named`.
pub fn with_extras(take plant: Plant, extras: [Str]) -> Plant {
  for names in extras {
    chosen = machines_named(plant.lineup, names)
    plant.lineup.set_extra(none, chosen) catch _ { panic("{names} was refused") }
  }

  plant
}

// Each machine starts in a stage of its own, and every hour has the same load.
pub fn plant_of(chillers: [Chiller], load: Load = 0) -> Plant {
  var plant = Plant {}
  for machine in chillers { plant.lineup.add(machine) }
  plant.loads.fill(load)
  plant
}

// The example, with these extra stages.
pub fn hall_with(extras: [Str]) -> Plant { with_extras(example.hall(), extras) }

// The example, with these points typed for the step from that stage.
pub fn typed_hall(number: Size, points: Points) -> Plant {
  var plant = example.hall()
  plant.lineup.set_points(plant.study().ladder.sides_at(number), points)
  plant
}

// The list isn't in starting order, one machine is out of service, and every kind of hour comes up.
pub fn mixed_plant() -> Plant {
  var plant = example.hall()
  plant.lineup.move(2, :earlier)
  plant.lineup.move(2, :earlier)
  plant.lineup.add(plain("Retired", 100, 9000))
  plant.lineup.toggle_service(4)
  plant.loads[..3].fill(5000)
  plant.loads[3] = 0
  plant
}
