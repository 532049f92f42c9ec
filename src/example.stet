// A made-up plant to try the program on.
import ./chiller { Chiller, Output, Power, Reading }
import ./lineup { Lineup }
import ./plant { Plant }
import ./week { Load, Week }

// How much of a day's swing in load has arrived at each hour, as a percentage.
const daily_shape = [
  12, 7, 3, 0, 0, 3, 10, 22, 37, 52, 66, 78, 88, 96, 100, 99, 94, 85, 72, 58, 45, 34, 25, 18,
]

// Each day's lowest and highest load. The weekend's nights are cool enough for outside air to do
// most of the work.
const daily_ranges = [
  (1150, 2700),
  (1300, 3050),
  (1500, 3450),
  (1550, 3700),
  (1100, 2900),
  (540, 1950),
  (380, 1650),
]

pub fn hall() -> Plant {
  var lineup = Lineup.new()
  for each in chillers() { lineup.add(each) }
  Plant { lineup, loads: loads() }
}

fn loads() -> Week {
  daily_ranges.flat_map(
    ((low, high)) => daily_shape.map(part => Load(low + (high - low) * part / 100))
  )
}

fn chillers() -> List<Chiller> {
  [
    from_sheet("Pony", [(120, 38), (250, 55), (375, 78), (500, 112)]),
    from_sheet("North", [(500, 104), (750, 122), (1125, 170), (1500, 245)]),
    from_sheet("South", [(450, 88), (750, 112), (1125, 163), (1500, 238)]),
    from_sheet("Veteran", [(700, 190), (1050, 240), (1400, 310)]),
  ]
}

fn from_sheet(name: Str, sheet: [(Output, Power)]) -> Chiller {
  require sheet.size > 0

  Chiller {
    name,
    lowest: sheet[0].0,
    highest: sheet[sheet.size - 1].0,
    readings: sheet.map(((output, power)) => Reading { output, power }),
  }
}
