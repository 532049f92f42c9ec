// A made-up plant to try the program on.
import ./chiller { Chiller, Output, Power, Reading }

pub fn chillers() -> List<Chiller> {
  [
    from_sheet("Pony", [(120, 38), (250, 55), (375, 78), (500, 112)]),
    from_sheet("North", [(500, 104), (750, 122), (1125, 170), (1500, 245)]),
    from_sheet("South", [(450, 88), (750, 112), (1125, 163), (1500, 238)]),
    from_sheet("Veteran", [(700, 190), (1050, 240), (1400, 310)]),
  ]
}

fn from_sheet(name: Str, sheet: [(Output, Power)]) -> Chiller {
  require sheet.size > 0

  Chiller {
    name,
    lowest: sheet[0].0,
    highest: sheet[sheet.size - 1].0,
    readings: sheet.map(((output, power)) => Reading { output, power }),
  }
}
