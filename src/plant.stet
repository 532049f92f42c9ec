// All that the technician has entered, and all that follows from it.
part plant_json, proofs/plant

import json { Json }
import ./ladder { DownPoint, Ladder, Points, Sides, Tuning, UpPoint }
import ./lineup { Lineup, Machine }
import ./machine_set { MachineSet }
import ./replay { Hour, Totals }
import ./survey { Band }
import ./week { Week }

pub data Plant {
  lineup: Lineup = Lineup.new(),
  tuning: Tuning = Tuning {},
  loads: Week = week.idle(),
}

pub data Study { ladder: Ladder, bands: List<Band>, hours: List<Hour>, totals: Totals }

pub fn Plant.study(self) -> Study {
  // Each part is worked out from this plant, so the claims of those functions hold of it.
  claim result.ladder == @lineup.ladder(@tuning)
  claim result.hours == replay.replay(result.ladder, @loads)
  claim result.totals.adds_up(result.hours)
  claim result.bands == survey.bands(result.ladder, @loads)

  // Every load of the week is in a band.
  claim every load in @loads {
    load == 0 or any band in result.bands { band.first <= load <= band.last }
  }

  // **Waste.** No band is called steady while an hour in it is wasteful.
  claim every hour in result.hours {
    every band in result.bands {
      if hour.condition is :wasteful(_) and band.has(hour.load) { band.verdict is not :steady }
    }
  }

  // **Not understated.** No stage that could hold an hour's load would save more than the hour's
  // band says, give or take 0.1 kW.
  claim every hour in result.hours {
    every band in result.bands {
      if band.verdict is :wasteful(_, _) and band.has(hour.load) {
        if survey.waste_in(result.ladder, band, @loads) returns waste {
          survey.saves_at_most(result.ladder, hour.stage, hour.load, waste.watts + 100)
        }
      }
    }
  }

  // **Spare.** Going by the machines as they were entered, an hour has a spare only if the rest can
  // carry its load when any one fails.
  claim every at, hour in result.hours {
    if hour.has_spare and @loads[at] > 0 {
      @lineup.survives_any_loss(result.ladder.stages[hour.stage], @loads[at])
    }
  }

  // No shortfall is hidden, and none is reported that the machines in service could cover.
  spec in_service = @lineup.machines.filter(machine => machine.stage is not none)
  claim result.totals.hours_short
    == @loads.count(load => load > in_service.sum(machine => machine.chiller.highest))

  ladder = @lineup.ladder(@tuning)
  hours = replay.replay(ladder, @loads)
  prove every hour in hours { @lineup.matches(ladder.stages[hour.stage]) }
  proof spares_are_real(@lineup, ladder, @loads, hours)
  bands = survey.bands(ladder, @loads)
  proof waste_is_marked(ladder, @loads, hours, bands)
  proof waste_is_bounded(ladder, @loads, hours, bands)
  Study { ladder, bands, hours, totals: replay.totals(hours) }
}
