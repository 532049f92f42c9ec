// All that the technician has entered, and all that follows from it.
import ./ladder { Ladder, Tuning }
import ./lineup { Lineup }
import ./replay { Hour, Totals }
import ./survey { Band }
import ./week { Week }

pub data Plant {
  lineup: Lineup = Lineup.new(),
  tuning: Tuning = Tuning {},
  loads: Week = week.idle(),
}

pub data Study { ladder: Ladder, bands: List<Band>, hours: List<Hour>, totals: Totals }

pub fn Plant.study(self) -> Study {
  ladder = @lineup.ladder(@tuning)
  hours = replay.replay(ladder, @loads)
  Study {
    ladder,
    bands: survey.bands(ladder, week.peak(@loads)),
    hours,
    totals: replay.totals(hours),
  }
}
