// All that the technician has entered, and all that follows from it.
import json { Json }
import ./ladder { Ladder, Tuning }
import ./lineup { Lineup, Machine }
import ./replay { Hour, Totals }
import ./survey { Band }
import ./week { Week }

pub data Plant {
  lineup: Lineup = Lineup.new(),
  tuning: Tuning = Tuning {},
  loads: Week = week.idle(),
}

pub data Study { ladder: Ladder, bands: List<Band>, hours: List<Hour>, totals: Totals }

pub fn Plant.study(self) -> Study {
  ladder = @lineup.ladder(@tuning)
  hours = replay.replay(ladder, @loads)
  Study {
    ladder,
    bands: survey.bands(ladder, week.peak(@loads)),
    hours,
    totals: replay.totals(hours),
  }
}

data Saved { machines: List<Machine>, tuning: Tuning, hourly_loads: Week }
Saved is Json { is_saved = true }

pub data Unreadable { reason: Text }

pub fn Plant.to_json(self) -> Text {
  saved = Saved { machines: @lineup.machines, tuning: @tuning, hourly_loads: @loads }
  json.pretty(json.encode(saved)) + "\n"
}

// An unknown field is refused, because the next save would drop it.
pub fn Plant.from_json(bytes: [u8]) -> Plant {
  saved = json.decode_saved<Saved>(bytes) catch e { fail Unreadable { reason: "{e}" } }
  lineup = Lineup.of(saved.machines)
    else fail Unreadable { reason: "stages must be numbered from 1, with none left out" }
  Plant { lineup, tuning: saved.tuning, loads: saved.hourly_loads }
}
