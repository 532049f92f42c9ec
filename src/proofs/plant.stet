// Why what is proved of the lineup, the replay and the survey holds of a whole study.
part of plant

proof fn spares_are_real(entered: Lineup, ladder: Ladder, loads: Week, hours: [Hour]) {
  require hours == replay.replay(ladder, loads)
  require every stage in ladder.stages { entered.matches(stage) }

  claim every at, hour in hours {
    if hour.has_spare and loads[at] > 0 {
      entered.survives_any_loss(ladder.stages[hour.stage], loads[at])
    }
  } by {
    if hour.has_spare and loads[at] > 0 {
      lineup.spare_is_real(entered, ladder.stages[hour.stage], loads[at])
    }
  }
}

proof fn waste_is_marked(ladder: Ladder, loads: Week, hours: [Hour], bands: [Band]) {
  require hours == replay.replay(ladder, loads), bands == survey.bands(ladder, loads)

  claim every hour in hours {
    every band in bands {
      if hour.condition is :wasteful(_) and band.has(hour.load) { band.verdict is not :steady }
    }
  }

  prove every hour in hours {
    if hour.condition is :wasteful(_) {
      every band in bands {
        if band.has(hour.load) { band.verdict is not :steady }
      }
    }
  } by {
    if hour.condition is :wasteful(better) {
      survey.waste_is_not_steady(ladder, bands, loads, hour.stage, hour.load, better)
    }
  }
}

proof fn waste_is_bounded(ladder: Ladder, loads: Week, hours: [Hour], bands: [Band]) {
  require hours == replay.replay(ladder, loads), bands == survey.bands(ladder, loads)

  claim every hour in hours {
    every band in bands {
      if band.verdict is :wasteful(_, _) and band.has(hour.load) {
        if survey.waste_in(ladder, band, loads) returns waste {
          survey.saves_at_most(ladder, hour.stage, hour.load, waste.watts + 100)
        }
      }
    }
  } by {
    if band.verdict is :wasteful(_, _) and band.has(hour.load) {
      survey.waste_is_not_understated(ladder, band, loads, hour.stage, hour.load)
    }
  }
}
