// Runs a ladder through a series of hourly loads.
import ./ladder { Ladder }
import ./stage { Stage }
import ./survey
import ./week { Load }

pub type Condition =
  | steady
  | wasteful(better: Size)
  // The stage can't turn down to the load. Its machines are off for the first part of the hour, and
  // then start and run at their lowest output for just long enough to remove the hour's heat.
  | cycling
  // The stage is at its highest output, and that isn't enough.
  | short

// What the machine in that row did in an hour. `output` is in watts, for the time that it was
// running.
pub data Run { row: Size, output: Int, watt_hours: Int, has_started: Bool }

// `runs` has an item for each of the stage's machines.
pub data Hour { load: Load, stage: Size, condition: Condition, runs: List<Run>, has_spare: Bool }

pub fn Hour.starts(self) -> Int { @runs.count(run => run.has_started) }

pub fn Hour.watt_hours(self) -> Int { @runs.sum(run => run.watt_hours) }

spec fn is_in_range(stage: Stage, runs: [Run]) -> Bool {
  runs.size == stage.chillers.size and every i, chiller in stage.chillers {
    runs[i].row == stage.rows[i]
      and chiller.lowest * 1000 <= runs[i].output <= chiller.highest * 1000
  }
}

spec fn survives_any_loss(stage: Stage, load: Int) -> Bool {
  if stage.chillers.is_empty() { return load == 0 }
  every lost in stage.chillers {
    stage.chillers.sum(chiller => chiller.highest) - lost.highest >= load
  }
}

// While they run, the machines give the load, unless it's beyond the whole ladder or below what
// they can turn down to.
spec fn cooling_due(ladder: Ladder, hour: Hour) -> Int {
  capacity = ladder.stages[ladder.stages.size - 1].highest
  max(min(hour.load, capacity), ladder.stages[hour.stage].lowest)
}

// Each machine draws what its data sheet gives for its output. In a cycling hour it runs for only
// the part of the hour that the load is of the stage's lowest output, and that's rounded down.
spec fn counts_energy(stage: Stage, hour: Hour) -> Bool {
  hour.runs.size == stage.chillers.size and every place, run in hour.runs {
    any drawn: Int {
      stage.chillers[place].draws(run.output, drawn)
        and if hour.load < stage.lowest {
          0 <= drawn * hour.load - run.watt_hours * stage.lowest < stage.lowest
        } else {
          run.watt_hours == drawn
        }
    }
  }
}

// The rules that every hour of a replay keeps.
spec fn is_sound(ladder: Ladder, hour: Hour) -> Bool {
  hour.stage < ladder.stages.size
    and is_in_range(ladder.stages[hour.stage], hour.runs)
    and hour.runs.sum(run => run.output) == cooling_due(ladder, hour) * 1000
    and counts_energy(ladder.stages[hour.stage], hour)
    and hour.has_spare == survives_any_loss(ladder.stages[hour.stage], hour.load)
    and (hour.condition is :short) == (hour.load > ladder.stages[ladder.stages.size - 1].highest)
    and (hour.condition is :cycling) == (hour.load < ladder.stages[hour.stage].lowest)
}

spec fn counts_starts(hour: Hour, before: Stage) -> Bool {
  every run in hour.runs {
    run.has_started == (hour.condition is :cycling or not before.rows.has(run.row))
  }
}

// The plant is taken to be running already, in the stage that a rising load would have reached, so
// the first hour has no starts unless it cycles.
pub fn replay(ladder: Ladder, loads: [Load]) -> List<Hour> {
  claim result.size == loads.size
  claim every i, hour in result { hour.load == loads[i] and is_sound(ladder, hour) }

  // **Follows the table.** Each hour's stage is where the step points lead from the one before.
  claim every i, hour in result {
    hour.stage == ladder.settle(if i == 0 { 0 } else { result[i - 1].stage }, loads[i])
  }

  // The marks allow for every stage that an hour can end up in.
  claim every hour in result { ladder.can_be_in(hour.stage, hour.load) }

  // **Starts.** A machine has started if it cycles, or wasn't running in the hour before.
  claim every i, hour in result {
    counts_starts(hour, ladder.stages[result[max(i - 1, 0)].stage])
  }

  // An hour that's neither cycling nor short is judged for waste in the stage that it ran in.
  claim every hour in result {
    match hour.condition {
      :steady => survey.better_stage(ladder, hour.stage, hour.load) is none
      :wasteful(better) => survey.better_stage(ladder, hour.stage, hour.load) == some(better)
      :cycling | :short => true
    }
  }

  // While the load stays the same, nothing starts unless the hour is marked as cycling.
  claim every i in 1..loads.size {
    if loads[i] == loads[i - 1] and result[i].condition is not :cycling {
      result[i].runs.all(run => not run.has_started)
    }
  }

  var hours = List<Hour>()
  for load in loads {
    previous = hours.last()?.stage else ladder.settle(0, load)
    hours.push(run_hour(ladder, previous, load))
  }

  hours
}

fn run_hour(ladder: Ladder, previous: Size, load: Load) -> Hour {
  require previous <= ladder.top()

  claim result.load == load and is_sound(ladder, result)
  claim result.stage == ladder.settle(previous, load)
  claim counts_starts(result, ladder.stages[previous])

  number = ladder.settle(previous, load)
  stage = ladder.stages[number]
  condition = condition_of(ladder, number, load)

  var runs = List<Run>()
  outputs = stage.share(load.clamp(stage.lowest, stage.highest))
  for i, output in outputs {
    invariant runs.size == i
    invariant every done in 0..i { runs[done].output == outputs[done] }

    watts = stage.chillers[i].power_at(output)
    watt_hours = if condition is :cycling { watts * load / stage.lowest } else { watts }
    row = stage.rows[i]
    has_started = condition is :cycling or not ladder.stages[previous].runs(row)
    runs.push(Run { row, output, watt_hours, has_started })
  }

  Hour { load, stage: number, condition, runs, has_spare: stage.has_spare(load) }
}

fn condition_of(ladder: Ladder, number: Size, load: Load) -> Condition {
  require number <= ladder.top()

  if load > ladder.stages[number].highest { return :short }
  if load < ladder.stages[number].lowest { return :cycling }
  if survey.better_stage(ladder, number, load) is some(better) {
    :wasteful(better)
  } else {
    :steady
  }
}

pub data Totals {
  starts: Int,
  kwh: Int,
  hours_without_spare: Int,
  hours_cycling: Int,
  hours_wasteful: Int,
  hours_short: Int,
}

// Returns true if each total is what the hours add up to, with energy rounded once, at the end.
pub spec fn Totals.adds_up(self, hours: [Hour]) -> Bool {
  watt_hours = hours.sum(hour => hour.runs.sum(run => run.watt_hours))
  @starts == hours.sum(hour => hour.runs.count(run => run.has_started))
    and -500 <= watt_hours - @kwh * 1000 < 500
    and @hours_without_spare == hours.count(hour => not hour.has_spare)
    and @hours_cycling == hours.count(hour => hour.condition is :cycling)
    and @hours_wasteful == hours.count(hour => hour.condition is :wasteful(_))
    and @hours_short == hours.count(hour => hour.condition is :short)
}

pub fn totals(hours: [Hour]) -> Totals {
  claim result.adds_up(hours)

  Totals {
    starts: hours.sum(hour => hour.starts()),
    kwh: to_kilo(hours.sum(hour => hour.watt_hours())),
    hours_without_spare: hours.count(hour => not hour.has_spare),
    hours_cycling: hours.count(hour => hour.condition is :cycling),
    hours_wasteful: hours.count(hour => hour.condition is :wasteful(_)),
    hours_short: hours.count(hour => hour.condition is :short),
  }
}

pub data Usage { starts: Int, hours_run: Int, kwh: Int }

// Returns the totals for the machine in that row.
pub fn usage(hours: [Hour], row: Size) -> Usage {
  claim result.hours_run == hours.sum(hour => hour.runs.count(run => run.row == row))
  claim result.starts
    == hours.sum(hour => hour.runs.count(run => run.row == row and run.has_started))
  spec watt_hours =
    hours.sum(hour => hour.runs.filter(run => run.row == row).sum(run => run.watt_hours))
  claim -500 <= watt_hours - result.kwh * 1000 < 500

  runs = hours.flat_map(hour => hour.runs.filter(run => run.row == row))
  Usage {
    starts: runs.count(run => run.has_started),
    hours_run: runs.size,
    kwh: to_kilo(runs.sum(run => run.watt_hours)),
  }
}

// Rounds watts to the nearest kW, or watt-hours to the nearest kWh.
pub fn to_kilo(amount: Int) -> Int { (amount + 500).floor_div(1000) }
