// One machine: the range of cooling that it can give, and the power that it draws to give it.

// A million kW is beyond any plant, so a larger figure is a typing mistake.
pub const max_kw = 1_000_000
pub const watts_per_kw = 1000

// Cooling, in whole kW.
pub type Output = Int where 1 <= it <= max_kw

// Electric power, in kW.
pub type Power = Tenths where 0 < it <= 1_000_000
pub type Tenths = Decimal(1)

// A line of the machine's data sheet.
pub data Reading { output: Output, power: Power }

pub data Chiller { name: Text, lowest: Output, highest: Output, readings: List<Reading> }
  where not name.is_blank(), "a chiller needs a name",
    lowest <= highest, "the lowest output can't be above the highest",
    outputs_rise(readings), "power use must be listed by rising load, each load once",
    covers(readings, lowest, highest), "power use must reach from the lowest output to the highest"

pub fn outputs_rise(readings: [Reading]) -> Bool {
  every i in 1..readings.size { readings[i - 1].output < readings[i].output }
}

// Power is never guessed beyond the readings, so they have to span the machine's range.
pub fn covers(readings: [Reading], lowest: Output, highest: Output) -> Bool {
  readings.size > 0
    and readings[0].output <= lowest
    and highest <= readings[readings.size - 1].output
}

pub fn Chiller.can_give(self, watts: Int) -> Bool {
  @lowest * watts_per_kw <= watts <= @highest * watts_per_kw
}

// Returns true if `drawn` is the reading at that output, or is within a watt of the straight line
// between the readings on either side. All figures are in watts.
pub spec fn Chiller.draws(self, output: Int, drawn: Int) -> Bool {
  any i, above in @readings {
    if output == above.output * 1000 {
      drawn == above.power.units * 100
    } else {
      i > 0 and is_on_line(@readings[i - 1], above, output, drawn)
    }
  }
}

spec fn is_on_line(below: Reading, above: Reading, output: Int, drawn: Int) -> Bool {
  from_below = output - below.output * 1000
  to_above = above.output * 1000 - output
  width = from_below + to_above
  weighted = (below.power.units * to_above + above.power.units * from_below) * 100
  from_below > 0 and to_above > 0 and weighted - width < drawn * width < weighted + width
}

// Returns the watts drawn for that many watts of cooling, on a straight line between the readings
// on either side.
pub fn Chiller.power_at(self, watts: Int) -> Int {
  require @can_give(watts)

  claim never panics
  claim @draws(watts, result)

  // A running machine never costs nothing, or more than its data sheet ever shows.
  claim any reading in @readings { result <= reading.power.units * 100 }
  claim result > 0

  next = @readings.find_where(reading => reading.output * watts_per_kw >= watts)
    else panic("the readings reach the highest output")
  above = @readings[next]
  if next == 0 { return above.watts_drawn() }

  below = @readings[next - 1]
  rise = above.watts_drawn() - below.watts_drawn()
  run = (above.output - below.output) * watts_per_kw
  below.watts_drawn() + rise * (watts - below.output * watts_per_kw) / run
}

fn Reading.watts_drawn(self) -> Int { @power.units * (watts_per_kw / 10) }
