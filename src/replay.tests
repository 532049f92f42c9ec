import ./helpers { Sketch, ladder_of, ladder_with, plain, sketched_ladder, sloped }
import ./ladder { Tuning }

fn three_alike() -> Ladder {
  ladder_of([plain("A", 100, 1000), plain("B", 100, 1000), plain("C", 100, 1000)])
}

test "a day that was worked out by hand" {
  hours = replay(three_alike(), [500, 950, 850, 700, 2500, 3200, 0, 1900])
  expect hours.map(hour => hour.stage) == [1, 2, 2, 1, 3, 3, 0, 3]
  expect hours.map(hour => hour.starts()) == [0, 1, 0, 0, 2, 0, 0, 3]
  expect hours.map(hour => hour.has_spare) == [false, true, true, false, false, false, true, true]

  // 10,400 kWh of the heat is removed, at a fifth of a kWh each.
  expect totals(hours) == Totals {
    starts: 6,
    kwh: 2080,
    hours_without_spare: 4,
    hours_cycling: 0,
    hours_wasteful: 0,
    hours_short: 1,
  }

  expect usage(hours, 2) == Usage { starts: 2, hours_run: 3, kwh: 493 }
}

test "a swap starts a machine in either direction, and a stage that's passed through starts none" {
  ladder = ladder_with([plain("A", 100, 500), plain("B", 100, 1500)], [[0], [1], [0, 1]])
  hours = replay(ladder, [200, 1000, 200, 1900, 200, 1900, 1000])
  expect hours.map(hour => hour.stage) == [1, 2, 1, 3, 1, 3, 2]
  expect hours.map(hour => hour.starts()) == [0, 1, 1, 1, 0, 1, 0]

  // At 1,900 kW, A gives 477.8 kW and B gives 1,422.2.
  expect usage(hours, 0) == Usage { starts: 1, hours_run: 5, kwh: 311 }
  expect usage(hours, 1) == Usage { starts: 3, hours_run: 4, kwh: 969 }
}

test "a machine isn't mistaken for its twin" {
  twin = plain("Twin", 100, 1000)
  ladder = ladder_with([twin, twin, plain("Small", 1, 100)], [[0], [1, 2]])
  hours = replay(ladder, [500, 1050, 500])
  expect hours.map(hour => hour.starts()) == [0, 2, 1]
  expect usage(hours, 0).hours_run == 2 and usage(hours, 1).hours_run == 1
}

test "a load in a gap restarts the stage's machines every hour, at their lowest output" {
  ladder = ladder_of([sloped("A", 100, 500, 30, 100), sloped("B", 700, 1500, 170, 300)])
  hours = replay(ladder, [400, 600, 600, 800])
  expect hours.map(hour => hour.starts()) == [0, 2, 2, 0]
  expect hours[1].runs.map(run => run.output) == [100_000, 700_000]

  // They draw 200 kW for three quarters of the hour.
  expect hours[1].watt_hours() == 150_000 and totals(hours).hours_cycling == 2
}

test "an overloaded plant is credited with no more than its highest output" {
  hour = replay(three_alike(), [9000])[0]
  expect hour.condition is :short and hour.runs.all(run => run.output == 1_000_000)
}

test "an hour is wasteful only in the stage that's the worse one" {
  ladder = ladder_of([plain("A", 1, 1000), sloped("B", 100, 1000, 100, 300)])
  hours = replay(ladder, [850, 1200, 850])
  expect hours.map(hour => hour.condition) == [:steady, :steady, :wasteful(1)]
  expect totals(hours).hours_wasteful == 1
}

test "a plant with no machines is short whenever there's a load" {
  counted = totals(replay(ladder_of([]), [0, 5]))
  expect counted.hours_short == 1 and counted.hours_without_spare == 1 and counted.kwh == 0
}

test "the survey warns of every hour that goes badly" (
  sketches: List<Sketch>,
  tuning: Tuning,
  picks: List<u16>,
) {
  ladder = sketched_ladder(sketches, tuning)
  for hour in replay(ladder, picks.map(pick => Load(pick % (ladder.capacity() + 10)))) {
    verdict = survey.judge(ladder, hour.load)
    match hour.condition {
      :steady => expect verdict is not :gap | :overload
      :wasteful(_) => expect verdict is :wasteful(_, _) | :trapped(_)
      :cycling => expect verdict is :gap | :trapped(_)
      :short => expect verdict is :overload
    }
  }
}
