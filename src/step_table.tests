import ./helpers { Sketch, ladder_of, ladder_with, plain, sketched_ladder, swapping_ladder }
import ./ladder { Tuning }
import ./replay
import ./week { Load }

test "the table has a row for each step, and warns of cycling" {
  ladder = ladder_with(
    [plain("A", 100, 500), plain("B", 600, 1500), plain("C, east", 100, 500), plain("D", 100, 500)],
    [[0], [0, 1], [0, 1, 2, 3]],
  )
  expect to_csv(ladder).starts_with("\u{feff}")
  expect to_csv(ladder).lines() == [
    "lower_stage,upper_stage,step_up_above_kw,step_down_below_kw,machines_started,machines_stopped,warning",
    "1,2,500,450,B,,cycles from 450 to 699 kW",
    `2,3,1800,1600,"C, east & D",,`,
  ]
}

test "the table doesn't warn of cycling at 0 kW, where the plant is off" {
  ladder =
    ladder_of([plain("A", 100, 500), plain("B", 600, 1500)], Tuning { deadband_percent: 100 })
  expect replay.replay(ladder, [900, 1, 0]).map(hour => hour.condition)
    == [:steady, :cycling, :steady]
  expect to_csv(ladder).lines()[1] == "1,2,500,0,B,,cycles from 1 to 699 kW"
}

test "a row names what its step starts and stops, in the order of the machines' rows" {
  chillers = [plain("A", 1, 100), plain("B", 1, 200), plain("C", 1, 400), plain("D", 1, 800)]
  expect to_csv(ladder_with(chillers, [[2, 0], [3, 1], [3, 1, 2, 0]])).lines()[1..]
    == ["1,2,450,400,B & D,A & C,", "2,3,900,800,A & C,,"]
}

test "a warning ends where the upper stage steps up again" {
  chillers = [plain("A", 120, 500), plain("B", 700, 1400), plain("C", 450, 1500)]
  ladder = ladder_with(chillers, [[0], [1], [2]], Tuning { step_up_percent: 40 })
  expect to_csv(ladder).lines()[1..]
    == ["1,2,500,450,B,A,cycles from 450 to 590 kW", "2,3,590,450,C,B,"]
}

test "there's no warning about a stage that the plant always passes through" {
  expect to_csv(helpers.ladder_that_skips()).lines()[1..]
    == ["1,2,500,450,B,A,", "2,3,480,360,C,B,"]
}

test "a name can't run as a formula" {
  expect to_csv(ladder_of([plain("A", 1, 9), plain("=1+1", 1, 9)])).contains("'=1+1")
  expect to_csv(ladder_with([plain("=1+1", 1, 9), plain("B", 1, 10)], [[0], [1]])).contains("'=1+1")
}

// A controller that knows only the saved text, and switches each machine by its own row. A
// machine can't stop while a later one runs, since these stages keep the machines below them.
fn expect_controller_agrees(machines: [Sketch], tuning: Tuning, loads: [Load]) {
  ladder = sketched_ladder(machines, tuning)
  points = csv.rows(to_csv(ladder), ',')[1..].map(row => (number_in(row[2]), number_in(row[3])))

  var is_on = List.filled(machines.size, false)
  for at, hour in replay.replay(ladder, loads) {
    var starts = 0, running = 0, least = 0
    for i, machine in reverse machines {
      was_on = is_on[i]
      is_on[i] = loads[at] > 0
        and (i == 0
          or (was_on and running > 0)
          or if was_on { loads[at] >= points[i - 1].1 } else { loads[at] > points[i - 1].0 })
      if is_on[i] { (running, least) = (running + 1, least + machine.lowest) }
      if is_on[i] and not was_on and at > 0 { starts += 1 }
    }

    expect hour.stage == running
    expect hour.starts() == if loads[at] < least { running } else { starts }
  }
}

test "a controller that's given the table does what the replay says" (
  sketches: List<Sketch>,
  tuning: Tuning,
  picks: List<u16>,
) {
  capacity = sketched_ladder(sketches, tuning).capacity()
  loads = picks.map(pick => Load(pick % (capacity + 10)))
  expect_controller_agrees(sketches.first_items(5), tuning, loads)
}

test "stages stop in order, even where rounding puts their step-down points out of order" {
  tiny = Sketch { lowest: 1, room: 0, idle_power: 1, extra_power: 1 }
  machines = [Sketch { ..tiny, room: 99 }, tiny, tiny]
  expect rows(sketched_ladder(machines, Tuning {})).map(row => row.down) == [80, 79]
  expect_controller_agrees(machines, Tuning {}, [100, 79, 78])
}

// Starts the machines in one cell and stops those in the other. None may be in that state already.
fn switch(edit running: Set<Text>, starting: Str, stopping: Str) {
  for name in starting.words() {
    if name != "&" { expect running.add(name) }
  }

  for name in stopping.words() {
    if name != "&" { expect running.swap_remove(name) }
  }
}

test "from stage 1, starting and stopping what the table says gives the replay's machines" (
  sketches: [Sketch; 4],
  masks: List<u8>,
  tuning: Tuning,
  picks: List<u16>,
) {
  expect_switching_agrees(swapping_ladder(sketches, [u8(15)] + masks, tuning), sketches, picks)
}

test "the table gives the replay's machines, whatever points are typed" (
  sketches: [Sketch; 4],
  masks: List<u8>,
  tuning: Tuning,
  typings: [helpers.Typing; 7],
  picks: List<u16>,
) {
  ladder = swapping_ladder(sketches, [u8(15)] + masks, tuning)
  expect_switching_agrees(helpers.with_typed(ladder, typings), sketches, picks)
}

fn expect_switching_agrees(ladder: Ladder, sketches: [Sketch], picks: [u16]) {
  steps = csv.rows(to_csv(ladder), ',')[1..]
  loads = picks.map(pick => Load(1 + pick % (ladder.capacity() + 10)))

  var running = Set.of(ladder.stages[1].chillers.map(chiller => chiller.name)), steps_up = 0
  for at, hour in replay.replay(ladder, loads) {
    before = copy running
    while steps.get(steps_up) is some(row) and loads[at] > number_in(row[2]) {
      switch(edit running, row[4], row[5])
      steps_up += 1
    }

    while steps.get(steps_up - 1) is some(row) and loads[at] < number_in(row[3]) {
      switch(edit running, row[5], row[4])
      steps_up -= 1
    }

    expect Set.of(hour.runs.map(run => "M{run.row}")) == running
    is_cycling = loads[at] < hour.runs.sum(run => sketches[run.row].lowest)
    for run in hour.runs {
      expect run.has_started == (is_cycling or (at > 0 and not before.has("M{run.row}")))
    }

    if is_cycling and steps_up > 0 {
      expect rows(ladder)[steps_up - 1].cycles is some((first, last)) and first <= loads[at] <= last
    }
  }
}

fn number_in(cell: Str) -> Int { cell.to_int() else panic("{cell} isn't a number") }
