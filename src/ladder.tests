import ./helpers { Sketch, ladder_of, ladder_with, plain, sketched_ladder, swapping_ladder }
import ./helpers { Typing, with_typed }
import ./chiller

// Returns the step from a machine of 100 to 1,000 kW to a second one with this lowest output.
fn points(next_lowest: chiller.Output, tuning: Tuning = Tuning {}) -> (Int, Int) {
  step = ladder_of([plain("A", 100, 1000), plain("B", next_lowest, 2000)], tuning).step(1)
  (step.down, step.up)
}

test "a step is where the tuning puts it" {
  expect points(100) == (800, 900)
  expect points(100, Tuning { step_up_percent: 60, deadband_percent: 25 }) == (350, 600)
}

test "a step is put off until the next stage can hold its whole deadband" {
  expect points(750) == (850, 950)
  expect points(100, Tuning { step_up_percent: 1 }) == (200, 300)
}

test "a step is never put off beyond the stage's capacity" {
  expect points(850) == (900, 1000)
  expect points(1500) == (900, 1000)
}

test "even the smallest machine has a deadband" {
  step = ladder_of([plain("A", 1, 1), plain("B", 1, 1)]).step(1)
  expect step.down == 0 and step.up == 1
}

// The program's own step is up above 900 and down below 800, and stage 1 gives up to 1,000.
fn typed_ladder(typed: Points) -> Ladder {
  var ladder = ladder_of([plain("A", 100, 1000), plain("B", 100, 2000)])
  ladder.typed = [typed]
  ladder
}

test "a typed point takes the place of the program's own" {
  (typed, up, down) = each(
    (Points { up: 1000, down: 999 }, 1000, 999),
    (Points { up: 1, down: 0 }, 1, 0),
    (Points { up: 250 }, 250, 150),
    (Points { up: 99 }, 99, 0),
    (Points { down: 899 }, 900, 899),
  )
  ladder = typed_ladder(typed)
  expect ladder.step(1) == Step { up, down } and ladder.unused_at(1) == Points {}
}

test "a typed point that would break a rule is listed as unused, and counts as blank" {
  (typed, up, down, unused) = each(
    (Points { up: 1001 }, 900, 800, Points { up: 1001 }),
    (Points { up: 1001, down: 700 }, 900, 700, Points { up: 1001 }),
    (Points { up: 1001, down: 950 }, 900, 800, Points { up: 1001, down: 950 }),
    (Points { down: 900 }, 900, 800, Points { down: 900 }),
    (Points { up: 500, down: 500 }, 500, 400, Points { down: 500 }),
  )
  ladder = typed_ladder(typed)
  expect ladder.step(1) == Step { up, down } and ladder.unused_at(1) == unused
}

test "inside the deadband the plant stays where it is" {
  ladder = ladder_of([plain("A", 100, 1000), plain("B", 100, 1000), plain("C", 100, 1000)])
  expect ladder.settle(1, 900) == 1 and ladder.settle(1, 901) == 2
  expect ladder.settle(2, 800) == 2 and ladder.settle(2, 799) == 1
  expect ladder.settle(0, 5000) == 3 and ladder.settle(3, 1) == 1 and ladder.settle(3, 0) == 0
  expect ladder.settle(0, 1700) == 2 and ladder.settle(3, 1700) == 3
}

test "stages are numbered by capacity, and needn't keep the machines below them" {
  chillers = [plain("A", 100, 500), plain("B", 200, 600), plain("C", 300, 700)]
  ladder = ladder_with(chillers, [[0], [2, 1, 0], [1]])
  expect ladder.stages.map(stage => stage.highest) == [0, 500, 600, 1800]
  expect ladder.stages[3].lowest == 600 and ladder.capacity() == 1800
  expect ladder.stages[3].members_not_in(ladder.stages[1]).map(member => member.name) == ["B", "C"]
  expect ladder.stages[1].members_not_in(ladder.stages[2]).map(member => member.name) == ["A"]
}

test "a steady load never makes a second step" (sketches: List<Sketch>, tuning: Tuning, load: u16) {
  ladder = sketched_ladder(sketches, tuning)
  for from in 0..=ladder.top() {
    reached = ladder.settle(from, load)
    expect ladder.settle(reached, load) == reached
  }
}

test "a stage is skipped exactly when no run of loads leaves the plant in it" (
  sketches: [Sketch; 4],
  masks: [u8; 8],
  tuning: Tuning,
) {
  expect_skips_are_exact(swapping_ladder(sketches, masks, tuning))
  expect_skips_are_exact(sketched_ladder(sketches, tuning))
}

test "the skipped stages are exact, whatever points are typed" (
  sketches: [Sketch; 4],
  masks: [u8; 8],
  tuning: Tuning,
  typings: [Typing; 7],
) {
  expect_skips_are_exact(with_typed(swapping_ladder(sketches, masks, tuning), typings))
}

fn expect_skips_are_exact(ladder: Ladder) {
  var reached: List<Size> = [0], next = 0
  while next < reached.size {
    for load in 0..=ladder.capacity() { reached.push_unique(ladder.settle(reached[next], load)) }
    next += 1
  }

  for number in 0..=ladder.top() { expect ladder.skips(number) == not reached.has(number) }
}
