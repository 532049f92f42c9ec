// The table of step-up and step-down points, which is what the technician takes to the controller.
import csv
import ./ladder { Ladder }
import ./stage { Member, lists_difference }

// The step between stage `from` and the next, in kW. `started` and `stopped` are for the step up,
// and the step down does the reverse. `cycles` is the first and last load at which the upper stage
// would be running but can't turn down far enough.
pub data Row {
  from: Size,
  up: Int,
  down: Int,
  started: List<Member>,
  stopped: List<Member>,
  cycles: (Int, Int)?,
}

pub fn rows(ladder: Ladder) -> List<Row> {
  // There's a row for every step, with the points that the replay uses.
  claim result.size == max(ladder.stages.size - 2, 0)
  claim every i, row in result {
    row.from == i + 1 and row.up == ladder.step(i + 1).up and row.down == ladder.step(i + 1).down
  }

  // **Deadband.** Each step-down point lies below the matching step-up point.
  claim every row in result { row.down < row.up }

  // A row names the machines that its step starts and stops.
  claim every i, row in result {
    lists_difference(row.started, ladder.stages[i + 2], ladder.stages[i + 1].rows)
      and lists_difference(row.stopped, ladder.stages[i + 1], ladder.stages[i + 2].rows)
  }

  // It warns of just the loads that keep the upper stage running, and are too low for it.
  claim every i, row in result {
    every load: Size {
      (row.cycles is some((first, last)) and first <= load <= last)
        == (ladder.can_be_in(i + 2, load) and load < ladder.stages[i + 2].lowest)
    }
  }

  var table_rows = List<Row>()
  for from in 1..ladder.top() {
    step = ladder.step(from)
    table_rows.push(Row {
      from,
      up: step.up,
      down: step.down,
      started: ladder.stages[from + 1].members_not_in(ladder.stages[from]),
      stopped: ladder.stages[from].members_not_in(ladder.stages[from + 1]),
      cycles: cycling_loads(ladder, from + 1),
    })
  }

  table_rows
}

// **Follows the table.** Doing what a row says turns either stage's machines into the other's. So
// any run of steps from stage 1 leaves just the machines of the stage that it reaches.
pub proof fn steps_switch_the_right_machines(ladder: Ladder, machine: Size) {
  claim every row in rows(ladder) {
    runs_below = ladder.stages[row.from].rows.has(machine)
    runs_above = ladder.stages[row.from + 1].rows.has(machine)
    is_started = row.started.any(member => member.row == machine)
    is_stopped = row.stopped.any(member => member.row == machine)
    runs_above == ((runs_below or is_started) and not is_stopped)
      and runs_below == ((runs_above or is_stopped) and not is_started)
  }
}

fn cycling_loads(ladder: Ladder, number: Size) -> (Int, Int)? {
  require 2 <= number <= ladder.top()

  claim every load: Size {
    (result is some((first, last)) and first <= load <= last)
      == (ladder.can_be_in(number, load) and load < ladder.stages[number].lowest)
  }

  // With no load the plant stops, even if the step-down point is 0.
  first = max(ladder.step(number - 1).down, 1)
  var last = ladder.stages[number].lowest - 1

  // The plant may step up again before this stage can hold the load.
  if number < ladder.top() { last = min(last, ladder.step(number).up) }
  if first <= last and not ladder.skips(number) { (first, last) } else { none }
}

const headings: List<Text> = [
  "lower_stage",
  "upper_stage",
  "step_up_above_kw",
  "step_down_below_kw",
  "machines_started",
  "machines_stopped",
  "warning",
]

// The byte-order mark lets a spreadsheet read names that aren't ASCII.
pub fn to_csv(ladder: Ladder) -> Text {
  var writer = csv.Writer.for_people(',')
  writer.write_row(headings)
  for row in rows(ladder) {
    warning = if row.cycles is some((first, last)) {
      "cycles from {first} to {last} kW"
    } else {
      ""
    }

    writer.write_row([
      "{row.from}",
      "{row.from + 1}",
      "{row.up}",
      "{row.down}",
      row.started.map(member => member.name).join(" & "),
      row.stopped.map(member => member.name).join(" & "),
      warning,
    ])
  }

  "\u{feff}" + writer.take_text()
}
