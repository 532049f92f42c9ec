import ./helpers { Sketch, ladder_of, plain, sketched_ladder }
import ./ladder { Tuning }
import ./replay
import ./week { Load }

test "the table has a row for each step, and warns of cycling" {
  var ladder = ladder_of([plain("A", 100, 500), plain("B", 600, 1500)])
  ladder.add_stage([plain("C, east", 100, 500), plain("D", 100, 500)])
  expect to_csv(ladder).starts_with("\u{feff}")
  expect to_csv(ladder).lines() == [
    "lower_stage,upper_stage,step_up_above_kw,step_down_below_kw,machines_started,warning",
    "1,2,500,450,B,cycles from 450 to 699 kW",
    `2,3,1800,1600,"C, east & D",`,
  ]
}

test "a name can't run as a formula" {
  expect to_csv(ladder_of([plain("A", 1, 9), plain("=1+1", 1, 9)])).contains("'=1+1")
}

// A controller that knows only the saved text, and switches each machine on or off by itself.
test "a controller that's given the table does what the replay says" (
  sketches: List<Sketch>,
  tuning: Tuning,
  picks: List<u16>,
) {
  ladder = sketched_ladder(sketches, tuning)
  points = csv.rows(to_csv(ladder), ',')[1..].map(row => (number_in(row[2]), number_in(row[3])))
  machines = sketches.first_items(5)
  loads = picks.map(pick => Load(pick % (ladder.capacity() + 10)))

  var is_on = List.filled(machines.size, false)
  for at, hour in replay.replay(ladder, loads) {
    var starts = 0, running = 0, least = 0
    for i, machine in machines {
      was_on = is_on[i]
      is_on[i] = loads[at] > 0
        and (i == 0
          or if was_on { loads[at] >= points[i - 1].1 } else { loads[at] > points[i - 1].0 })
      if is_on[i] { (running, least) = (running + 1, least + machine.lowest) }
      if is_on[i] and not was_on and at > 0 { starts += 1 }
    }

    expect hour.stage == running
    expect hour.starts() == if loads[at] < least { running } else { starts }
  }
}

fn number_in(cell: Str) -> Int { cell.to_int() else panic("{cell} isn't a number") }
