// The text of a plant's file.
part of plant

// The extra stages are oldest first. They and the typed steps are left out if there are none, so
// that an earlier version of the program can still open the file.
data Saved {
  machines: List<Machine>,
  extra_stages: List<List<Pick>>? = none,
  typed_steps: List<SavedStep>? = none,
  tuning: Tuning,
  hourly_loads: Week,
}

Saved is Json { is_saved = true }

data SavedStep {
  lower: List<Pick>,
  upper: List<Pick>,
  up_above: UpPoint? = none,
  down_below: DownPoint? = none,
}

// A machine of a stage. It goes by name, so that reordering the file's machines by hand can't
// change the stage. Such a file can also give several one name, and `namesake` counts those from 1.
data Pick { name: Text, namesake: Int? = none }

fn picks_for(machines: [Machine]) -> List<Pick> {
  List.filled_by(machines.size, row => {
    name = machines[row].chiller.name
    is_shared = machines.count(machine => machine.chiller.name == name) > 1
    namesake = machines[..row + 1].count(machine => machine.chiller.name == name)
    Pick { name, namesake: if is_shared { namesake } else { none } }
  })
}

pub data Unreadable { reason: Text }

pub fn Plant.to_json(self) -> Text {
  var saved = Saved { machines: @lineup.machines, tuning: @tuning, hourly_loads: @loads }
  if not @lineup.extras.is_empty() {
    known = picks_for(@lineup.machines)
    saved.extra_stages = @lineup.extras.map(extra => write_set(known, extra))
  }

  if not @lineup.typed.is_empty() {
    known = picks_for(@lineup.machines)
    saved.typed_steps = @lineup.typed.map(step => SavedStep {
      lower: write_set(known, step.sides.lower),
      upper: write_set(known, step.sides.upper),
      up_above: step.points.up,
      down_below: step.points.down,
    })
  }

  json.pretty(json.encode(saved)) + "\n"
}

fn write_set(known: [Pick], machines: MachineSet) -> List<Pick> {
  machines.rows.map(row => known[row])
}

// An unknown field is refused, because the next save would drop it.
pub fn Plant.from_json(bytes: [u8]) -> Plant {
  saved = json.decode_saved<Saved>(bytes) catch e { fail Unreadable { reason: "{e}" } }
  var lineup = Lineup.of(saved.machines)
    else fail Unreadable { reason: "stages must be numbered from 1, with none left out" }
  if saved.extra_stages is some(extras) { read_extras(edit lineup, extras) }
  if saved.typed_steps is some(steps) { read_typed_steps(edit lineup, saved.tuning, steps) }
  Plant { lineup, tuning: saved.tuning, loads: saved.hourly_loads }
}

fn read_extras(edit lineup: Lineup, extras: [List<Pick>]) {
  known = picks_for(lineup.machines)
  for index, picks in extras {
    place = "extra_stages[{index}]"
    machines = read_set(known, picks, place)
    lineup.set_extra(none, machines) catch e { fail Unreadable { reason: "{place}: {e.message}" } }
  }
}

// A step that the ladder lacks is refused, because its points would be forgotten with no undo.
fn read_typed_steps(edit lineup: Lineup, tuning: Tuning, steps: [SavedStep]) {
  known = picks_for(lineup.machines)
  present = lineup.ladder(tuning).all_sides()
  for index, step in steps {
    place = "typed_steps[{index}]"
    sides = Sides {
      lower: read_set(known, step.lower, place),
      upper: read_set(known, step.upper, place),
    }

    if not present.has(sides) {
      fail Unreadable { reason: "{place}: the ladder has no such step" }
    }

    if lineup.points_for(sides) != Points {} {
      fail Unreadable { reason: "{place}: that step is there twice" }
    }

    lineup.set_points(sides, Points { up: step.up_above, down: step.down_below })
  }
}

fn read_set(known: [Pick], picks: [Pick], place: Str) -> MachineSet {
  var rows = List<Size>()
  for pick in picks {
    row = known.find(pick)
      else fail Unreadable { reason: "{place}: \"{pick.name}\" isn't a known machine" }
    if rows.has(row) {
      fail Unreadable { reason: "{place}: \"{pick.name}\" is there twice" }
    }

    rows.push(row)
  }

  MachineSet.of(rows)
}
