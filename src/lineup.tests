import ./helpers { machines_named, plain, plant_of, with_extras }

fn lineup_of(names: Str) -> Lineup {
  plant_of(names.words().map(name => plain(name, 100, 500))).lineup
}

// The machines are A, B, C and so on, with these highest outputs.
fn lettered(highest: [chiller.Output], extras: [Str] = []) -> Lineup {
  chillers = List.filled_by(highest.size, row => plain("ABCD"[row..row + 1], 1, highest[row]))
  with_extras(plant_of(chillers), extras).lineup
}

// Returns the starting order, such as "A B+C".
fn starting_order(lineup: Lineup) -> Text {
  built = lineup.ladder(Tuning {})
  steps = List.filled_by(built.top(), i => built.stages[i + 1].members_not_in(built.stages[i]))
  steps.map(starters => starters.map(each => each.name).join("+")).join(" ")
}

// Returns the ladder, such as "A B* AB", with a star on each extra stage.
fn stages_in_use(lineup: Lineup) -> Text {
  words = lineup.ladder(Tuning {}).stages[1..].map(stage => {
    star = if stage.origin is :extra(_) { "*" } else { "" }
    stage.chillers.map(each => each.name).join("") + star
  })

  words.join(" ")
}

fn wait_of(lineup: Lineup, index: Size) -> Wait? {
  lineup.reason_to_wait(lineup.extra_stage(index), lineup.ladder(Tuning {}))
}

fn type_up(edit lineup: Lineup, number: Size, up: ladder.UpPoint) {
  lineup.set_points(lineup.ladder(Tuning {}).sides_at(number), Points { up })
}

// Returns the step-up point that's typed for each step, or 0.
fn typed_ups(edit lineup: Lineup) -> List<Int> {
  lineup.forget_missing_steps(Tuning {})
  built = lineup.ladder(Tuning {})
  List.filled_by(max(built.top() - 1, 0), below => built.typed_at(below + 1).up else 0)
}

// The starting order

test "a machine moves through the ladder by joining and leaving each stage" {
  var lineup = lineup_of("A B C")
  for expected in ["A+B C", "B A C", "B A+C", "B C A", "B C A"] {
    lineup.move(0, :later)
    expect starting_order(lineup) == expected
  }

  for expected in ["B A+C", "B A C", "A+B C", "A B C", "A B C"] {
    lineup.move(0, :earlier)
    expect starting_order(lineup) == expected
  }
}

test "a machine that's out of service is in no stage, and comes back last" {
  var lineup = lineup_of("A B C")
  lineup.toggle_service(0)
  lineup.move(0, :later)
  expect starting_order(lineup) == "B C"
  lineup.toggle_service(0)
  expect starting_order(lineup) == "B C A"
}

test "removing a machine closes its stage only if it started alone" {
  var lineup = lineup_of("A B C D")
  lineup.move(0, :later)
  lineup.remove(0)
  expect starting_order(lineup) == "B C D"
  lineup.remove(1)
  expect starting_order(lineup) == "B D" and lineup.machines[1].stage == 2
}

type Action = add | remove(u8) | toggle(u8) | move(u8, Direction)

test "each stage runs just the machines that start in it or before it" (actions: List<Action>) {
  var lineup = lineup_of("A B C")
  for serial, action in actions.first_items(40) {
    count = lineup.machines.size
    match action {
      :remove(pick) if count > 0 => lineup.remove(pick % count)
      :toggle(pick) if count > 0 => lineup.toggle_service(pick % count)
      :move(pick, direction) if count > 0 => lineup.move(pick % count, direction)
      else => lineup.add(plain("M{serial}", 100, 500))
    }
  }

  built = lineup.ladder(Tuning {})
  expect built.top() == Set.of(lineup.machines.filter_map(machine => machine.stage)).size
  for number, stage in built.stages {
    due = lineup.machines.filter(machine => machine.stage is some(own) and own <= number)
    expect stage.chillers.map(each => each.name).sorted()
      == due.map(each => each.chiller.name).sorted()
  }

  for index, machine in lineup.machines {
    if machine.stage is some(own) {
      place = built.stages[own].rows.find(index) else panic("it isn't in its own stage")
      expect built.stages[own].chillers[place] == machine.chiller
    }
  }
}

// Extra stages

test "extra stages join the ladder by capacity" {
  expect stages_in_use(lettered([200, 400, 100], ["B+C", "C", "B"])) == "C* A B* BC* AB ABC"
}

test "an extra stage waits for a machine that's out of service" {
  var lineup = lettered([100, 200, 400], ["B+C"])
  lineup.toggle_service(1)
  expect stages_in_use(lineup) == "A AC" and wait_of(lineup, 0) == :out_of_service([1])
  lineup.toggle_service(1)
  expect stages_in_use(lineup) == "A AC BC* ACB"
}

test "the starting order wins a tie, and then the oldest extra stage that can run" {
  var lineup = lettered([100, 300, 300, 400], ["D", "C", "B"])
  expect stages_in_use(lineup) == "A C* AB ABC ABCD"
  expect wait_of(lineup, 0) == :same_capacity(3) and wait_of(lineup, 2) == :same_capacity(2)
  lineup.toggle_service(2)
  expect stages_in_use(lineup) == "A B* AB ABD"
}

test "a changed stage keeps its age" {
  var lineup = lettered([100, 300, 300], ["A", "B"])
  lineup.set_extra(0, machines_named(lineup, "C"))
  expect stages_in_use(lineup) == "A C* AB ABC"
}

test "no machines, or those of another extra stage, are refused" {
  var lineup = lettered([100, 300, 300], ["A", "B"])
  index: Size? = each(none, some(Size(1)))
  expect lineup.set_extra(index, machines_named(lineup, "")) fails :no_machines
  expect lineup.set_extra(index, machines_named(lineup, "A")) fails :repeated
  lineup.set_extra(1, machines_named(lineup, "B"))
  expect lineup == lettered([100, 300, 300], ["A", "B"])
}

test "an extra stage follows its machines, and goes when one of them does" {
  var lineup = lettered([100, 200, 400, 800], ["B", "B+C", "D"])
  lineup.replace(3, plain("E", 1, 50))
  lineup.move(3, :earlier)
  expect stages_in_use(lineup) == "E* A B* AB BC* ABCE"
  lineup.remove(1)
  lineup.add(plain("B", 1, 200))
  expect stages_in_use(lineup) == "E* A ACE ACEB" and lineup.extras.size == 1
}

// Typed points

test "typed points follow their step when machines are edited, added or deleted" {
  var lineup = lettered([50, 100, 200, 400])
  lineup.toggle_service(0)
  type_up(edit lineup, 2, 250)
  lineup.replace(1, plain("Renamed", 1, 150))
  lineup.add(plain("E", 1, 20))
  lineup.remove(0)
  expect typed_ups(edit lineup) == [0, 250, 0]
  lineup.set_extra(none, machines_named(lineup, "E"))
  expect typed_ups(edit lineup) == [0, 0, 250, 0]
}

test "typed points stay when an extra stage gives way to the same machines in the starting order" {
  var lineup = lettered([100, 200], ["B"])
  type_up(edit lineup, 2, 150)
  lineup.move(1, :earlier)
  lineup.move(1, :earlier)
  expect stages_in_use(lineup) == "B BA" and typed_ups(edit lineup) == [150]
}

test "typed points are forgotten with their step, and don't come back with it" {
  var lineup = lettered([100, 200, 400])
  type_up(edit lineup, 1, 80)
  type_up(edit lineup, 2, 250)
  lineup.toggle_service(2)
  expect typed_ups(edit lineup) == [80]
  lineup.toggle_service(2)
  expect typed_ups(edit lineup) == [80, 0]
}

test "a deleted machine's typed points don't pass to the step that's left without it" {
  var lineup = lettered([100, 200, 400])
  type_up(edit lineup, 2, 150)
  lineup.remove(0)
  expect typed_ups(edit lineup) == [0] and lineup.typed.is_empty()
}

test "two stages that change places have a new step between them" {
  var lineup = lettered([100, 200], ["B"])
  type_up(edit lineup, 1, 40)
  lineup.replace(1, plain("B", 1, 50))
  expect stages_in_use(lineup) == "B* A AB" and typed_ups(edit lineup) == [0, 0]
}

// All of that against a model

// The ladder as its owner describes it, with each stage as the sorted names of its machines.
fn model_ladder(machines: [Machine], picked: [List<Text>]) -> List<List<Text>> {
  var stages: List<List<Text>> = [[]]
  for number in 1..=machines.size {
    due = machines.filter(machine => machine.stage is some(own) and own <= number)
    stages.push_unique(due.map(machine => machine.chiller.name).sorted())
  }

  for names in picked {
    is_ready =
      machines.all(machine => machine.stage is not none or not names.has(machine.chiller.name))
    is_tied = stages.any(other => capacity_of(machines, other) == capacity_of(machines, names))
    if is_ready and not is_tied { stages.push(names) }
  }

  stages.sorted_by(names => capacity_of(machines, names))
}

fn model_steps(machines: [Machine], picked: [List<Text>]) -> List<(List<Text>, List<Text>)> {
  stages = model_ladder(machines, picked)
  List.filled_by(max(stages.size - 2, 0), below => (stages[below + 1], stages[below + 2]))
}

fn capacity_of(machines: [Machine], names: [Text]) -> Int {
  machines
    .filter(machine => names.has(machine.chiller.name))
    .sum(machine => machine.chiller.highest)
}

// There are few sizes, so that capacities often tie.
type Hundreds = Int where 1 <= it <= 4

type Edit =
  | add(Hundreds)
  | resize(u8, Hundreds)
  | remove(u8)
  | toggle(u8)
  | move(u8, Direction)
  | add_extra(mask: u8)
  | change_extra(u8, mask: u8)
  | remove_extra(u8)
  | type_point(u8)

test "after any edits, the ladder and its typed points are what the picked names call for" (
  masks: [u8; 5],
  edits: List<Edit>,
) {
  var lineup = lettered([100, 300, 300, 200]), picked = List<List<Text>>()
  var typed = Map<(List<Text>, List<Text>), Int>()
  opening = masks.map(mask => Edit.add_extra(mask)) + masks.map(mask => Edit.type_point(mask))
  for serial, action in opening + edits.first_items(25) {
    steps = model_steps(lineup.machines, picked)
    names = lineup.machines.map(machine => machine.chiller.name)
    count = names.size
    match action {
      :add(size) => lineup.add(plain("M{serial}", 1, size * 100))
      :resize(at, size) if count > 0 =>
        lineup.replace(at % count, plain(names[at % count], 1, size * 100))
      :toggle(at) if count > 0 => lineup.toggle_service(at % count)
      :move(at, direction) if count > 0 => lineup.move(at % count, direction)
      :remove(at) if count > 0 => {
        lineup.remove(at % count)
        picked.retain(stage => not stage.has(names[at % count]))
      }
      :add_extra(mask) => pick_in_both(edit lineup, edit picked, none, mask)
      :change_extra(at, mask) if picked.size > 0 => {
        pick_in_both(edit lineup, edit picked, at % picked.size, mask)
      }
      :remove_extra(at) if picked.size > 0 => {
        lineup.remove_extra(at % picked.size)
        picked.remove(at % picked.size)
      }
      :type_point(at) if steps.size > 0 => {
        type_up(edit lineup, at % steps.size + 1, serial + 1)
        typed[steps[at % steps.size]] = serial + 1
      }
      else => continue
    }

    left = model_steps(lineup.machines, picked)
    typed.retain((step, _) => left.has(step))
    expect typed_ups(edit lineup) == left.map(step => typed.get(step) else 0)
    expect lineup.point_count() == typed.size

    stages = lineup.ladder(Tuning {}).stages
    expect stages.map(stage => stage.chillers.map(each => each.name).sorted())
      == model_ladder(lineup.machines, picked)
    expect lineup.extras.size == picked.size
  }
}

fn pick_in_both(edit lineup: Lineup, edit picked: List<List<Text>>, index: Size?, mask: u8) {
  var chosen = MachineSet.empty(), names = List<Text>()
  for row, machine in lineup.machines {
    if (mask >> (row % 8)) % 2 == 0 { continue }
    chosen.toggle(row)
    names.push(machine.chiller.name)
  }

  names.sort()
  is_allowed = not names.is_empty() and (not picked.has(names) or picked.find(names) == index)
  lineup.set_extra(index, chosen) catch _ {
    expect not is_allowed
    return
  }

  expect is_allowed
  if index is some(at) { picked[at] = names } else { picked.push(names) }
}
