import ./helpers { plain }

fn lineup_of(names: Str) -> Lineup {
  var lineup = Lineup.new()
  for name in names.words() { lineup.add(plain(name, 100, 500)) }
  lineup
}

// Returns the starting order, such as "A B+C".
fn starting_order(lineup: Lineup) -> Text {
  built = lineup.ladder(Tuning {})
  steps = List.filled_by(built.top(), i => built.stages[i + 1].members_not_in(built.stages[i]))
  steps.map(starters => starters.map(each => each.name).join("+")).join(" ")
}

test "a machine moves through the ladder by joining and leaving each stage" {
  var lineup = lineup_of("A B C")
  for expected in ["A+B C", "B A C", "B A+C", "B C A", "B C A"] {
    lineup.move(0, :later)
    expect starting_order(lineup) == expected
  }

  for expected in ["B A+C", "B A C", "A+B C", "A B C", "A B C"] {
    lineup.move(0, :earlier)
    expect starting_order(lineup) == expected
  }
}

test "a machine that's out of service is in no stage, and comes back last" {
  var lineup = lineup_of("A B C")
  lineup.toggle_service(0)
  lineup.move(0, :later)
  expect starting_order(lineup) == "B C"
  lineup.toggle_service(0)
  expect starting_order(lineup) == "B C A"
}

test "removing a machine closes its stage only if it started alone" {
  var lineup = lineup_of("A B C D")
  lineup.move(0, :later)
  lineup.remove(0)
  expect starting_order(lineup) == "B C D"
  lineup.remove(1)
  expect starting_order(lineup) == "B D" and lineup.machines[1].stage == 2
}

type Action = add | remove(u8) | toggle(u8) | move(u8, Direction)

test "each stage runs just the machines that start in it or before it" (actions: List<Action>) {
  var lineup = lineup_of("A B C")
  for serial, action in actions.first_items(40) {
    count = lineup.machines.size
    match action {
      :remove(pick) if count > 0 => lineup.remove(pick % count)
      :toggle(pick) if count > 0 => lineup.toggle_service(pick % count)
      :move(pick, direction) if count > 0 => lineup.move(pick % count, direction)
      else => lineup.add(plain("M{serial}", 100, 500))
    }
  }

  built = lineup.ladder(Tuning {})
  expect built.top() == Set.of(lineup.machines.filter_map(machine => machine.stage)).size
  for number, stage in built.stages {
    due = lineup.machines.filter(machine => machine.stage is some(own) and own <= number)
    expect stage.chillers.map(each => each.name).sorted()
      == due.map(each => each.chiller.name).sorted()
  }

  for index, machine in lineup.machines {
    if machine.stage is some(own) {
      place = built.stages[own].rows.find(index) else panic("it isn't in its own stage")
      expect built.stages[own].chillers[place] == machine.chiller
    }
  }
}
