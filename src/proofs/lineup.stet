// What follows from the way that stages are numbered, and a ladder is built.
part of lineup

// **Out of service.** No stage counts on a machine that's out of service, or was never entered.
pub proof fn runs_only_what_is_in_service(built: Ladder, machines: [Machine], number: Size) {
  require is_ladder_of(built, machines), number < built.stages.size

  claim every chiller in built.stages[number].chillers {
    any machine in machines { machine.chiller == chiller and machine.stage is not none }
  }

  permutation_has_same_items(built.stages[number].chillers, running_in(machines, number))
}

// The ladder can give all that the machines in service can, and no more.
pub proof fn capacity_is_what_is_in_service(built: Ladder, machines: [Machine]) {
  require is_ladder_of(built, machines)

  claim built.capacity()
    == machines.filter(machine => machine.stage is not none).sum(machine => machine.chiller.highest)

  top = built.stages.size - 1
  permutation_sum(built.stages[top].chillers, running_in(machines, top), chiller => chiller.highest)
  filter_same(machines, machine => machine.runs_in(top), machine => machine.stage is not none)
}

// The figures that are listed beside a machine are looked up by its place.
pub proof fn place_finds_the_machine(lineup: Lineup, tuning: Tuning, index: Size) {
  require index < lineup.machines.size, lineup.machines[index].stage is not none

  claim if lineup.ladder(tuning) returns built and lineup.place(index) returns place {
    every number, stage in built.stages {
      if lineup.machines[index].runs_in(number) {
        place < stage.chillers.size and stage.chillers[place] == lineup.machines[index].chiller
      } else {
        place >= stage.chillers.size
      }
    }
  }

  machines = lineup.machines
  if machines[index].stage is some(own) and lineup.ladder(tuning) returns built {
    starter_is_at(machines, index, own)
    permutation_size(built.stages[own - 1].chillers, running_in(machines, own - 1))
    prove built.stages[own].chillers == built.stages[own - 1].chillers + starting_in(machines, own)
  }
}

proof fn starter_is_at(machines: [Machine], index: Size, number: Int) {
  require index < machines.size, machines[index].stage is some(own) and own == number

  claim identical(
    starting_in(machines, number),
    starting_in(machines[..index], number)
      + [machines[index].chiller]
      + starting_in(machines[index + 1..], number),
  )
}

proof fn stage_adds_its_starters(machines: [Machine], number: Int) {
  spec joined = running_in(machines, number - 1) + starting_in(machines, number)
  claim is_permutation(joined, running_in(machines, number))

  running = machines.filter(machine => machine.runs_in(number))
  earlier = machines.filter(machine => machine.runs_in(number - 1))
  starters = machines.filter(machine => machine.stage is some(own) and own == number)
  prove is_permutation(earlier + starters, running)
  prove identical((earlier + starters).map(machine => machine.chiller), joined)
}

proof fn stages_below_are_filled(machines: [Machine], number: Int) {
  require has_no_empty_stage(machines)

  claim every machine in machines {
    if machine.stage is some(own) and 1 <= number <= own { starts_in(machines, number) }
  }

  prove every machine in machines {
    if machine.stage is some(own) and 1 <= number <= own { starts_in(machines, number) }
  } by {
    if machine.stage is some(own) { filled_down_to(machines, own, number) }
  }
}

proof fn filled_down_to(machines: [Machine], from: Int, number: Int) {
  require has_no_empty_stage(machines), starts_in(machines, from), 1 <= number <= from

  claim starts_in(machines, number)
  decreases from

  if from > number { filled_down_to(machines, from - 1, number) }
}
