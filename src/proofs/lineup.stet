// What follows from the way that stages are numbered, and a ladder is built.
part of lineup

// **Out of service.** No stage counts on a machine that's out of service, or was never entered.
pub proof fn runs_only_what_is_in_service(built: Ladder, machines: [Machine], number: Size) {
  require is_ladder_of(built, machines), number < built.stages.size

  claim every chiller in built.stages[number].chillers {
    any machine in machines { machine.chiller == chiller and machine.stage is not none }
  }

  permutation_has_same_items(built.stages[number].chillers, running_in(machines, number))
}

// The ladder can give all that the machines in service can, and no more.
pub proof fn capacity_is_what_is_in_service(built: Ladder, machines: [Machine]) {
  require is_ladder_of(built, machines)

  claim built.capacity()
    == machines.filter(machine => machine.stage is not none).sum(machine => machine.chiller.highest)

  top = built.stages.size - 1
  permutation_sum(built.stages[top].chillers, running_in(machines, top), chiller => chiller.highest)
  filter_same(machines, machine => machine.runs_in(top), machine => machine.stage is not none)
}

proof fn stages_below_are_filled(machines: [Machine], number: Int) {
  require has_no_empty_stage(machines)

  claim every machine in machines {
    if machine.stage is some(own) and 1 <= number <= own { starts_in(machines, number) }
  }

  prove every machine in machines {
    if machine.stage is some(own) and 1 <= number <= own { starts_in(machines, number) }
  } by {
    if machine.stage is some(own) { filled_down_to(machines, own, number) }
  }
}

proof fn filled_down_to(machines: [Machine], from: Int, number: Int) {
  require has_no_empty_stage(machines), starts_in(machines, from), 1 <= number <= from

  claim starts_in(machines, number)
  decreases from

  if from > number { filled_down_to(machines, from - 1, number) }
}
