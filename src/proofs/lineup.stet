// What follows from the way that stages are numbered, and a ladder is built.
part of lineup

// No stage has more capacity than the last of the starting order, so that one is at the top.
proof fn top_runs_all_in_service(lineup: Lineup, built: Ladder, last: Int) {
  require every machine in lineup.machines { machine.stage is not some(own) or own <= last }
  require every stage in built.stages {
    lineup.matches(stage) and lineup.is_in_service(stage.origin)
  }

  require is_on(built, :order(last))

  spec top = built.stages[built.stages.size - 1]
  claim every row, machine in lineup.machines { top.rows.has(row) == (machine.stage is not none) }
  claim top.highest == lineup.machines
    .filter(machine => machine.stage is not none)
    .sum(machine => machine.chiller.highest)

  sum_le(
    range_list(0, lineup.machines.size),
    row => lineup.output_if(lineup.calls_for(top.origin, row), row),
    row => lineup.output_if(lineup.calls_for(:order(last), row), row),
  )
  prove top.origin == :order(last)
  capacity_in_service(lineup, last, lineup.machines.size)
}

proof fn capacity_in_service(lineup: Lineup, last: Int, count: Size) {
  require every machine in lineup.machines { machine.stage is not some(own) or own <= last }
  require count <= lineup.machines.size

  claim range_list(0, count).sum(row => lineup.output_if(lineup.calls_for(:order(last), row), row))
    == lineup.machines[..count]
      .filter(machine => machine.stage is not none)
      .sum(machine => machine.chiller.highest)
  decreases count

  if count > 0 { capacity_in_service(lineup, last, count - 1) }
}

proof fn capacity_grows(lineup: Lineup, below: Int) {
  require below >= 0, starts_in(lineup.machines, below + 1)

  claim lineup.capacity_of(:order(below)) < lineup.capacity_of(:order(below + 1))
}

pub proof fn spare_is_real(lineup: Lineup, stage: Stage, load: Int) {
  require lineup.matches(stage), load > 0, stage.chillers.size > 0
  require every lost in stage.chillers { stage.highest - lost.highest >= load }

  claim lineup.survives_any_loss(stage, load)
}

proof fn stages_below_are_filled(machines: [Machine], number: Int) {
  require has_no_empty_stage(machines)

  claim every machine in machines {
    if machine.stage is some(own) and 1 <= number <= own { starts_in(machines, number) }
  }

  prove every machine in machines {
    if machine.stage is some(own) and 1 <= number <= own { starts_in(machines, number) }
  } by {
    if machine.stage is some(own) { filled_down_to(machines, own, number) }
  }
}

proof fn filled_down_to(machines: [Machine], from: Int, number: Int) {
  require has_no_empty_stage(machines), starts_in(machines, from), 1 <= number <= from

  claim starts_in(machines, number)
  decreases from

  if from > number { filled_down_to(machines, from - 1, number) }
}
