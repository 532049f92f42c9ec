// The technician's machines, and the stage in which each one starts.
part proofs/lineup

import ./chiller { Chiller }
import ./ladder { Ladder, Tuning }

// A machine with no stage is out of service.
pub data Machine { chiller: Chiller, stage: StageNumber? = none }
pub type StageNumber = Int where it >= 1

pub type Lineup { pub readonly machines: List<Machine> = [] }
  // Stages are numbered from 1, and each one starts a machine.
  claim has_no_empty_stage(@machines)

pub type Direction = earlier | later

fn has_no_empty_stage(machines: [Machine]) -> Bool {
  machines.all(
    machine => machine.stage is not some(number) or number == 1 or starts_in(machines, number - 1)
  )
}

fn starts_in(machines: [Machine], number: Int) -> Bool {
  machines.any(machine => machine.stage is some(own) and own == number)
}

fn has_company(machines: [Machine], index: Size) -> Bool {
  require index < machines.size

  any other in 0..machines.size {
    other != index and machines[other].stage == machines[index].stage
  }
}

// Returns true if every machine but one is as it was, and starts before the same machines.
spec fn keeps_others(before: [Machine], after: [Machine], moved: Int) -> Bool {
  after.size == before.size and every i in 0..before.size {
    after[i].chiller == before[i].chiller and every j in 0..before.size {
      i == moved or j == moved or order(after[i], after[j]) == order(before[i], before[j])
    }
  }
}

spec fn order(first: Machine, second: Machine) -> Int? {
  if first.stage is some(a) and second.stage is some(b) { (a - b).sign() } else { none }
}

pub fn Lineup.new() -> Lineup { Lineup {} }

// Returns none if the stage numbers leave one out.
pub fn Lineup.of(take machines: List<Machine>) -> Lineup? {
  if has_no_empty_stage(machines) { Lineup { machines } } else { none }
}

pub fn Lineup.stage_count(self) -> Int {
  @machines.filter_map(machine => machine.stage).max() else 0
}

// A new machine starts last, in a stage of its own.
pub fn Lineup.add(edit self, take chiller: Chiller) {
  @machines.push(Machine { chiller, stage: @stage_count() + 1 })
}

pub fn Lineup.replace(edit self, index: Size, take chiller: Chiller) {
  require index < @machines.size

  @machines[index].chiller = chiller
}

pub fn Lineup.remove(edit self, index: Size) {
  require index < @machines.size

  reassign(edit @machines, index, none)
  @machines.remove(index)
}

// Takes a machine out of service, or puts it back as the last to start.
pub fn Lineup.toggle_service(edit self, index: Size) {
  require index < @machines.size

  claim keeps_others(old @machines, @machines, index)

  stage: StageNumber? = if @machines[index].stage is none { @stage_count() + 1 } else { none }
  reassign(edit @machines, index, stage)
}

// A machine that starts alone joins the neighboring stage, and one that has company leaves it for a
// new stage of its own. Those two moves can reach any starting order.
pub fn Lineup.move(edit self, index: Size, direction: Direction) {
  require index < @machines.size

  // **Moves.** No machine is lost or changed, and the others keep their order.
  claim keeps_others(old @machines, @machines, index)
  claim (@machines[index].stage is none) == ((old @machines)[index].stage is none)

  from = @machines[index].stage else return
  if has_company(@machines, index) {
    opened = match direction {
      :earlier => from
      :later => from + 1
    }

    shift_stages(edit @machines, opened, 1)
    @machines[index].stage = opened
  } else {
    neighbor = match direction {
      :earlier => from - 1
      :later => from + 1
    }

    if not starts_in(@machines, neighbor) { return }
    reassign(edit @machines, index, neighbor)
  }
}

// If that leaves the machine's old stage empty, the later stages are renumbered to close it.
fn reassign(edit machines: List<Machine>, index: Size, stage: StageNumber?) {
  require index < machines.size

  left = replace(edit machines[index].stage, stage)
  if left is some(number) and not starts_in(machines, number) {
    shift_stages(edit machines, number + 1, -1)
  }
}

fn shift_stages(edit machines: List<Machine>, first: Int, change: Int) {
  for edit machine in machines {
    if machine.stage is some(number) and number >= first { machine.stage = number + change }
  }
}

// A machine runs in its own stage and every later one, unless it's out of service.
pub spec fn Machine.runs_in(self, number: Int) -> Bool { @stage is some(own) and own <= number }

pub spec fn running_in(machines: [Machine], number: Int) -> [Chiller] {
  machines.filter(machine => machine.runs_in(number)).map(machine => machine.chiller)
}

spec fn starting_in(machines: [Machine], number: Int) -> [Chiller] {
  machines
    .filter(machine => machine.stage is some(own) and own == number)
    .map(machine => machine.chiller)
}

// Returns true if every machine in service has its stage on the ladder, and each stage has just the
// machines that run in it, each once.
pub spec fn is_ladder_of(built: Ladder, machines: [Machine]) -> Bool {
  machines.all(machine => machine.stage is not some(own) or own < built.stages.size)
    and every number, stage in built.stages {
      is_permutation(stage.chillers, running_in(machines, number))
    }
}

pub fn Lineup.ladder(self, tuning: Tuning) -> Ladder {
  // **My machines.** Each stage holds those that were put in it or below it, and no others.
  claim is_ladder_of(result, @machines)
  claim result.tuning == tuning

  // Those that start together are listed in the lineup's order, which `place` relies on.
  claim every number in 1..result.stages.size {
    result.stages[number].chillers
      == result.stages[number - 1].chillers + starting_in(@machines, number)
  }

  var built = Ladder.new(tuning)
  for number in 1..=@stage_count() {
    invariant built.stages.size == number and built.tuning == tuning
    invariant every done, stage in built.stages {
      is_permutation(stage.chillers, running_in(@machines, done))
    }

    invariant every done in 1..built.stages.size {
      built.stages[done].chillers == built.stages[done - 1].chillers + starting_in(@machines, done)
    }

    proof stage_adds_its_starters(@machines, number)
    starters = @machines.filter(machine => machine.stage == some(number))
    prove identical(starters.map(machine => machine.chiller), starting_in(@machines, number))
    built.add_stage(starters.map(machine => machine.chiller))
    prove is_permutation(
      built.stages[number].chillers,
      running_in(@machines, number - 1) + starting_in(@machines, number),
    )
    prove is_permutation(built.stages[number].chillers, running_in(@machines, number))
  }

  built
}

// Returns where a machine that's in service comes in the list of each stage that runs it.
pub fn Lineup.place(self, index: Size) -> Size {
  require index < @machines.size

  claim @machines[index].stage is some(own)
    and result == running_in(@machines, own - 1).size + starting_in(@machines[..index], own).size

  own = @machines[index].stage else panic("the machine is in service")
  earlier_stages = @machines.count(machine => machine.stage is some(number) and number < own)
  earlier_stages + @machines[..index].count(machine => machine.stage == some(own))
}
