// The technician's machines, the order in which they start, the extra stages and the typed points.
part lineup_ladder, lineup_points, proofs/lineup

import ./chiller { Chiller }
import ./ladder { Ladder, Points, Sides, Tuning }
import ./machine_set { MachineSet }
import ./stage { Origin, Stage }

// `stage` is its number in the starting order. A machine with none is out of service.
pub data Machine { chiller: Chiller, stage: StageNumber? = none }
pub type StageNumber = Int where it >= 1

// `extras` has the extra stages, oldest first.
pub type Lineup {
  pub readonly machines: List<Machine> = [],
  pub readonly extras: List<MachineSet> = [],
  pub readonly typed: List<TypedStep> = [],
}
  // The starting order is numbered from 1, and each of its stages starts a machine.
  claim has_no_empty_stage(@machines)
  // Every extra stage has a machine, and no two have the same ones.
  claim every extra in @extras { extra.is_within(@machines.size) and extra.rows.size > 0 }
  claim every later in 0..@extras.size {
    every earlier in 0..later { @extras[earlier] != @extras[later] }
  }
  // No step has two sets of typed points.
  claim every step in @typed { step.sides.is_within(@machines.size) }
  claim every later in 0..@typed.size {
    every earlier in 0..later { @typed[earlier].sides != @typed[later].sides }
  }

pub table Refusal | message: Str {
  no_machines     | "An extra stage needs at least one machine."
  repeated        | "Another extra stage has the same machines."
}

pub type Direction = earlier | later

fn has_no_empty_stage(machines: [Machine]) -> Bool {
  machines.all(
    machine => machine.stage is not some(number) or number == 1 or starts_in(machines, number - 1)
  )
}

fn starts_in(machines: [Machine], number: Int) -> Bool {
  machines.any(machine => machine.stage is some(own) and own == number)
}

fn has_company(machines: [Machine], index: Size) -> Bool {
  require index < machines.size

  any other in 0..machines.size {
    other != index and machines[other].stage == machines[index].stage
  }
}

// Returns true if every machine has the figures that it had, and all but `moved` keep their order.
pub spec fn keeps_others(before: [Machine], after: [Machine], moved: Size?) -> Bool {
  after.size == before.size and every i in 0..before.size {
    after[i].chiller == before[i].chiller and every j in 0..before.size {
      some(i) == moved
        or some(j) == moved
        or order(after[i], after[j]) == order(before[i], before[j])
    }
  }
}

// Returns -1 if `first` starts before `second`, 0 if they start together and 1 if it starts after.
// There's no order if either is out of service.
spec fn order(first: Machine, second: Machine) -> Int? {
  if first.stage is some(a) and second.stage is some(b) { (a - b).sign() } else { none }
}

// Returns true if the machine is in service, and starts after all the others that are.
spec fn starts_last(machines: [Machine], index: Size) -> Bool {
  index < machines.size
    and machines[index].stage is some(own)
    and every other, machine in machines {
      other == index or machine.stage is not some(number) or number < own
    }
}

// Returns true if the machine at `moved` has taken one step that way: out of the company that it
// had, or else into the stage on that side of it.
pub spec fn has_stepped(
  before: [Machine],
  after: [Machine],
  moved: Size,
  direction: Direction,
) -> Bool {
  step = if direction is :later { 1 } else { -1 }
  moved < before.size and after.size == before.size and every other in 0..before.size {
    if other != moved and before[moved].stage is some(own) and before[other].stage is some(theirs) {
      was_alone = every i, machine in before {
        i == moved or machine.stage is not some(number) or number != own
      }

      changes = theirs == if was_alone { own + step } else { own }
      order(after[moved], after[other]) is some(now)
        and now == (own - theirs).sign() + if changes { step } else { 0 }
    }
  }
}

pub fn Lineup.new() -> Lineup { Lineup {} }

// Returns none if the stage numbers leave one out.
pub fn Lineup.of(take machines: List<Machine>) -> Lineup? {
  claim (result is none) != has_no_empty_stage(machines)
  claim if result is some(lineup) { lineup.machines == machines and lineup.extras.is_empty() }

  if has_no_empty_stage(machines) { Lineup { machines } } else { none }
}

pub fn Lineup.stage_count(self) -> Int {
  claim never panics
  claim every machine in @machines { machine.stage is not some(own) or own <= result }
  claim result >= 0 and (result == 0 or starts_in(@machines, result))

  @machines.filter_map(machine => machine.stage).max() else 0
}

// A new machine starts last, in a stage of its own.
pub fn Lineup.add(edit self, take chiller: Chiller) {
  spec added = (old @machines).size
  claim @machines.size == added + 1 and @machines[..added] == old @machines
  claim @machines[added].chiller == chiller and starts_last(@machines, added)

  // The extra stages and the typed steps keep their machines, so it's in none of them.
  claim @extras == old @extras and @typed == old @typed
  claim every extra in @extras { not extra.has(added) }
  claim every step in @typed {
    not step.sides.lower.has(added) and not step.sides.upper.has(added)
  }

  @machines.push(Machine { chiller, stage: @stage_count() + 1 })
}

pub fn Lineup.replace(edit self, index: Size, take chiller: Chiller) {
  require index < @machines.size

  claim @machines
    == (old @machines).with_item_at(index, Machine { ..(old @machines)[index], chiller })
  claim @extras == old @extras and @typed == old @typed

  @machines[index].chiller = chiller
}

pub fn Lineup.remove(edit self, index: Size) {
  require index < @machines.size

  // Only that machine goes, and the others keep their order.
  claim keeps_others((old @machines).without(index), @machines, none)

  // The extra stages that name it go too, and the rest keep their machines and their ages.
  claim @extras
    == (old @extras).filter(extra => not extra.has(index)).map(extra => extra.after_deleting(index))

  // So do the typed points of the steps that name it, and the rest keep their machines.
  spec kept =
    (old @typed).filter(step => not step.sides.lower.has(index) and not step.sides.upper.has(index))
  claim @typed.size == kept.size and every at, was in kept {
    @typed[at].points == was.points
      and @typed[at].sides.lower == was.sides.lower.after_deleting(index)
      and @typed[at].sides.upper == was.sides.upper.after_deleting(index)
  }

  reassign(edit @machines, index, none)

  // Closing its stage keeps the others' order, and so does taking out its row.
  prove keeps_others(old @machines, @machines, index)
  @machines.remove(index)
  @extras.retain(extra => not extra.has(index))
  for edit extra in @extras { extra = extra.after_deleting(index) }
  @typed.retain(step => not step.sides.has(index))
  for edit step in @typed { step.sides = step.sides.after_deleting(index) }
}

// Takes a machine out of service, or puts it back as the last to start.
pub fn Lineup.toggle_service(edit self, index: Size) {
  require index < @machines.size

  claim keeps_others(old @machines, @machines, index)
  claim @extras == old @extras and @typed == old @typed
  claim if (old @machines)[index].stage is none {
    starts_last(@machines, index)
  } else {
    @machines[index].stage is none
  }

  stage: StageNumber? = if @machines[index].stage is none { @stage_count() + 1 } else { none }
  reassign(edit @machines, index, stage)
}

// A machine that starts alone joins the neighboring stage, and one that has company leaves it for a
// new stage of its own. Those two moves can reach any starting order.
pub fn Lineup.move(edit self, index: Size, direction: Direction) {
  require index < @machines.size

  // **Moves.** No machine is lost or changed, and the others keep their order.
  claim keeps_others(old @machines, @machines, index)
  claim @extras == old @extras and @typed == old @typed
  claim (@machines[index].stage is none) == ((old @machines)[index].stage is none)

  // It never goes the wrong way, or passes a machine without first joining it.
  claim has_stepped(old @machines, @machines, index, direction)

  // It stays where it is only if there's no machine left to get past.
  spec step = if direction is :later { 1 } else { -1 }
  claim (@machines == old @machines) == every other in 0..@machines.size {
    other == index
      or order((old @machines)[index], (old @machines)[other]) is not some(was)
      or was == step
  }

  from = @machines[index].stage else return
  if has_company(@machines, index) {
    opened = match direction {
      :earlier => from
      :later => from + 1
    }

    shift_stages(edit @machines, opened, 1)
    @machines[index].stage = opened
  } else {
    neighbor = match direction {
      :earlier => from - 1
      :later => from + 1
    }

    proof stages_below_are_filled(@machines, neighbor)
    if not starts_in(@machines, neighbor) { return }
    reassign(edit @machines, index, neighbor)
  }
}

// If that leaves the machine's old stage empty, the later stages are renumbered to close it.
fn reassign(edit machines: List<Machine>, index: Size, stage: StageNumber?) {
  require index < machines.size

  left = replace(edit machines[index].stage, stage)
  if left is some(number) and not starts_in(machines, number) {
    shift_stages(edit machines, number + 1, -1)
  }
}

fn shift_stages(edit machines: List<Machine>, first: Int, change: Int) {
  for edit machine in machines {
    if machine.stage is some(number) and number >= first { machine.stage = number + change }
  }
}

// Changes the extra stage at `index`, which keeps its age, or adds one if that's none.
pub fn Lineup.set_extra(edit self, index: Size?, chosen: MachineSet) {
  require chosen.is_within(@machines.size), index is not some(at) or at < @extras.size

  claim succeeds
    == (not chosen.is_empty()
      and every other, taken in old @extras { some(other) == index or taken != chosen })
  claim @machines == old @machines and @typed == old @typed
  claim if fails {
    @extras == old @extras
  } else if index is some(at) {
    @extras == (old @extras).with_item_at(at, chosen)
  } else {
    @extras == old @extras + [chosen]
  }

  if chosen.is_empty() { fail Refusal.no_machines }
  if @extras.find_where(taken => taken == chosen) is some(other) and some(other) != index {
    fail Refusal.repeated
  }

  if index is some(at) { @extras[at] = chosen } else { @extras.push(chosen) }
}

pub fn Lineup.remove_extra(edit self, index: Size) {
  require index < @extras.size

  claim @extras == (old @extras).without(index) and @machines == old @machines
  claim @typed == old @typed

  @extras.remove(index)
}
