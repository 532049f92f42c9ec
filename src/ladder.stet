// The numbered stages, and the loads at which the plant steps from one to the next.
import ./machine_set { MachineSet }
import ./stage { Origin, Stage }

// Both are percentages of the capacity of the stage below a step.
pub data Tuning { step_up_percent: StepUpPercent = 90, deadband_percent: DeadbandPercent = 10 }
pub type StepUpPercent = Int where 1 <= it <= 100
pub type DeadbandPercent = Int where 1 <= it <= 100

// The next stage starts when the load is above `up`, and stops when it's below `down`.
pub type Step { pub readonly up: Int, pub readonly down: Int }
  // **Deadband.** Each step-down point lies below the matching step-up point.
  claim 0 <= @down < @up

// What the technician typed for a step, in kW. A point that's none is left to the program.
pub data Points { up: UpPoint? = none, down: DownPoint? = none }
pub type UpPoint = Int where it >= 1
pub type DownPoint = Int where it >= 0

pub fn Points.count(self) -> Size {
  (if @up is none { 0 } else { 1 }) + if @down is none { 0 } else { 1 }
}

// A step, as the machines that run below it and above it.
pub data Sides { lower: MachineSet, upper: MachineSet }

pub fn Sides.has(self, row: Size) -> Bool { @lower.has(row) or @upper.has(row) }

pub fn Sides.is_within(self, count: Size) -> Bool {
  @lower.is_within(count) and @upper.is_within(count)
}

pub fn Sides.after_deleting(self, deleted: Size) -> Sides {
  require not @has(deleted)

  Sides { lower: @lower.after_deleting(deleted), upper: @upper.after_deleting(deleted) }
}

// `stages` is indexed by a stage's number. In stage 0 nothing runs. The first step is from
// stage 1, and `typed` has each step's points in order, so it's set only once the stages are there.
pub type Ladder {
  pub readonly stages: List<Stage>,
  pub readonly tuning: Tuning,
  pub typed: List<Points> = [],
}
  claim @stages.size >= 1
  claim @stages[0].highest == 0 and @stages[0].chillers.is_empty()
  // **Rising.** Each stage has more capacity than the one below it.
  claim every above in 0..@stages.size {
    every below in 0..above { @stages[below].highest < @stages[above].highest }
  }

pub fn Ladder.new(tuning: Tuning) -> Ladder { Ladder { stages: [Stage.off()], tuning } }

// Puts the stage where its capacity belongs, which renumbers those above it.
pub fn Ladder.add(edit self, take stage: Stage) {
  proved require every each in @stages { each.highest != stage.highest }

  claim @stages.has(stage) and every each in old @stages { @stages.has(each) }
  claim every each in @stages { each == stage or (old @stages).has(each) }
  claim @tuning == old @tuning

  @stages.insert(@stages.partition_point(each => each.highest < stage.highest), stage)
}

pub fn Ladder.number_with_capacity(self, capacity: Int) -> Size? {
  @stages.find_where(stage => stage.highest == capacity)
}

pub fn Ladder.number_of(self, origin: Origin) -> Size? {
  @stages.find_where(stage => stage.origin == origin)
}

// Returns the number that this stage of the starting order has on the ladder.
pub fn Ladder.number_in_order(self, own: Int) -> Size {
  @number_of(:order(own)) else panic("the whole starting order is on the ladder")
}

pub fn Ladder.has_extra_stage(self) -> Bool { @stages.any(stage => stage.origin is :extra(_)) }

pub fn Ladder.top(self) -> Size { @stages.size - 1 }

pub fn Ladder.capacity(self) -> Int { @stages[@top()].highest }

// Returns the sides of the step between this stage and the next.
pub fn Ladder.sides_at(self, number: Size) -> Sides {
  require 1 <= number < @top()

  claim every row: Size {
    result.lower.has(row) == @stages[number].rows.has(row)
      and result.upper.has(row) == @stages[number + 1].rows.has(row)
  }

  Sides { lower: @stages[number].machines(), upper: @stages[number + 1].machines() }
}

// Returns the sides of each step, in the same order as `typed`.
pub fn Ladder.all_sides(self) -> List<Sides> {
  claim result.size == max(@stages.size - 2, 0)
  claim every at, sides in result { sides == @sides_at(at + 1) }

  List.filled_by(max(@top() - 1, 0), at => @sides_at(at + 1))
}

// Returns what was typed for the step between this stage and the next.
pub fn Ladder.typed_at(self, number: Size) -> Points { @typed.get(number - 1) else Points {} }

// Returns the step between this stage and the next.
pub fn Ladder.step(self, number: Size) -> Step {
  require 1 <= number < @top()

  claim never panics
  claim result.up <= @stages[number].highest

  // **Typed.** A typed point is used as it is, unless that would leave the plant short of cooling
  // or the step with no deadband.
  spec entered = @typed_at(number)
  claim if entered.up is some(up) and up <= @stages[number].highest {
    result.up == up
  } else {
    result.up == @own_step(number).up
  }

  claim if entered.down is some(down) and down < result.up {
    result.down == down
  } else {
    result.up - result.down == min(@own_step(number).up - @own_step(number).down, result.up)
  }

  @step_with(number, @typed_at(number))
}

// Returns the step as it would be if these points were typed for it.
pub fn Ladder.step_with(self, number: Size, typed: Points) -> Step {
  require 1 <= number < @top()

  own = @own_step(number)
  up = if typed.up is some(point) and point <= @stages[number].highest {
    Int(point)
  } else {
    own.up
  }

  if typed.down is some(down) and down < up { return Step { up, down } }
  Step { up, down: max(up - (own.up - own.down), 0) }
}

// Returns the points that were typed for this step, and that it isn't using.
pub fn Ladder.unused_at(self, number: Size) -> Points {
  require 1 <= number < @top()

  // **Told.** Each typed point is either the one in use or is listed here, and never both.
  spec entered = @typed_at(number)
  claim result.up == if entered.up == some(@step(number).up) { none } else { entered.up }
  claim result.down == if entered.down == some(@step(number).down) { none } else { entered.down }

  @unused_with(number, @typed_at(number))
}

// Returns those of the points that the step wouldn't use, if they were typed for it.
pub fn Ladder.unused_with(self, number: Size, typed: Points) -> Points {
  require 1 <= number < @top()

  var unused = typed
  if typed.up is some(up) and up <= @stages[number].highest { unused.up = none }
  if typed.down is some(down) and down < @step_with(number, typed).up { unused.down = none }
  unused
}

// Returns the step that the program would choose. It comes later than the tuning asks if that keeps
// the next stage above its lowest output, but never later than this stage can carry.
pub fn Ladder.own_step(self, number: Size) -> Step {
  require 1 <= number < @top()

  claim never panics
  claim result.up <= @stages[number].highest
  claim result.down >= @stages[number + 1].lowest or result.up == @stages[number].highest

  // The deadband is the tuning's, rounded up to a whole kW, and is never narrowed.
  spec full = @stages[number].highest
  claim 0 <= (result.up - result.down) * 100 - full * @tuning.deadband_percent < 100

  // The step is where the tuning puts it, rounded down, or as little later as will do.
  claim (result.up + 1) * 100 > full * @tuning.step_up_percent
  claim result.up * 100 <= full * @tuning.step_up_percent
    or result.down <= @stages[number + 1].lowest

  // This can't overflow, which the claims about `skips` rely on.
  capacity = i128(@stages[number].highest)
  deadband = (capacity * @tuning.deadband_percent + 99) / 100
  wanted = capacity * @tuning.step_up_percent / 100
  up = min(max(wanted, deadband + @stages[number + 1].lowest), capacity)
  Step { up: Int(up), down: Int(up - deadband) }
}

// Returns true if a plant that's in this stage has no reason to leave it.
pub fn Ladder.stays_in(self, number: Size, load: Size) -> Bool {
  require number <= @top()

  if load == 0 or @top() == 0 { return number == 0 }
  number >= 1
    and (number == @top() or load <= @step(number).up)
    and (number == 1 or load >= @step(number - 1).down)
}

// Returns true if no run of loads can leave the plant in this stage, because it always passes
// straight through.
pub fn Ladder.skips(self, number: Size) -> Bool {
  require number <= @top()

  any below in 1..number {
    number < @top()
      and @step(number).up <= @step(below).up
      and any above in number + 1..@top() + 1 { @jumps_between(below, above) }
  }
}

// Returns true if any load that takes the plant from either stage toward the other takes it all the
// way. A step-down point of 1 is never crossed, just like one of 0, since no load stops the plant.
fn Ladder.jumps_between(self, below: Size, above: Size) -> Bool {
  require 1 <= below < above <= @top()

  every number in below..above {
    @step(number).up <= @step(below).up and max(@step(number).down, 1) >= @step(above - 1).down
  }
}

// Returns true if the marks have to allow for the plant's being in this stage at this load.
pub fn Ladder.can_be_in(self, number: Size, load: Size) -> Bool {
  require number <= @top()

  @stays_in(number, load) and not @skips(number)
}

// Returns the stage that a plant in stage `from` steps to when it meets this load.
pub fn Ladder.settle(self, from: Size, load: Size) -> Size {
  require from <= @top()

  // **Follows the table.** The plant steps until no point is crossed, and only if one is.
  claim result <= @top()
  claim @stays_in(result, load)
  claim if @stays_in(from, load) { result == from }
  claim every number in 1..@top() {
    (if from <= number < result { load > @step(number).up })
      and (if 0 < result <= number < from { load < @step(number).down })
  }

  // Where it stops, the table has no step for it. Machines run exactly when there's a load.
  claim if 1 <= result < @top() { load <= @step(result).up }
  claim if result > 1 { load >= @step(result - 1).down }
  claim (result == 0) == (load == 0 or @top() == 0)

  // It never stops in a stage that's skipped.
  claim if not @skips(from) { not @skips(result) }

  // It's never short of cooling while a machine on the ladder stands idle.
  claim load <= @stages[result].highest or result == @top()

  if load == 0 or @top() == 0 { return 0 }

  var number = max(from, 1)
  while number < @top() and load > @step(number).up { number += 1 }
  while number > 1 and load < @step(number - 1).down { number -= 1 }
  number
}
