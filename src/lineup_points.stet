// Keeps the step points that the technician has typed, by the machines on either side of each step.
part of lineup

// A step, as the machines that run below it and above it. Each has a tick or none for every
// machine, so it outlasts a change to names, figures or stage numbers.
pub data Sides { lower: List<Bool>, upper: List<Bool> }

pub data TypedStep { sides: Sides, points: Points }

// Returns the sides of the step between this stage and the next.
pub fn Lineup.sides_of(self, built: Ladder, number: Size) -> Sides {
  require 1 <= number < built.top()

  claim result.lower.size == @machines.size and result.upper.size == @machines.size
  claim every row in 0..@machines.size {
    result.lower[row] == built.stages[number].rows.has(row)
      and result.upper[row] == built.stages[number + 1].rows.has(row)
  }

  Sides {
    lower: List.filled_by(@machines.size, row => built.stages[number].runs(row)),
    upper: List.filled_by(@machines.size, row => built.stages[number + 1].runs(row)),
  }
}

// Returns the sides of each of the ladder's steps, starting with the one from stage 1.
pub fn Lineup.steps_of(self, built: Ladder) -> List<Sides> {
  claim result.size == max(built.stages.size - 2, 0)
  claim every at, sides in result { sides == @sides_of(built, at + 1) }

  List.filled_by(max(built.top() - 1, 0), below => @sides_of(built, below + 1))
}

pub fn Lineup.points_for(self, sides: Sides) -> Points {
  claim every step in @typed { step.sides != sides or result == step.points }
  claim result == Points {} or any step in @typed { step.sides == sides }

  @typed.first_where(step => step.sides == sides)?.points else Points {}
}

pub fn Lineup.point_count(self) -> Int { @typed.sum(step => step.points.count()) }

pub fn Lineup.set_points(edit self, sides: Sides, points: Points) {
  require sides.lower.size == @machines.size, sides.upper.size == @machines.size

  // That step gets just these points, and nothing else changes.
  claim @points_for(sides) == points
  claim every step in @typed { step.sides == sides or (old @typed).has(step) }
  claim every step in old @typed { step.sides == sides or @typed.has(step) }
  claim @machines == old @machines and @extras == old @extras

  if points == Points {} {
    @typed.retain(step => step.sides != sides)
  } else if @typed.find_where(step => step.sides == sides) is some(at) {
    @typed[at].points = points
  } else {
    @typed.push(TypedStep { sides, points })
  }
}

// This has to follow any edit that can change the stages.
pub fn Lineup.forget_missing_steps(edit self, tuning: Tuning) {
  // **Forgotten.** Points go exactly when the ladder doesn't have their step.
  claim if (old @typed).is_empty() {
    @typed.is_empty()
  } else {
    steps = (old self).steps_of((old self).ladder(tuning))
    @typed == (old @typed).filter(step => steps.has(step.sides))
  }

  claim @machines == old @machines and @extras == old @extras

  if @typed.is_empty() { return }
  present = @steps_of(@ladder(tuning))
  @typed.retain(step => present.has(step.sides))
}
