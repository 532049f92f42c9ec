// Keeps the step points that the technician has typed, by the machines on either side of each step.
part of lineup

pub data TypedStep { sides: Sides, points: Points }

pub fn Lineup.points_for(self, sides: Sides) -> Points {
  claim every step in @typed { step.sides != sides or result == step.points }
  claim result == Points {} or any step in @typed { step.sides == sides }

  @typed.first_where(step => step.sides == sides)?.points else Points {}
}

pub fn Lineup.point_count(self) -> Int { @typed.sum(step => step.points.count()) }

pub fn Lineup.set_points(edit self, sides: Sides, points: Points) {
  require sides.is_within(@machines.size)

  // That step gets just these points, and nothing else changes.
  claim @points_for(sides) == points
  claim every step in @typed { step.sides == sides or (old @typed).has(step) }
  claim every step in old @typed { step.sides == sides or @typed.has(step) }
  claim @machines == old @machines and @extras == old @extras

  if points == Points {} {
    @typed.retain(step => step.sides != sides)
  } else if @typed.find_where(step => step.sides == sides) is some(at) {
    @typed[at].points = points
  } else {
    @typed.push(TypedStep { sides, points })
  }
}

// This has to follow any edit that can change the stages.
pub fn Lineup.forget_missing_steps(edit self, tuning: Tuning) {
  // **Forgotten.** Points go exactly when the ladder doesn't have their step.
  claim if (old @typed).is_empty() {
    @typed.is_empty()
  } else {
    steps = (old self).ladder(tuning).all_sides()
    @typed == (old @typed).filter(step => steps.has(step.sides))
  }

  claim @machines == old @machines and @extras == old @extras

  if @typed.is_empty() { return }
  present = @ladder(tuning).all_sides()
  @typed.retain(step => present.has(step.sides))
}
