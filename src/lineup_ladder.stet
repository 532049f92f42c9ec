// Builds the ladder from the starting order and the extra stages.
part of lineup

// In the starting order, a machine runs in its own stage and every later one, unless it's out of
// service.
pub spec fn Machine.runs_in(self, number: Int) -> Bool { @stage is some(own) and own <= number }

// Returns true if the technician put the machine in that row in this stage.
pub spec fn Lineup.calls_for(self, origin: Origin, row: Int) -> Bool {
  0 <= row < @machines.size and match origin {
    :order(number) => @machines[row].runs_in(number)
    :extra(index) => index < @extras.size and @extras[index].rows.has(row)
  }
}

pub spec fn Lineup.capacity_of(self, origin: Origin) -> Int {
  range_list(0, @machines.size).sum(row => @output_if(@calls_for(origin, row), row))
}

spec fn Lineup.output_if(self, is_counted: Bool, row: Int) -> Int {
  if is_counted and 0 <= row < @machines.size { @machines[row].chiller.highest } else { 0 }
}

// Returns true if the stage has just the machines that were put in it, as they were entered.
pub spec fn Lineup.matches(self, stage: Stage) -> Bool {
  stage.highest == @capacity_of(stage.origin)
    and (every row in 0..@machines.size { stage.rows.has(row) == @calls_for(stage.origin, row) })
    and every place, row in stage.rows {
      row < @machines.size and stage.chillers[place] == @machines[row].chiller
    }
}

pub spec fn Lineup.is_in_service(self, origin: Origin) -> Bool {
  every row, machine in @machines { machine.stage is not none or not @calls_for(origin, row) }
}

pub spec fn Lineup.survives_any_loss(self, stage: Stage, load: Int) -> Bool {
  stage.rows.size >= 2 and every row, lost in @machines {
    if @calls_for(stage.origin, row) { @capacity_of(stage.origin) - lost.chiller.highest >= load }
  }
}

spec fn is_on(built: Ladder, origin: Origin) -> Bool {
  any stage in built.stages { stage.origin == origin }
}

// An extra stage is in use exactly when it has no reason to wait.
spec fn Lineup.is_used_rightly(self, index: Size, built: Ladder) -> Bool {
  is_on(built, :extra(index)) == (@is_in_service(:extra(index)) and not @is_displaced(index, built))
}

// Returns true if the starting order, or an older extra stage that's in use, has this one's
// capacity.
spec fn Lineup.is_displaced(self, index: Size, built: Ladder) -> Bool {
  any stage in built.stages {
    stage.highest == @capacity_of(:extra(index)) and is_before(stage.origin, index)
  }
}

spec fn is_before(origin: Origin, index: Int) -> Bool { origin is not :extra(own) or own < index }

pub fn Lineup.ladder(self, tuning: Tuning) -> Ladder {
  // **My machines.** Each stage holds those that were put in it and no others, all in service.
  claim every stage in result.stages { @matches(stage) and @is_in_service(stage.origin) }
  claim result.tuning == tuning

  // The whole starting order is there, and the top stage runs every machine in service.
  claim every machine in @machines { machine.stage is not some(own) or is_on(result, :order(own)) }
  claim every row, machine in @machines {
    result.stages[result.stages.size - 1].rows.has(row) == (machine.stage is not none)
  }

  claim result.capacity() == @machines
    .filter(machine => machine.stage is not none)
    .sum(machine => machine.chiller.highest)

  // **Waiting.** Each extra stage is in use or waits, as the rule says.
  claim every index in 0..@extras.size { @is_used_rightly(index, result) }

  // **Typed.** Each step has the points that were typed for its two sets of machines.
  claim every number in 1..result.top() {
    result.typed_at(number) == @points_for(result.sides_at(number))
  }

  var built = @starting_order(tuning)
  for index in 0..@extras.size {
    invariant every stage in built.stages {
      @matches(stage) and @is_in_service(stage.origin) and is_before(stage.origin, index)
    }

    // Each older extra stage is already in use or waiting, as it should be.
    invariant every done in 0..index { @is_used_rightly(done, built) }

    extra = @extra_stage(index)
    if @reason_to_wait(extra, built) is none { built.add(extra) }
  }

  built.typed = built.all_sides().map(sides => @points_for(sides))
  proof top_runs_all_in_service(self, built, @stage_count())
  built
}

fn Lineup.starting_order(self, tuning: Tuning) -> Ladder {
  claim result.tuning == tuning
  claim every stage in result.stages { @matches(stage) and stage.origin is :order(_) }
  claim is_on(result, :order(@stage_count()))
  claim every machine in @machines { machine.stage is not some(own) or is_on(result, :order(own)) }

  var built = Ladder.new(tuning), stage = Stage.off()
  for below in 0..@stage_count() {
    invariant @matches(stage) and stage.origin == :order(below)
    invariant every each in built.stages {
      @matches(each) and each.origin is :order(_) and each.highest <= stage.highest
    }

    invariant is_on(built, :order(below))
    invariant every machine in @machines {
      machine.stage is not some(own) or own > below or is_on(built, :order(own))
    }

    proof stages_below_are_filled(@machines, below + 1)
    proof capacity_grows(self, below)
    @extend(edit stage, :order(below + 1), @starters_of(below + 1))
    built.add(stage)
  }

  built
}

// Returns the machines that this stage of the starting order brings in.
fn Lineup.starters_of(self, number: Int) -> MachineSet {
  claim every row, machine in @machines { result.has(row) == (machine.stage == some(number)) }

  var rows = List<Size>()
  for row, machine in @machines {
    invariant every done, each in @machines {
      rows.has(done) == (done < row and each.stage == some(number))
    }

    if machine.stage == some(number) { rows.push(row) }
  }

  MachineSet.of(rows)
}

// Returns the stage as it would be if it were in use.
pub fn Lineup.extra_stage(self, index: Size) -> Stage {
  require index < @extras.size

  claim @matches(result) and result.origin == :extra(index)

  var stage = Stage.off()
  @extend(edit stage, :extra(index), @extras[index])
  stage
}

// Turns the stage into another, by adding the machines that it lacks.
fn Lineup.extend(self, edit stage: Stage, origin: Origin, lacking: MachineSet) {
  proved require @matches(stage)
  proved require every row in 0..@machines.size {
    if lacking.has(row) {
      @calls_for(origin, row) and not @calls_for(stage.origin, row)
    } else {
      @calls_for(origin, row) == @calls_for(stage.origin, row)
    }
  }

  claim @matches(stage) and stage.origin == origin

  spec was = stage.origin
  stage.origin = origin
  for row, machine in @machines {
    invariant stage.highest
      == @capacity_of(was)
        + range_list(0, row).sum(done => @output_if(@calls_for(origin, done), done))
        - range_list(0, row).sum(done => @output_if(@calls_for(was, done), done))
    invariant every each in 0..@machines.size {
      stage.rows.has(each) == @calls_for(if each < row { origin } else { was }, each)
    }

    invariant every place, each in stage.rows {
      each < @machines.size and stage.chillers[place] == @machines[each].chiller
    }

    if lacking.has(row) { stage.add(row, machine.chiller) }
  }
}

// These are the rows of machines, and a number on the ladder.
pub type Wait = out_of_service(List<Size>) | same_capacity(Size)

// Returns why a stage that isn't on the ladder can't join it.
pub fn Lineup.reason_to_wait(self, stage: Stage, built: Ladder) -> Wait? {
  claim if @matches(stage) {
    (result is some(:out_of_service(_))) != @is_in_service(stage.origin)
  }

  claim if result is none {
    every other in built.stages { other.highest != stage.highest }
  }

  claim if result is some(:same_capacity(number)) {
    number < built.stages.size and built.stages[number].highest == stage.highest
  }

  missing = stage.rows.filter(row => @machines[row].stage is none)
  if not missing.is_empty() { return :out_of_service(missing) }
  :same_capacity(try built.number_with_capacity(stage.highest))
}
