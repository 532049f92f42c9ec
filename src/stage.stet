// A stage is a set of chillers that run together, and share the load.
import ./chiller { Chiller, watts_per_kw }
import ./machine_set { MachineSet }

// A stage's number in the starting order, or its index among the extra stages. Neither need be its
// number on the ladder.
pub type Origin = order(Int) | extra(Size)

pub type Stage {
  pub origin: Origin = :order(0),
  pub readonly chillers: List<Chiller>,
  // Which machine each of those is, as its row on the Chillers page. Two may be alike in all else.
  // They're in the order in which they share a load, so compare stages by `machines()`.
  pub readonly rows: List<Size>,
  // The range of loads that the stage can hold, in kW.
  pub readonly lowest: Int,
  pub readonly highest: Int,
  // The highest output of its largest machine.
  largest: Int,
}
  claim @rows.size == @chillers.size
  claim every later in 0..@rows.size {
    every earlier in 0..later { @rows[earlier] != @rows[later] }
  }
  claim @lowest == @chillers.sum(chiller => chiller.lowest)
  claim @highest == @chillers.sum(chiller => chiller.highest)
  claim 0 <= @lowest <= @highest
  claim every chiller in @chillers { chiller.highest <= @largest }
  claim if @chillers.is_empty() {
    @largest == 0
  } else {
    any chiller in @chillers { chiller.highest == @largest }
  }

// The stage in which nothing runs.
pub fn Stage.off() -> Stage {
  Stage { chillers: [], rows: [], lowest: 0, highest: 0, largest: 0 }
}

pub fn Stage.add(edit self, row: Size, take chiller: Chiller) {
  proved require not @rows.has(row)

  claim @chillers == old @chillers + [chiller] and @rows == old @rows + [row]
  claim @origin == old @origin and @highest == old @highest + chiller.highest

  @lowest += chiller.lowest
  @highest += chiller.highest
  @largest = max(@largest, chiller.highest)
  @chillers.push(chiller)
  @rows.push(row)
}

pub fn Stage.runs(self, row: Size) -> Bool { @rows.has(row) }

pub fn Stage.machines(self) -> MachineSet {
  claim every row: Size { result.has(row) == @rows.has(row) }

  MachineSet.of(@rows)
}

pub data Member { row: Size, name: Text }

// Returns all of its machines, in the Chillers page's order.
pub fn Stage.members(self) -> List<Member> { @members_except([]) }

// Returns the machines that this stage runs and the other doesn't, in the Chillers page's order.
pub fn Stage.members_not_in(self, other: Stage) -> List<Member> { @members_except(other.rows) }

fn Stage.members_except(self, left_out: [Size]) -> List<Member> {
  claim lists_difference(result, self, left_out)

  var members = List<Member>()
  for place, row in @rows {
    invariant every member in members {
      not left_out.has(member.row) and any done in 0..place {
        @rows[done] == member.row and @chillers[done].name == member.name
      }
    }

    invariant every done in 0..place {
      left_out.has(@rows[done]) or members.any(member => member.row == @rows[done])
    }

    invariant every later in 0..members.size {
      every earlier in 0..later { members[earlier].row != members[later].row }
    }

    if not left_out.has(row) { members.push(Member { row, name: @chillers[place].name }) }
  }

  members.sort_by(member => member.row)
  members
}

pub spec fn lists_difference(members: [Member], stage: Stage, left_out: [Size]) -> Bool {
  (every member in members {
    not left_out.has(member.row) and any place, row in stage.rows {
      row == member.row and stage.chillers[place].name == member.name
    }
  })
    and (every row in stage.rows {
      left_out.has(row) or members.any(member => member.row == row)
    })
    and every i in 1..members.size { members[i - 1].row < members[i].row }
}

pub fn Stage.can_hold(self, load: Int) -> Bool { @lowest <= load <= @highest }

// Returns the largest load that survives the loss of the stage's largest machine.
pub fn Stage.spare_limit(self) -> Int { @highest - @largest }

pub fn Stage.has_spare(self, load: Int) -> Bool {
  // **Spare.** Whichever machine fails, the others can carry the load.
  claim if @chillers.size > 0 {
    result == every lost in @chillers {
      @chillers.sum(chiller => chiller.highest) - lost.highest >= load
    }
  }

  // One machine is never its own spare.
  claim if @chillers.size <= 1 and load > 0 { not result }

  load <= @spare_limit()
}

// Returns each machine's output in watts. Every machine runs the same fraction of the way from its
// lowest output to its highest, so they all reach their limits together.
pub fn Stage.share(self, load: Int) -> List<Int> {
  require @can_hold(load)

  // **In range.** No machine is credited with output outside its range.
  claim result.size == @chillers.size
  claim every i, chiller in @chillers {
    chiller.lowest * 1000 <= result[i] <= chiller.highest * 1000
  }

  // No cooling is lost or invented by rounding.
  claim result.sum() == load * 1000

  var outputs = List<Int>()
  var watts_left = (load - @lowest) * watts_per_kw, room_left = @highest - @lowest
  for at, chiller in @chillers {
    invariant outputs.size == at

    // The outputs so far are in range, and the machines that remain have room for what is left.
    invariant every i in 0..at { @chillers[i].can_give(outputs[i]) }
    invariant room_left == @chillers[at..].sum(rest => rest.highest - rest.lowest)
    invariant 0 <= watts_left <= room_left * watts_per_kw
    invariant outputs.sum() + watts_left + @chillers[at..].sum(rest => rest.lowest) * watts_per_kw
      == load * watts_per_kw

    room = chiller.highest - chiller.lowest
    extra = portion(watts_left, room, room_left)
    outputs.push(chiller.lowest * watts_per_kw + extra)
    watts_left -= extra
    room_left -= room
  }

  outputs
}

// Returns the part of `watts` that falls to a machine with `room` kW out of `total_room`.
fn portion(watts: Int, room: Int, total_room: Int) -> Int {
  require 0 <= room <= total_room, 0 <= watts <= total_room * watts_per_kw

  claim 0 <= result <= room * watts_per_kw
  claim 0 <= watts - result <= (total_room - room) * watts_per_kw

  if room == 0 { 0 } else { watts * room / total_room }
}

// Returns the watts that the whole stage draws while it holds that load.
pub fn Stage.power_at(self, load: Int) -> Int {
  require @can_hold(load)

  claim result == range_list(0, @chillers.size).sum(i => @chillers[i].power_at(@share(load)[i]))
  claim result >= 0

  var total = 0
  for i, output in @share(load) { total += @chillers[i].power_at(output) }
  total
}
