// A choice of machines, such as those of an extra stage.

// A machine goes by its row on the Chillers page, so a set outlasts a change to names, figures or
// stage numbers. The rows are kept in order, so that sets with the same machines are equal.
pub type MachineSet { pub readonly rows: List<Size> = [] }
  claim every later in 0..@rows.size {
    every earlier in 0..later { @rows[earlier] < @rows[later] }
  }

pub fn MachineSet.empty() -> MachineSet { MachineSet {} }

pub fn MachineSet.of(rows: [Size]) -> MachineSet {
  claim every row: Size { result.has(row) == rows.has(row) }

  var sorted = rows.sorted()
  sorted.dedup()
  MachineSet { rows: sorted }
}

pub fn MachineSet.has(self, row: Size) -> Bool { @rows.has(row) }

pub fn MachineSet.is_empty(self) -> Bool { @rows.is_empty() }

// Returns true if a plant of that many machines has all of these.
pub fn MachineSet.is_within(self, count: Size) -> Bool {
  claim result == every row in @rows { row < count }

  @rows.last() is not some(last) or last < count
}

// Puts the machine in, or takes it out if it's there.
pub fn MachineSet.toggle(edit self, row: Size) {
  claim every each: Size { @has(each) == ((old self).has(each) != (each == row)) }

  at = @rows.partition_point(each => each < row)
  if @has(row) { @rows.remove(at) } else { @rows.insert(at, row) }
}

// Returns the same machines, in the rows that they have once another has been deleted.
pub fn MachineSet.after_deleting(self, deleted: Size) -> MachineSet {
  require not @has(deleted)

  claim every row: Size {
    row == deleted or result.has(if row > deleted { row - 1 } else { row }) == @has(row)
  }

  MachineSet { rows: @rows.map(row => if row > deleted { row - 1 } else { row }) }
}

// So a claim that compares two sets is about their machines, and not about how they were made.
pub proof fn same_machines_are_equal(first: MachineSet, second: MachineSet) {
  require every row: Size { first.has(row) == second.has(row) }

  claim first == second
}
