test "sets with the same machines are equal, however they were made" {
  var ticked = MachineSet.empty()
  for row in [4, 1, 2, 0, 2] { ticked.toggle(row) }
  expect ticked.rows == [0, 1, 4] and ticked == MachineSet.of([4, 0, 1, 0])
}

test "the machines below a deleted one move up a row" {
  expect MachineSet.of([0, 2, 3]).after_deleting(1) == MachineSet.of([0, 1, 2])
  expect MachineSet.of([0, 2]).after_deleting(3) == MachineSet.of([0, 2])
}
