import sim
import system { FakeDisk }
import tasks
import ./example
import ./ladder { StepUpPercent, Tuning }

with Fs, Disk, FileInfo, FileControl = disk_with_plant()

fn disk_with_plant() -> FakeDisk {
  var disk = FakeDisk.new()
  disk.files["hall.json"] = tuned(90).to_json().into_bytes()
  disk
}

fn tuned(step_up_percent: StepUpPercent) -> Plant {
  Plant { ..example.hall(), tuning: Tuning { step_up_percent } }
}

// Returns whether it was saved.
fn try_saving(edit file: PlantFile, current: Plant) -> Bool {
  file.save("hall.json", current) catch ChangedElsewhere(_) { return false }
  true
}

test "of two runs that save at the same time, one is kept and the other is refused" {
  (opened, _) = open("hall.json")
  percents: List<StepUpPercent> = [70, 80]
  were_saved = tasks.map(percents, percent => {
    var file = copy opened
    try_saving(edit file, tuned(percent))
  })

  expect were_saved[0] != were_saved[1]
  expect open("hall.json").1 == tuned(if were_saved[0] { 70 } else { 80 })
}

test "an edit by hand isn't overwritten" {
  var file = open("hall.json").0
  Fs.files["hall.json"] = copy "half typed".bytes
  expect not try_saving(edit file, tuned(70)) and Fs.files["hall.json"] == "half typed"
}

test "an earlier version that someone has put back isn't overwritten" {
  var file = open("hall.json").0
  expect try_saving(edit file, tuned(70))
  Fs.files["hall.json"] = tuned(90).to_json().into_bytes()
  expect not try_saving(edit file, tuned(80)) and open("hall.json").1 == tuned(90)
}

test "a failing disk never damages the file, or stops a later save" {
  var file = open("hall.json").0
  simulate(
    () => for percent in [70, 80] {
      file.save("hall.json", tuned(StepUpPercent(percent))) catch io.Error(_) {}
    }
  )
  expect Plant.from_json(Fs.files["hall.json"]).tuning.step_up_percent is 70 | 80 | 90

  // This is an undo, back to what the file held at first.
  file.save("hall.json", tuned(90))
  Disk.restart(Sim.below(9))
  expect open("hall.json").1 == tuned(90)
}

test "a crash and a power cut during a save leave the old plant or the new one" {
  simulate(() => sim.with_crashes(() => {
    {
      var file = open("hall.json").0
      file.save("hall.json", tuned(70))
    } catch io.Error(_) {}
  }))

  Disk.restart(Sim.below(9))
  expect open("hall.json").1.tuning.step_up_percent is 70 | 90
}
