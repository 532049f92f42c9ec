// The file in which a plant is kept between runs.
import io
import ./plant { Plant }

// How long to wait for another run that's saving the same file.
const lock_wait = 2s

pub type PlantFile {
  // What the file holds, or none if it has gone, or a failed save may or may not have replaced it.
  plant: Plant?,
  // The bytes that this run last read or saved, and any that it has tried to save since.
  own_versions: List<List<u8>>,
}

pub data ChangedElsewhere {}

pub ChangedElsewhere is Shown {
  fn text(self) -> LogLine { "something else has changed the file since it was opened" }
}

// A file that isn't there yet is an empty plant.
pub fn open(path: Path) -> (PlantFile, Plant) {
  contents = io.read(path) catch io.Error { reason: :missing, .. } {
    return (PlantFile { plant: Plant {}, own_versions: [] }, Plant {})
  }

  found = Plant.from_json(contents)
  (PlantFile { plant: found, own_versions: [contents] }, found)
}

pub fn PlantFile.holds(self, current: Plant) -> Bool { @plant is some(saved) and saved == current }

// Has the next save write the file again, even if the plant hasn't changed.
pub fn PlantFile.mark_missing(edit self) { @plant = none }

// Leaves the file alone if an editor or another run has changed it, so that their work isn't lost.
pub fn PlantFile.save(edit self, path: Path, current: Plant) {
  if @holds(current) { return }

  wanted = current.to_json().into_bytes()
  @plant = none
  @own_versions.push_unique(wanted)
  io.update(path, wait: lock_wait, found => {
    if found is some(bytes) and not @own_versions.any(own => own == bytes) {
      fail ChangedElsewhere {}
    }

    copy wanted
  })

  @plant = current
  @own_versions = [wanted]
}
