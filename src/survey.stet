// Goes through every load that the plant could meet, and marks those that its ladder handles badly.
import ./ladder { Ladder }

// A stage is wasteful if it draws more than this much above another that could hold the load.
pub const waste_percent = 5

// How many evenly spaced loads are tried in the search for waste.
const sample_count = 2000

// The numbers are those of stages.
pub type Verdict =
  | steady
  | wasteful(running: Size, better: Size)
  // A falling load is too low for this stage before it reaches the step-down point.
  | trapped(running: Size)
  // No stage can hold the load.
  | gap
  | overload

// The loads from `first` to `last`, in kW.
pub data Band { first: Size, last: Size, verdict: Verdict }

pub fn Band.has(self, load: Int) -> Bool { @first <= load <= @last }

// Returns the stage that holds this load with the least power, if stage `running` is wasteful
// beside it.
pub fn better_stage(ladder: Ladder, running: Size, load: Size) -> Size? {
  require running <= ladder.top(), ladder.stages[running].can_hold(load)

  drawn = ladder.stages[running].power_at(load)
  var best = running, least = drawn
  for number, stage in ladder.stages {
    if number == running or not stage.can_hold(load) { continue }
    power = stage.power_at(load)
    if power < least { (best, least) = (number, power) }
  }

  if drawn * 100 > least * (100 + waste_percent) { best } else { none }
}

// Inside a deadband the plant may be in either stage, so a load is judged by the worse of them.
pub fn judge(ladder: Ladder, load: Size) -> Verdict {
  // **Marked.** A load is a gap or an overload exactly when no stage can hold it.
  claim (result is :gap | :overload)
    == every stage in ladder.stages { load < stage.lowest or load > stage.highest }

  claim (result is :overload) == every stage in ladder.stages { load > stage.highest }

  // A load that isn't marked as cycling never makes a machine cycle, however it was reached.
  claim if result is :steady | :wasteful(_, _) {
    every number, stage in ladder.stages {
      if ladder.stays_in(number, load) { stage.lowest <= load <= stage.highest }
    }
  }

  if load > ladder.capacity() { return :overload }
  if not ladder.stages.any(stage => stage.can_hold(load)) { return :gap }

  for number, stage in ladder.stages {
    if ladder.stays_in(number, load) and not stage.can_hold(load) { return :trapped(number) }
  }

  for number in 0..ladder.stages.size {
    if ladder.stays_in(number, load) and better_stage(ladder, number, load) is some(better) {
      return :wasteful(number, better)
    }
  }

  :steady
}

// Divides the loads from 1 kW to the ladder's capacity, or to `peak` if that's higher, into bands
// that each have one verdict.
pub fn bands(ladder: Ladder, peak: Size) -> List<Band> {
  var found = List<Band>()
  for probe in probes(ladder, max(ladder.capacity(), peak)) {
    verdict = judge(ladder, probe)
    if found.is_empty() { found.push(Band { first: probe, last: probe, verdict }) }

    // There may be several changes of verdict on the way to this probe.
    loop {
      edit band = found[found.size - 1]
      if band.verdict == verdict {
        band.last = probe
        break
      }

      band.last = end_of_band(ladder, band, probe)
      next = band.last + 1
      found.push(Band { first: next, last: next, verdict: judge(ladder, next) })
    }
  }

  found
}

// Returns rising loads from 1 to `limit`. They include both sides of every stage's limits and of
// every step point, which are the only places where cycling can begin or end.
fn probes(ladder: Ladder, limit: Int) -> List<Size> {
  var edges: List<Int> = [limit]
  for stage in ladder.stages { edges.extend([stage.lowest - 1, stage.highest]) }
  for number in 1..ladder.top() {
    step = ladder.step(number)
    edges.extend([step.down - 1, step.up])
  }

  var loads = edges + edges.map(edge => edge + 1)
  for sample in 1..sample_count { loads.push(limit * sample / sample_count) }
  loads.retain(load => 1 <= load <= limit)
  loads.sort()
  loads.dedup()
  loads.map(load => Size(load))
}

// Searches by halves for where the band's verdict ends, given a higher load with another verdict.
fn end_of_band(ladder: Ladder, band: Band, beyond: Size) -> Size {
  var inside = band.last, outside = beyond
  while outside - inside > 1 {
    middle = (inside + outside) / 2
    if judge(ladder, middle) == band.verdict { inside = middle } else { outside = middle }
  }

  inside
}
