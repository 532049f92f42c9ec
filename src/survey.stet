// Goes through every load that the plant could meet, and marks those that its ladder handles badly.
part proofs/survey

import ./ladder { Ladder }
import ./week { Load }

// A stage is wasteful if it draws more than this much above another that could hold the load.
pub const waste_percent = 5

// Wasteful stages tie if they draw no more than this many watts apart.
const tie_watts = 100

// How many loads, evenly spaced over the ladder's capacity, are tried in the search for waste.
const sample_count = 2000

// The numbers are those of stages.
pub type Verdict =
  | steady
  | wasteful(running: Size, better: Size)
  // The plant can be left in this stage, which can't turn down to a load that another could hold.
  | trapped(running: Size)
  // No stage can hold the load.
  | gap
  | overload

// The loads from `first` to `last`, in kW.
pub data Band { first: Size, last: Size, verdict: Verdict }

pub fn Band.has(self, load: Int) -> Bool { @first <= load <= @last }

// Returns the stage that holds this load with the least power, if stage `running` is wasteful
// beside it.
pub fn better_stage(ladder: Ladder, running: Size, load: Size) -> Size? {
  require running <= ladder.top(), ladder.stages[running].can_hold(load)

  // **Waste.** It's over 5% more than some stage that holds the load, and the best one is named.
  claim (result is none) == every stage in ladder.stages {
    if stage.can_hold(load) {
      ladder.stages[running].power_at(load) * 100 <= stage.power_at(load) * 105
    }
  }

  claim if result is some(better) {
    better < ladder.stages.size
      and better != running
      and ladder.stages[better].can_hold(load)
      and every stage in ladder.stages {
        if stage.can_hold(load) { ladder.stages[better].power_at(load) <= stage.power_at(load) }
      }
  }

  drawn = ladder.stages[running].power_at(load)
  var best = running, least = drawn
  for number, stage in ladder.stages {
    invariant least == ladder.stages[best].power_at(load) and least <= drawn
    invariant every tried in ladder.stages[..number] {
      if tried.can_hold(load) { least <= tried.power_at(load) }
    }

    if number == running or not stage.can_hold(load) { continue }
    power = stage.power_at(load)
    if power < least { (best, least) = (number, power) }
  }

  if drawn * 100 > least * (100 + waste_percent) { best } else { none }
}

// Returns true if the verdict tells the truth about the load, leaving waste aside.
pub spec fn is_true_of(ladder: Ladder, verdict: Verdict, load: Size) -> Bool {
  is_too_much = ladder.stages.all(stage => load > stage.highest)
  is_held = ladder.stages.any(stage => stage.lowest <= load <= stage.highest)
  match verdict {
    :overload => is_too_much
    :gap => not is_held and not is_too_much
    :trapped(running) => is_held
      and running < ladder.stages.size
      and ladder.can_be_in(running, load)
      and load < ladder.stages[running].lowest
    :steady | :wasteful(_, _) => is_held and every number, stage in ladder.stages {
      if ladder.can_be_in(number, load) { stage.lowest <= load <= stage.highest }
    }
  }
}

// Inside a deadband the plant may be in more than one stage, so a load is judged by the worst.
pub fn judge(ladder: Ladder, load: Size) -> Verdict {
  // **Marked.** A load is a gap or an overload exactly when no stage can hold it. One that isn't
  // marked as cycling never makes a machine cycle, however it was reached.
  claim is_true_of(ladder, result, load)

  claim if result is :wasteful(running, better) {
    running < ladder.stages.size
      and ladder.can_be_in(running, load)
      and better_stage(ladder, running, load) == some(better)
      and is_worst(ladder, running, load)
  }

  claim if result is :steady { is_never_wasteful(ladder, load) }

  if load > ladder.capacity() { return :overload }
  if not ladder.stages.any(stage => stage.can_hold(load)) { return :gap }

  for number, stage in ladder.stages {
    if ladder.can_be_in(number, load) and not stage.can_hold(load) { return :trapped(number) }
  }

  judge_waste(ladder, load)
}

// Returns true if no stage that the plant could be in draws over 5% more than one that holds the
// load.
spec fn is_never_wasteful(ladder: Ladder, load: Size) -> Bool {
  every number, stage in ladder.stages {
    every other in ladder.stages {
      if ladder.can_be_in(number, load) and other.can_hold(load) {
        stage.power_at(load) * 100 <= other.power_at(load) * 105
      }
    }
  }
}

// Returns true if no stage that the plant could be in draws over 0.1 kW more than this one.
spec fn ties_for_most(ladder: Ladder, running: Size, load: Size) -> Bool {
  every number, stage in ladder.stages {
    if ladder.can_be_in(number, load) {
      stage.power_at(load) <= ladder.stages[running].power_at(load) + 100
    }
  }
}

// Returns true if it ties for drawing most, and no lower wasteful stage does.
spec fn is_worst(ladder: Ladder, running: Size, load: Size) -> Bool {
  ties_for_most(ladder, running, load) and every lower in 0..running {
    if ladder.can_be_in(lower, load) and ties_for_most(ladder, lower, load) {
      better_stage(ladder, lower, load) is none
    }
  }
}

// Returns the worst of the wasteful stages that the plant could be in, if there are any. That takes
// two passes, since which stages tie for worst isn't known until the most that any draws is.
fn judge_waste(ladder: Ladder, load: Size) -> Verdict {
  proved require every number, stage in ladder.stages {
    if ladder.can_be_in(number, load) { stage.can_hold(load) }
  }

  claim if result is :wasteful(running, better) {
    running < ladder.stages.size
      and ladder.can_be_in(running, load)
      and better_stage(ladder, running, load) == some(better)
      and is_worst(ladder, running, load)
  } else {
    result is :steady and is_never_wasteful(ladder, load)
  }

  // The first pass finds what each stage draws, or none if the plant couldn't be in it.
  var drawn = List<Int?>(), most = 0

  // The stage that draws `most`, once there is one. Only the proof needs it, to show that the
  // second pass comes to that stage.
  spec var heaviest: Size? = none
  for number, stage in ladder.stages {
    invariant drawn.size == number and every done in 0..number {
      if ladder.can_be_in(done, load) {
        drawn[done] == some(ladder.stages[done].power_at(load))
          and ladder.stages[done].power_at(load) <= most
          and heaviest is not none
      } else {
        drawn[done] is none
      }
    }

    invariant if heaviest is some(at) { at < number and drawn[at] == some(most) } else { most == 0 }

    watts = if ladder.can_be_in(number, load) { some(stage.power_at(load)) } else { none }
    if watts is some(found) and found >= most {
      most = found
      spec heaviest = number
    }

    drawn.push(watts)
  }

  // The second pass returns the lowest wasteful stage that ties for drawing most.
  for number, watts in drawn {
    invariant every lower in 0..number {
      if drawn[lower] is some(found) and most - found <= tie_watts {
        better_stage(ladder, lower, load) is none
      }
    }

    // If the stage that draws most isn't wasteful, none is.
    invariant if heaviest is some(at) and at < number {
      every other in ladder.stages {
        if other.can_hold(load) { most * 100 <= other.power_at(load) * 105 }
      }
    }

    if watts is some(found) and most - found <= tie_watts {
      if better_stage(ladder, number, load) is some(better) { return :wasteful(number, better) }
    }
  }

  :steady
}

// How many more watts a wasteful band's stage draws than the better one, at that load.
pub data Waste { load: Size, watts: Int }

// Goes by the worst of `hourly` that's in the band, or by the band's middle if none is.
pub fn waste_in(ladder: Ladder, band: Band, hourly: [Load]) -> Waste {
  claim if band.verdict is :wasteful(running, better) {
    result.watts
        == ladder.stages[running].power_at(result.load)
          - ladder.stages[better].power_at(result.load)
      and every load in hourly {
        if band.has(load) {
          excess = ladder.stages[running].power_at(load) - ladder.stages[better].power_at(load)
          excess < result.watts or (excess == result.watts and result.load <= load)
        }
      }
  }

  claim if hourly.any(load => band.has(load)) {
    band.has(result.load) and hourly.any(load => load == result.load)
  } else {
    result.load == (band.first + band.last) / 2
  }

  :wasteful(running, better) = band.verdict else panic("the band is wasteful")
  met = hourly.filter(load => band.has(load))
  worst = met.min_by(load => (-waste_at(ladder, running, better, load).watts, load))
  waste_at(ladder, running, better, worst else (band.first + band.last) / 2)
}

fn waste_at(ladder: Ladder, running: Size, better: Size, load: Size) -> Waste {
  Waste {
    load,
    watts: ladder.stages[running].power_at(load) - ladder.stages[better].power_at(load),
  }
}

// Returns true if no stage that holds the load draws over that many watts less than this one.
pub spec fn saves_at_most(ladder: Ladder, running: Size, load: Size, watts: Int) -> Bool {
  every other in ladder.stages {
    if other.can_hold(load) {
      ladder.stages[running].power_at(load) - other.power_at(load) <= watts
    }
  }
}

// Returns true if the bands follow one another from 1 kW to `limit`, and none is empty.
pub spec fn covers(found: [Band], limit: Int) -> Bool {
  reach(found) == limit and every i, band in found {
    band.first <= band.last and band.first == if i == 0 { 1 } else { found[i - 1].last + 1 }
  }
}

spec fn reach(found: [Band]) -> Int { found.last()?.last else 0 }

pub spec fn is_marked_truly(ladder: Ladder, band: Band) -> Bool {
  every load in band.first..=band.last { is_true_of(ladder, band.verdict, load) }
}

spec fn is_judged(ladder: Ladder, load: Size, verdict: Verdict) -> Bool {
  judge(ladder, load) returns _ and judge(ladder, load) == verdict
}

// Returns true if each of these loads that's in the band has the band's verdict, waste included.
pub spec fn is_exact_at(ladder: Ladder, band: Band, loads: [Load]) -> Bool {
  opaque

  every load in loads {
    if band.has(load) { is_judged(ladder, load, band.verdict) }
  }
}

// Divides the loads from 1 kW to the ladder's capacity, or to the highest of `hourly` if that's
// higher, into bands that each have one verdict.
pub fn bands(ladder: Ladder, hourly: [Load]) -> List<Band> {
  spec limit = max(ladder.capacity(), hourly.max() else 0)

  // **Covered.** The bands run from 1 kW to the limit, with no load left out or in two of them.
  claim covers(result, limit)

  // **Marked.** A band's verdict is true of every load in it.
  claim every band in result { is_marked_truly(ladder, band) }

  // **Waste.** Sampling can miss some, but never at a load that the plant meets.
  claim every band in result { is_exact_at(ladder, band, hourly) }

  // A load that no stage can hold is never missed, however thin its band.
  claim every load in 1..=limit {
    any band in result {
      band.first <= load <= band.last
        and (band.verdict is :gap | :overload)
          == every stage in ladder.stages { load < stage.lowest or load > stage.highest }
    }
  }

  edges = edges_of(ladder, hourly)
  var found = List<Band>()
  loads = probes(edges, ladder.capacity(), max(ladder.capacity(), hourly.max() else 0))
  for at, probe in loads {
    invariant covers(found, if at == 0 { 0 } else { loads[at - 1] })

    // Each band so far is true of all its loads, and exact at the week's.
    invariant every band in found { is_marked_truly(ladder, band) }
    invariant every band in found { is_exact_at(ladder, band, hourly) }

    verdict = judge(ladder, probe)
    if found.is_empty() { found.push(Band { first: probe, last: probe, verdict }) }

    // There may be several changes of verdict on the way to this probe.
    loop {
      invariant found.size > 0 and covers(found, reach(found))

      // Growing the last band keeps its verdict true.
      invariant every each in found { is_marked_truly(ladder, each) }

      // No edge lies between the last band and the probe, so one judged load speaks for the rest.
      invariant if reach(found) < probe {
        has_no_edge(edges, reach(found) + 1, probe)
      } else {
        reach(found) == probe and found[found.size - 1].verdict == verdict
      }

      edit band = found[found.size - 1]
      if band.verdict == verdict {
        proof holds_throughout(ladder, edges, verdict, band.last + 1, probe)
        proof stays_exact(ladder, edges, hourly, band, probe, probe)
        band.last = probe
        break
      }

      end = end_of_band(ladder, band, probe)
      proof holds_throughout(ladder, edges, band.verdict, band.last + 1, end)
      proof stays_exact(ladder, edges, hourly, band, end, probe)
      band.last = end
      next = band.last + 1
      next_verdict = judge(ladder, next)
      proof begins_exact(ladder, hourly, next, next_verdict)
      found.push(Band { first: next, last: next, verdict: next_verdict })
    }
  }

  proof each_load_is_in_one_band(found, limit)
  found
}

// Returns rising loads from 1 to `limit`. They include both sides of every edge, and samples up to
// `capacity`, beyond which nothing is wasteful.
fn probes(edges: [Int], capacity: Int, limit: Int) -> List<Int> {
  claim if limit < 1 {
    result.is_empty()
  } else {
    result.size > 0 and result[0] == 1 and result[result.size - 1] == limit
  }

  claim every i in 1..result.size {
    result[i - 1] < result[i] and has_no_edge(edges, result[i - 1] + 1, result[i])
  }

  var loads: List<Int> = [1, limit]
  loads.extend(edges)
  loads.extend(edges.map(edge => edge + 1))
  for sample in 1..sample_count { loads.push(capacity * sample / sample_count) }
  loads.retain(load => 1 <= load <= limit)
  loads.sort()
  loads.dedup()
  proof no_edge_is_passed_over(edges, loads, limit)
  loads
}

// Cycling can begin or end only just after one of these loads, at a stage's limit or a step point.
// The hourly loads count as edges too, so that each is judged for itself.
fn edges_of(ladder: Ladder, hourly: [Load]) -> List<Int> {
  claim has_every_edge(result, ladder)
  claim every load in hourly { result.has(load) }

  var edges = List<Int>()
  for number, stage in ladder.stages {
    // The limits of the stages so far are there.
    invariant every done in ladder.stages[..number] {
      edges.has(done.lowest - 1) and edges.has(done.highest)
    }

    edges.extend([stage.lowest - 1, stage.highest])
  }

  for number in 1..ladder.top() {
    // The limits stay, and the points of the steps so far are there.
    invariant every stage in ladder.stages {
      edges.has(stage.lowest - 1) and edges.has(stage.highest)
    }

    invariant every done in 1..number {
      edges.has(ladder.step(done).down - 1) and edges.has(ladder.step(done).up)
    }

    step = ladder.step(number)
    edges.extend([step.down - 1, step.up])
  }

  edges.extend(hourly.map(load => Int(load)))
  edges
}

// Searches by halves for where the band's verdict ends, given a higher load with another verdict.
fn end_of_band(ladder: Ladder, band: Band, beyond: Size) -> Size {
  require band.last < beyond

  claim band.last <= result < beyond
  claim result == band.last or is_true_of(ladder, band.verdict, result)

  var inside = band.last, outside = beyond
  while outside - inside > 1 {
    middle = (inside + outside) / 2
    if judge(ladder, middle) == band.verdict { inside = middle } else { outside = middle }
  }

  inside
}
