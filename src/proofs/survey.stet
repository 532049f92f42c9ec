// Why judging a few loads is enough to mark them all.
part of survey

// Returns true if these loads are all on the same side of each edge.
spec fn has_no_edge(edges: [Int], first: Int, last: Int) -> Bool {
  every edge in edges { edge < first or edge >= last }
}

proof fn holds_throughout(ladder: Ladder, edges: [Int], verdict: Verdict, first: Int, last: Size) {
  require has_every_edge(edges, ladder), first >= 1, has_no_edge(edges, first, last)
  require is_true_of(ladder, verdict, last)

  claim every load in first..=last { is_true_of(ladder, verdict, load) }
}

proof fn begins_exact(ladder: Ladder, hourly: [Load], load: Size, verdict: Verdict) {
  require is_judged(ladder, load, verdict)

  claim is_exact_at(ladder, Band { first: load, last: load, verdict }, hourly)
}

// A band that grows to `last`, on its way to `probe`, meets no hourly load but the probe itself.
proof fn stays_exact(
  ladder: Ladder,
  edges: [Int],
  hourly: [Load],
  band: Band,
  last: Size,
  probe: Size,
) {
  require every load in hourly { edges.has(load) }
  require is_exact_at(ladder, band, hourly), band.last <= last <= probe
  require band.last == probe or has_no_edge(edges, band.last + 1, probe)
  require last < probe or is_judged(ladder, probe, band.verdict)

  claim is_exact_at(ladder, Band { ..band, last }, hourly)
}

pub proof fn waste_is_not_steady(
  ladder: Ladder,
  found: [Band],
  hourly: [Load],
  running: Size,
  load: Load,
  better: Size,
) {
  require hourly.has(load), every band in found { is_exact_at(ladder, band, hourly) }
  require running <= ladder.top(), ladder.stages[running].can_hold(load)
  require ladder.can_be_in(running, load), better_stage(ladder, running, load) == some(better)

  claim every band in found {
    if band.has(load) { band.verdict is not :steady }
  }
}

pub proof fn waste_is_not_understated(
  ladder: Ladder,
  band: Band,
  hourly: [Load],
  number: Size,
  load: Load,
) {
  require hourly.has(load), is_exact_at(ladder, band, hourly), band.has(load)
  require band.verdict is :wasteful(_, _), number <= ladder.top(), ladder.can_be_in(number, load)

  claim if waste_in(ladder, band, hourly) returns waste {
    saves_at_most(ladder, number, load, waste.watts + 100)
  }

  prove is_judged(ladder, load, band.verdict)
}

spec fn has_every_edge(edges: [Int], ladder: Ladder) -> Bool {
  every number, stage in ladder.stages {
    edges.has(stage.lowest - 1)
      and edges.has(stage.highest)
      and if 1 <= number < ladder.top() {
        edges.has(ladder.step(number).down - 1) and edges.has(ladder.step(number).up)
      }
  }
}

pub proof fn each_load_is_in_one_band(found: [Band], limit: Int) {
  require covers(found, limit)

  claim every load in 1..=limit {
    any band in found { band.first <= load <= band.last }
  }

  claim every later in 0..found.size {
    every earlier in 0..later { found[earlier].last < found[later].first }
  }

  if found.size > 0 {
    each_load_is_in_one_band(found[..found.size - 1], found[found.size - 1].first - 1)
  }
}

proof fn no_edge_is_passed_over(edges: [Int], loads: [Int], limit: Int) {
  require every edge in edges {
    if 1 <= edge <= limit { loads.has(edge) }
  }

  require every load in loads { 1 <= load <= limit }
  require every j in 0..loads.size {
    every i in 0..j { loads[i] < loads[j] }
  }

  claim every i in 1..loads.size { has_no_edge(edges, loads[i - 1] + 1, loads[i]) }
}
