import ./chiller { Power }
import ./helpers { Sketch, ladder_of, ladder_with, plain, sketched_ladder, sloped, swapping_ladder }
import ./ladder { Tuning }

fn listed(ladder: Ladder, peak: Load = 0) -> List<(Int, Int, Verdict)> {
  bands(ladder, [peak]).map(band => (band.first, band.last, band.verdict))
}

test "a small machine before a large one leaves a gap, and a trap just below it" {
  expect listed(ladder_of([plain("A", 100, 500), plain("B", 600, 1500)]), peak: 2100) == [
    (1, 99, :gap),
    (100, 449, :steady),
    (450, 500, :trapped(2)),
    (501, 699, :gap),
    (700, 2000, :steady),
    (2001, 2100, :overload),
  ]
}

test "stages that overlap by less than the deadband leave a trap and no gap" {
  expect listed(ladder_of([plain("A", 1, 500), plain("B", 479, 1500)]))
    == [(1, 449, :steady), (450, 479, :trapped(2)), (480, 2000, :steady)]
}

test "a rising load can be trapped in a stage, below one that turns down further" {
  ladder = ladder_with([plain("A", 700, 1400), plain("B", 450, 1500)], [[0], [1]])
  expect listed(ladder) == [(1, 449, :gap), (450, 699, :trapped(1)), (700, 1500, :steady)]
}

test "a stage that the plant always passes through marks no load" {
  ladder = helpers.ladder_that_skips()
  expect ladder.stays_in(2, 460) and ladder.settle(1, 501) == 3 and ladder.settle(3, 359) == 1
  expect listed(ladder) == [(1, 99, :gap), (100, 1500, :steady)]
}

test "without extra stages, one that rounding makes the plant pass through marks no load either" {
  ladder = ladder_of([plain("A", 1, 100), sloped("Tiny", 1, 1, 9, 9), plain("C", 1, 100)])
  expect ladder.settle(1, 91) == 3 and ladder.settle(3, 78) == 1
  expect ladder.stays_in(2, 85) and judge(ladder, 85) == :wasteful(3, 1)
}

test "starting a thirsty machine is wasteful for as long as the stage below could cope" {
  ladder = ladder_of([plain("A", 1, 1000), sloped("B", 100, 1000, 100, 300)])
  expect listed(ladder) == [(1, 799, :steady), (800, 1000, :wasteful(2, 1)), (1001, 2000, :steady)]
}

test "waste begins above five percent" {
  // Stage 1 draws 100 kW at any load.
  first = sloped("A", 100, 1000, 100, 100)
  expect judge(ladder_of([first, sloped("B", 100, 1000, 5, 5)]), 950) == :steady
  expect judge(ladder_of([first, sloped("B", 100, 1000, 5.1, 5.1)]), 950) == :wasteful(2, 1)
}

test "staying in a stage is wasteful if the next one would draw less" {
  ladder = ladder_of([sloped("A", 100, 1000, 10, 400), sloped("B", 100, 1000, 10, 100)])
  expect judge(ladder, 700) == :wasteful(1, 2)
}

test "wasteful stages tie if they're within 0.1 kW of the one that draws most" {
  // At 850 kW the plant could be in stage 1, which draws 300 kW, or 2, which adds B's.
  (added, named) = each((Power(0.1), 1), (Power(0.2), 2))
  chillers = [
    sloped("A", 100, 1000, 300, 300),
    sloped("B", 1, 900, added, added),
    plain("C", 100, 3000),
  ]
  expect judge(ladder_with(chillers, [[0], [0, 1], [2]]), 850) == :wasteful(named, 3)
}

test "a stage that isn't wasteful isn't named, though it ties with one that is" {
  chillers = [
    sloped("A", 100, 1000, 105, 105),
    sloped("B", 1, 900, 0.1, 0.1),
    sloped("C", 1, 3000, 100, 100),
  ]
  expect judge(ladder_with(chillers, [[0], [0, 1], [2]]), 850) == :wasteful(2, 3)
}

test "of the week's loads that waste the same, a band gives the lowest" {
  ladder = ladder_of([sloped("A", 100, 1000, 100, 100), sloped("B", 100, 1000, 30, 30)])
  band = Band { first: 800, last: 1000, verdict: :wasteful(2, 1) }
  expect waste_in(ladder, band, [950, 799, 810, 1001, 990]) == Waste { load: 810, watts: 30_000 }
}

test "a gap of one kW is found in a huge plant" {
  ladder = ladder_of([plain("A", 1, 777_777), plain("B", 777_778, 1_000_000)])
  expect listed(ladder).has((777_778, 777_778, :gap))
}

test "the edge of a wasteful band is exact between samples" {
  ladder = ladder_of([
    sloped("A", 10_000, 100_000, 1000, 40_000),
    sloped("B", 10_000, 100_000, 9000, 10_000),
  ])
  band =
    bands(ladder, []).first_where(each => each.verdict is :wasteful(_, _)) else panic("no waste")
  expect judge(ladder, band.first - 1) == :steady and judge(ladder, band.first) == band.verdict
}

test "with no machines, every load is an overload" {
  expect listed(ladder_of([])) == [] and listed(ladder_of([]), peak: 9) == [(1, 9, :overload)]
}

// Waste is sampled, so this leaves it out.
fn without_waste(verdict: Verdict) -> Verdict {
  if verdict is :wasteful(_, _) { :steady } else { verdict }
}

test "the bands agree with trying every load" (sketches: List<Sketch>, tuning: Tuning, peak: u16) {
  expect_bands_agree(sketched_ladder(sketches, tuning), peak)
}

test "the bands agree with trying every load, where stages swap machines" (
  sketches: [Sketch; 4],
  masks: List<u8>,
  tuning: Tuning,
) {
  expect_bands_agree(swapping_ladder(sketches, masks, tuning), 0)
}

test "the bands agree with trying every load, whatever points are typed" (
  sketches: [Sketch; 4],
  masks: List<u8>,
  tuning: Tuning,
  typings: [helpers.Typing; 7],
) {
  expect_bands_agree(helpers.with_typed(swapping_ladder(sketches, masks, tuning), typings), 0)
}

fn expect_bands_agree(ladder: Ladder, peak: u16) {
  limit = max(ladder.capacity(), peak % 8000)
  var next = 1
  for band in bands(ladder, [peak % 8000]) {
    expect band.first == next and band.first <= band.last
    for load in band.first..=band.last {
      verdict = judge(ladder, load)
      expect without_waste(verdict) == without_waste(band.verdict)
      if ladder.capacity() <= sample_count { expect verdict == band.verdict }
    }

    next = band.last + 1
  }

  expect next == limit + 1
}
