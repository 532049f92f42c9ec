import ./helpers { Sketch, plain, sloped }

fn stage_of(chillers: [Chiller]) -> Stage {
  var stage = Stage.off()
  for row, chiller in chillers { stage.add(row, chiller) }
  stage
}

test "machines share a load by the room that each has" {
  stage = stage_of([plain("A", 100, 500), plain("B", 400, 1600), plain("Fixed", 50, 50)])
  expect stage.share(550) == [100_000, 400_000, 50_000]
  expect stage.share(1350) == [300_000, 1_000_000, 50_000]
  expect stage.share(2150) == [500_000, 1_600_000, 50_000]
  expect not stage.can_hold(549) and not stage.can_hold(2151)
}

test "a stage draws what its machines draw" {
  stage = stage_of([sloped("A", 100, 300, 30, 50), sloped("B", 100, 300, 40, 100)])
  expect stage.power_at(400) == 40_000 + 70_000
}

test "a spare is judged by losing the largest machine, wherever it comes" {
  stage = stage_of([plain("A", 100, 500), plain("B", 100, 1500), plain("C", 100, 700)])
  expect stage.has_spare(1200) and not stage.has_spare(1201)
  expect not stage_of([plain("A", 100, 500)]).has_spare(1)
  expect stage_of([plain("A", 100, 500), plain("B", 100, 500)]).has_spare(500)
}

test "every load in a stage's range has a power" (sketches: List<Sketch>, pick: u16) {
  stage = stage_of(sketches.map(sketch => sketch.chiller("M")))
  load = stage.lowest + pick % (stage.highest - stage.lowest + 1)
  power = stage.power_at(load)
  expect power >= sketches.sum(sketch => sketch.idle_power * 100)
  expect power <= sketches.sum(sketch => (sketch.idle_power + sketch.extra_power) * 100)
}
