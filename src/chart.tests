import ./helpers { Sketch, plain }
import ./lineup { Lineup }
import ./plant { Plant }
import ./chiller
import ./week

fn drawn(chillers: [chiller.Chiller], size: (Int, Int), focus: Size = 1) -> List<Text> {
  var machines = Lineup.new(), loads = week.idle(), frame = Frame.new(size)
  for each in chillers { machines.add(each) }
  loads[0] = 300
  draw(edit frame, Plant { lineup: machines, loads }.study(), focus)
  frame.text().lines().map(line => Text(line.trim_end()))
}

test "a ladder with a gap, at 50 kW to a column" {
  expect drawn([plain("A", 101, 500), plain("B", 600, 1500)], (49, 5)) == [
    "Stage 2          ▼     ▒▒▒▒▒▒▒▒▒▒▒▒▒▒▒▒▒▒▒▒▒▒▒▒▒▒",
    "Stage 1    ▒▒▒▒▒▒▒▲",
    "Loads    xx======~~xxxx==========================",
    "Hours         █",
    "kW       ╵0       ╵500      ╵1,000    ╵1,500",
  ]
}

test "the loads at which a stage has a spare are solid" {
  lines = drawn([plain("A", 1, 1000), plain("B", 1, 1000)], (29, 5))
  expect lines[0] == "Stage 2  ───────▼██▒▒▒▒▒▒▒▒▒▒"
}

test "at 1 kW to a column, the solid part ends at the last load that has a spare" {
  // Without B, A can carry 300 kW. Stage 2 runs from 240 kW up.
  lines = drawn([plain("A", 1, 300), plain("B", 1, 400)], (label_width + 700, 5))
  expect lines[0].ends_with("▼" + "█".repeat(60) + "▒".repeat(400))
}

test "a gap of one kW is still drawn" {
  lines = drawn([plain("A", 1, 77_777), plain("B", 77_778, 100_000)], (40, 5))
  expect lines[2].count("x") == 1
}

test "a ladder that's too tall shows the stages around the focus" {
  lines = drawn(List.filled(9, plain("A", 1, 100)), (40, 6), focus: 5)
  expect lines[..4].map(line => Text(line.first_bytes(7)))
    == ["Stage 6", "Stage 5", "Stage 4", "Loads  "]
}

test "any ladder can be drawn at any size" (
  sketches: List<Sketch>,
  columns: u8,
  rows: u8,
  focus: u8,
) {
  chillers = sketches.first_items(4).map(sketch => sketch.chiller("M"))
  _ = drawn(chillers, (columns, rows % 12), focus % 6)
}
