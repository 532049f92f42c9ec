fn screw() -> Chiller {
  Chiller {
    name: "Screw",
    lowest: 150,
    highest: 500,
    readings: [
      Reading { output: 100, power: 30 },
      Reading { output: 300, power: 50.5 },
      Reading { output: 500, power: 100 },
    ],
  }
}

test "power follows a straight line between readings" {
  expect screw().power_at(200_000) == 40_250
  expect screw().power_at(300_000) == 50_500
  expect screw().power_at(400_000) == 75_250
  expect screw().power_at(500_000) == 100_000
}

test "a machine with one fixed output needs one reading" {
  readings: List<Reading> = [Reading { output: 80, power: 20 }]
  expect Chiller { name: "Scroll", lowest: 80, highest: 80, readings }.power_at(80_000) == 20_000
}

test "the largest figures don't overflow" {
  readings: List<Reading> = [
    Reading { output: 1, power: 1_000_000 },
    Reading { output: max_kw, power: 0.1 },
  ]
  huge = Chiller { name: "Huge", lowest: 1, highest: max_kw, readings }
  expect huge.power_at(1000) == 1_000_000_000 and huge.power_at(1_000_000_000) == 100
}

test "readings have to rise, and to span the range" {
  readings = screw().readings
  expect outputs_rise(readings) and not outputs_rise(readings.reversed())
  expect not outputs_rise([readings[0], readings[0]])
  expect covers(readings, 100, 500) and not covers([], 100, 500)
  expect not covers(readings, 99, 500) and not covers(readings, 100, 501)
}
