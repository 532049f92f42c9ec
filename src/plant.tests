import ./example
import ./helpers { Sketch }

test "a plant is the same after it's saved and read back" (sketches: List<Sketch>, tuning: Tuning) {
  var plant = Plant { ..example.hall(), tuning }
  for sketch in sketches.first_items(5) { plant.lineup.add(sketch.chiller("\"Süd\"")) }
  plant.lineup.toggle_service(1)
  plant.lineup.move(2, :earlier)
  expect Plant.from_json(plant.to_json()) == plant
}

test "a file that was edited to break a rule is refused, with the reason" {
  (from, to, reason) = each(
    (`"lowest": 120`, `"lowest": 501`, "the lowest output can't be above the highest"),
    (`"lowest": 120`, `"lowest": 119`, "power use must reach"),
    (`"output": 250`, `"output": 120`, "each load once"),
    (`"name": "Pony"`, `"name": " "`, "needs a name"),
    (`"stage": 2`, `"stage": 9000000000000000000`, "none left out"),
    (`"stage": 2`, `"stage": 0`, "stage"),
    (`"stage": 2`, `"stages": 2`, "isn't known"),
    (`"deadband_percent": 10`, `"deadband_percent": 0`, "deadband_percent"),
    (`"hourly_loads": [`, `"hourly_loads": [5,`, "168"),
  )
  _ = Plant.from_json(example.hall().to_json().replace(from, to)) catch e {
    expect e.reason.contains(reason)
    return
  }

  panic("it was accepted")
}
