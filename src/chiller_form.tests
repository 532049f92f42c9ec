import ./helpers { Sketch }

fn filled() -> ChillerForm {
  ChillerForm { name: " CH-1 ", lowest: "200", highest: " 500", readings: "500=99.5  100=30" }
}

test "readings may come in any order, and reach beyond the range" {
  expect filled().read([]) == Chiller {
    name: "CH-1",
    lowest: 200,
    highest: 500,
    readings: [Reading { output: 100, power: 30 }, Reading { output: 500, power: 99.5 }],
  }
}

test "a name has to be there, and be new" {
  expect ChillerForm { ..filled(), name: " " }.read([]) fails Mistake { field: :chiller_name, .. }
  expect filled().read(["ch-1"]) fails Mistake { field: :chiller_name, .. }
}

test "outputs are whole numbers in range" {
  lowest = each("", "0", "-5", "1.5", "1,000", "1000001", "99999999999999999999")
  expect ChillerForm { ..filled(), lowest }.read([]) fails Mistake { field: :lowest, .. }
  expect ChillerForm { ..filled(), highest: "199" }.read([]) fails Mistake { field: :highest, .. }
}

test "power use has to be well formed, and span the range" {
  readings = each(
    "",
    "200=30",
    "201=30 500=99",
    "200=30 499=99",
    "200=30 200=31 500=99",
    "200 = 30 500=99",
    "200=0 500=99",
    "200=-3 500=99",
    "200=30.25 500=99",
    "200=30 500=1000000.1",
  )
  expect ChillerForm { ..filled(), readings }.read([]) fails Mistake { field: :readings, .. }
}

test "a form that isn't touched gives back the same chiller" (sketch: Sketch) {
  expect ChillerForm.of(sketch.chiller("Süd")).read([]) == sketch.chiller("Süd")
}

test "nothing that's typed causes a panic" (typed: Text, field: Field) {
  var form = filled()
  form.text(field) = typed
  _ = form.read([]) catch Mistake(_) { return }
}
