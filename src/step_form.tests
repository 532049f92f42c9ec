import ./example

// The example's second step is 1,800 and 1,600, and stage 2 gives up to 2,000 kW.
fn entered(up: Str, down: Str) -> Points {
  StepForm { up, down }.read(example.hall().study().ladder, 2)
}

test "each field takes whole kW or a blank, and reads back as it's shown" {
  (up, down, points) = each(
    ("", " ", Points {}),
    (" 2000 ", "01999", Points { up: 2000, down: 1999 }),
    ("1", "0", Points { up: 1, down: 0 }),
    ("1", "", Points { up: 1 }),
    ("", "1799", Points { down: 1799 }),
  )
  shown = StepForm.of(points)
  expect entered(up, down) == points and entered(shown.up, shown.down) == points
}

test "anything but whole kW is refused, in the field that has it" {
  text = each("abc", "1900.5", "-5", "1,900", "19 00", "1e3", "1900 kW", "9".repeat(30))
  expect entered(text, "") fails Mistake { field: :up, .. }
  expect entered("", text) fails Mistake { field: :down, .. }
}

test "a point that the step couldn't use is refused, with the reason" {
  (up, down, field, reason) = each(
    ("0", "", Field.up, "at least 1"),
    ("2001", "", Field.up, "Stage 2 gives only 2,000 kW"),
    ("9223372036854775807", "1", Field.up, "Stage 2 gives only 2,000 kW"),
    ("1500", "1500", Field.down, "below the step-up point, 1,500 kW"),
    ("", "1800", Field.down, "below the step-up point, 1,800 kW"),
  )
  _ = entered(up, down) catch mistake {
    expect mistake.field == field and mistake.message.contains(reason)
    return
  }

  panic("it was accepted")
}
