// A step's points as the technician types them.
import unicode
import ./ladder { Ladder, Points, UpPoint }

pub data StepForm { up: Text = "", down: Text = "" }

pub table Field | title: Str {
  up            | "Up above"
  down          | "Down below"
}

pub data Mistake { field: Field, message: Text }

pub fn StepForm.of(points: Points) -> StepForm {
  StepForm {
    up: if points.up is some(point) { "{point}" } else { "" },
    down: if points.down is some(point) { "{point}" } else { "" },
  }
}

pub fn StepForm.text(self, field: Field) -> edit Text {
  match field {
    :up => @up
    :down => @down
  }
}

// Reads the points for the step from stage `number`, and fails with the first field that's wrong.
pub fn StepForm.read(self, ladder: Ladder, number: Size) -> Points {
  require 1 <= number < ladder.top()

  // It accepts no point that the step would leave unused.
  claim if succeeds {
    up = result.up else ladder.own_step(number).up
    up <= ladder.stages[number].highest and (result.down is not some(down) or down < up)
  }

  var points = Points {}
  if read_point(@up, :up) is some(up) {
    points.up = UpPoint.of(up) else fail Mistake {
      field: :up,
      message: "A step-up point is at least 1, so that a step-down point can lie below it.",
    }
  }

  points.down = read_point(@down, :down)
  check_usable(ladder, number, points)
  points
}

fn read_point(typed: Str, field: Field) -> Int? {
  claim if succeeds { result is not some(point) or point >= 0 }

  digits = unicode.trim(typed)
  if digits.is_empty() { return none }
  if not digits.bytes.all(byte => byte.is_digit()) {
    fail Mistake {
      field,
      message: "A point is a whole number of kW in digits alone, such as 1800.",
    }
  }

  digits.parse_digits(10) else fail Mistake { field, message: "That number is too large." }
}

fn check_usable(ladder: Ladder, number: Size, points: Points) {
  require 1 <= number < ladder.top()

  unused = ladder.unused_with(number, points)
  if unused.up is not none {
    capacity = ladder.stages[number].highest.with_commas()
    fail Mistake {
      field: :up,
      message: "Stage {number} gives only {capacity} kW, so the plant has to step up by then.",
    }
  }

  if unused.down is not none {
    up = ladder.step_with(number, points).up.with_commas()
    fail Mistake {
      field: :down,
      message: "The step-down point has to be below the step-up point, {up} kW.",
    }
  }
}
