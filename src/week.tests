expect hour_name(0) == "Mon 00:00" and hour_name(167) == "Sun 23:00"

test "a fraction is rounded up, and nothing out of range is read" {
  expect read_load(" 12.01 ") == 13 and read_load("0") == 0 and read_load("1000000") == max_kw
  expect read_load(each("", "-1", "-0.5", "1000000.5", "nan", "inf", "1e999", "1,200", "kW"))
    is none
}

test "typed loads fill the hours from the chosen one, up to the end of the week" {
  expect with_typed(idle(), 165, "7  8")[164..] == [0, 7, 8, 0]
  expect with_typed(idle(), 166, "7 8")[167] == 8
  expect with_typed(idle(), 166, each("7 8 9", " ", "7 x")) fails BadLoads { .. }
}

fn lines_of(line: fn(Int) -> Text) -> Text { List.filled_by(168, hour => line(hour)).join("\r\n") }

test "a file has a load on each line, or a column of them" {
  expected = List.filled_by(168, hour => Load(hour * 10))
  expect from_csv(lines_of(hour => "{hour * 10}") + "\n\n") == expected
  expect from_csv("\u{feff}time, load_kw,note\n" + lines_of(hour => "h{hour},{hour * 10},ok"))
    == expected
}

test "a thousands separator isn't taken for another column" {
  expect from_csv(lines_of(_ => "1,200")) fails BadLoads {
    message: "line 1: expected one number, or a column headed load_kw",
  }

  expect from_csv("time,load_kw\n" + lines_of(_ => "noon,1,200")) fails BadLoads {
    message: "line 2: expected 2 cells",
  }
}

test "a file with a missing, extra or unreadable hour is refused" {
  expect from_csv("5\n".repeat(each(0, 167, 169))) fails BadLoads { .. }
  expect from_csv("5\nn/a\n") fails BadLoads {
    message: `line 2: "n/a" isn't a load from 0 to 1000000 kW`,
  }

  expect from_csv(`"5`) fails BadLoads { .. }
}

test "no file causes a panic" (text: Text) {
  _ = from_csv(text) catch BadLoads(_) { return }
}
