fn lines_of(line: fn(Int) -> Text) -> Text { List.filled_by(168, hour => line(hour)).join("\r\n") }

test "a file has a load on each line, or a column of them" {
  expected = List.filled_by(168, hour => Load(hour * 10))
  expect from_csv(lines_of(hour => "{hour * 10}") + "\n\n") == expected
  expect from_csv("\u{feff}time, load_kw,note\n" + lines_of(hour => "h{hour},{hour * 10},ok"))
    == expected
}

test "a thousands separator isn't taken for another column" {
  expect from_csv(lines_of(_ => "1,200")) fails BadLoads {
    message: "line 1: expected one number, or a column headed load_kw",
  }

  expect from_csv("time,load_kw\n" + lines_of(_ => "noon,1,200")) fails BadLoads {
    message: "line 2: expected 2 cells",
  }
}

test "a file with a missing, extra or unreadable hour is refused" {
  expect from_csv("5\n".repeat(each(0, 167, 169))) fails BadLoads { .. }
  expect from_csv("5\nn/a\n") fails BadLoads {
    message: `line 2: "n/a" isn't a load from 0 to 1000000 kW`,
  }

  expect from_csv(`"5`) fails BadLoads { .. }
}

data Flavor { has_heading: Bool, has_byte_order_mark: Bool, ends_lines_in_cr_lf: Bool }

// Puts an empty line in at each of the places, which may be before the first line or after the
// last.
fn with_empty_lines(take lines: List<Text>, places: [u8]) -> List<Text> {
  for place in places { lines.insert(min(place, lines.size), "") }
  lines
}

fn Flavor.file(self, lines: [Text]) -> Text {
  ending = if @ends_lines_in_cr_lf { "\r\n" } else { "\n" }
  (if @has_byte_order_mark { "\u{feff}" } else { "" }) + lines.join(ending) + ending
}

test "in one column, each load's line gives its hour, or the first empty line is named" (
  flavor: Flavor,
  empty_places: List<u8>,
) {
  loads = List.filled_by(168, hour => Load(hour * 10))
  var full = loads.map(load => "{load}")
  if flavor.has_heading { full.insert(0, "load_kw") }
  lines = with_empty_lines(full, empty_places)

  if lines[..full.size].find("") is some(at) {
    expect from_csv(flavor.file(lines)) fails BadLoads {
      message: "line {at + 1}: there's no load here",
    }
  } else {
    expect from_csv(flavor.file(lines)) == loads
  }
}

test "in several columns, each load's row gives its hour, or the first empty line is named" (
  flavor: Flavor,
  is_load_first: Bool,
  noted_hours: List<u8>,
  lines_above: u8,
  empty_places: List<u8>,
) {
  loads = List.filled_by(168, hour => Load(hour * 10))
  var cells = [("load_kw", "note")] + loads.map(load => ("{load}", "ok"))

  // These notes take three lines each, of which one is empty.
  for hour in noted_hours { cells[hour % cells.size].1 = "\"wet\n\nday\"" }
  full = cells.map(((load, note)) => if is_load_first { "{load},{note}" } else { "{note},{load}" })
  rows = with_empty_lines(List.filled(lines_above % 3, "") + full, empty_places)

  heading = rows.find(full[0]) else panic("no row is lost")
  if rows[heading..][..full.size].find("") is some(at) {
    line = rows[..heading + at].sum(row => row.count("\n") + 1) + 1
    expect from_csv(flavor.file(rows)) fails BadLoads {
      message: "line {line}: there's no load here",
    }
  } else {
    expect from_csv(flavor.file(rows)) == loads
  }
}

test "a file's first fault is named, and an empty line is one only if a load comes after it" {
  (text, message) = each(
    ("5\n\nn/a\n6\n", "line 2: there's no load here"),
    ("\"5\n\"\n\n\"6\"", "line 3: there's no load here"),
    ("n/a\n\n6\n", `line 1: "n/a" isn't a load from 0 to 1000000 kW`),
    ("5\n\ntotal\n", `line 3: "total" isn't a load from 0 to 1000000 kW`),
    ("5\n \n6\n", `line 2: " " isn't a load from 0 to 1000000 kW`),
    ("\n0,5\n1,6\n", "line 2: expected one number, or a column headed load_kw"),
    ("time,load_kw\nnoon,\n", `line 2: "" isn't a load from 0 to 1000000 kW`),
    ("time,load_kw\n0,5\n\nn/a\n1,6\n", "line 3: there's no load here"),
    ("time,load_kw\n0,5\n\nend of export\n", "line 4: expected 2 cells"),
    ("time,load_kw\n0,5\n,\n1,6\n", `line 3: "" isn't a load from 0 to 1000000 kW`),
  )
  expect from_csv(text) fails BadLoads { message: message }
}

test "no file causes a panic" (text: Text) {
  _ = from_csv(text) catch BadLoads(_) { return }
}
