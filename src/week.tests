expect hour_name(0) == "Mon 00:00" and hour_name(167) == "Sun 23:00"

test "a fraction is rounded up, and nothing out of range is read" {
  expect read_load(" 12.01 ") == 13 and read_load("0") == 0 and read_load("1000000") == max_kw
  expect read_load(each("", "-1", "-0.5", "1000000.5", "nan", "inf", "1e999", "1,200", "kW"))
    is none
}

test "typed loads fill the hours from the chosen one, up to the end of the week" {
  expect with_typed(idle(), 165, "7 8")[164..] == [0, 7, 8, 0]
  expect with_typed(idle(), 165, "7  8") fails BadLoads { message: "there's no load for Sun 22:00" }
  expect with_typed(idle(), 166, "7 8")[167] == 8
  expect with_typed(idle(), 166, each("7 8 9", " ", "7 x")) fails BadLoads { .. }
}

table Separator | text: Str {
  space         | " "
  tab           | "\t"
  lf            | "\n"
  cr            | "\r"
  cr_lf         | "\r\n"
}

// One hour's part of an entry. Most are loads, so that long entries are accepted too.
data Cell { kind: u8, load: Load, separator: Separator }

fn Cell.is_empty(self) -> Bool { @kind % 8 == 1 }
fn Cell.is_word(self) -> Bool { @kind % 16 == 2 }

fn entry_of(cells: [Cell]) -> Text {
  var entry = ""
  for cell in cells {
    if not cell.is_empty() {
      entry.add(if cell.is_word() { "n/a" } else { "{cell.load}" })
    }

    // Right after a CR, an LF alone wouldn't be another line break.
    if cell.separator is :lf and entry.ends_with("\r") { entry.add("\r") }
    entry.add(cell.separator.text)
  }

  entry
}

// `cells` ends at the last one that isn't empty.
fn reason_to_refuse(cells: [Cell], start: HourOfWeek) -> Text? {
  if cells.is_empty() { return "there's no load here" }
  if start + cells.size > 168 {
    return "that's {cells.size} loads, and the week has room for {168 - start}"
  }

  at = try cells.find_where(cell => cell.is_empty() or cell.is_word())
  if cells[at].is_word() { return `"n/a" isn't a load from 0 to 1000000 kW` }
  "there's no load for {hour_name(start + at)}"
}

test "each typed load lands in the hour that its place gives it, or the entry is refused" (
  cells: List<Cell>,
  start: HourOfWeek,
) {
  before = List.filled_by(168, hour => Load(5000 + hour))
  counted = cells[..(cells.find_last_where(cell => not cell.is_empty()) else -1) + 1]
  after = with_typed(before, start, entry_of(cells)) catch e {
    expect reason_to_refuse(counted, start) == e.message
    return
  }

  expect reason_to_refuse(counted, start) is none
  expect after == before[..start] + counted.map(cell => cell.load) + before[start + counted.size..]
}

fn lines_of(line: fn(Int) -> Text) -> Text { List.filled_by(168, hour => line(hour)).join("\r\n") }

test "a file has a load on each line, or a column of them" {
  expected = List.filled_by(168, hour => Load(hour * 10))
  expect from_csv(lines_of(hour => "{hour * 10}") + "\n\n") == expected
  expect from_csv("\u{feff}time, load_kw,note\n" + lines_of(hour => "h{hour},{hour * 10},ok"))
    == expected
}

test "a thousands separator isn't taken for another column" {
  expect from_csv(lines_of(_ => "1,200")) fails BadLoads {
    message: "line 1: expected one number, or a column headed load_kw",
  }

  expect from_csv("time,load_kw\n" + lines_of(_ => "noon,1,200")) fails BadLoads {
    message: "line 2: expected 2 cells",
  }
}

test "a file with a missing, extra or unreadable hour is refused" {
  expect from_csv("5\n".repeat(each(0, 167, 169))) fails BadLoads { .. }
  expect from_csv("5\nn/a\n") fails BadLoads {
    message: `line 2: "n/a" isn't a load from 0 to 1000000 kW`,
  }

  expect from_csv(`"5`) fails BadLoads { .. }
}

data Layout { has_heading: Bool, has_byte_order_mark: Bool, ends_lines_in_cr_lf: Bool }

// Puts an empty line in at each of the places, which may be before the first line or after the
// last.
fn with_empty_lines(take lines: List<Text>, places: [u8]) -> List<Text> {
  for place in places { lines.insert(min(place, lines.size), "") }
  lines
}

fn Layout.file(self, lines: [Text]) -> Text {
  ending = if @ends_lines_in_cr_lf { "\r\n" } else { "\n" }
  (if @has_byte_order_mark { "\u{feff}" } else { "" }) + lines.join(ending) + ending
}

test "in one column, each load's line gives its hour, or the first empty line is named" (
  layout: Layout,
  empty_places: List<u8>,
) {
  loads = List.filled_by(168, hour => Load(hour * 10))
  var full = loads.map(load => "{load}")
  if layout.has_heading { full.insert(0, "load_kw") }
  lines = with_empty_lines(full, empty_places)

  if lines[..full.size].find("") is some(at) {
    expect from_csv(layout.file(lines)) fails BadLoads {
      message: "line {at + 1}: there's no load here",
    }
  } else {
    expect from_csv(layout.file(lines)) == loads
  }
}

test "in several columns, each load's row gives its hour, or the first empty line is named" (
  layout: Layout,
  is_load_first: Bool,
  noted_hours: List<u8>,
  lines_above: u8,
  empty_places: List<u8>,
) {
  loads = List.filled_by(168, hour => Load(hour * 10))
  var cells = [("load_kw", "note")] + loads.map(load => ("{load}", "ok"))

  // These notes take three lines each, of which one is empty.
  for hour in noted_hours { cells[hour % cells.size].1 = "\"wet\n\nday\"" }
  full = cells.map(((load, note)) => if is_load_first { "{load},{note}" } else { "{note},{load}" })
  rows = with_empty_lines(List.filled(lines_above % 3, "") + full, empty_places)

  heading = rows.find(full[0]) else panic("no row is lost")
  if rows[heading..][..full.size].find("") is some(at) {
    line = rows[..heading + at].sum(row => row.count("\n") + 1) + 1
    expect from_csv(layout.file(rows)) fails BadLoads {
      message: "line {line}: there's no load here",
    }
  } else {
    expect from_csv(layout.file(rows)) == loads
  }
}

test "a file's first fault is named, and an empty line is one only if a load comes after it" {
  (text, message) = each(
    ("5\n\nn/a\n6\n", "line 2: there's no load here"),
    ("\"5\n\"\n\n\"6\"", "line 3: there's no load here"),
    ("n/a\n\n6\n", `line 1: "n/a" isn't a load from 0 to 1000000 kW`),
    ("5\n\ntotal\n", `line 3: "total" isn't a load from 0 to 1000000 kW`),
    ("5\n \n6\n", `line 2: " " isn't a load from 0 to 1000000 kW`),
    ("\n0,5\n1,6\n", "line 2: expected one number, or a column headed load_kw"),
    ("time,load_kw\nnoon,\n", `line 2: "" isn't a load from 0 to 1000000 kW`),
    ("time,load_kw\n0,5\n\nn/a\n1,6\n", "line 3: there's no load here"),
    ("time,load_kw\n0,5\n\nend of export\n", "line 4: expected 2 cells"),
    ("time,load_kw\n0,5\n,\n1,6\n", `line 3: "" isn't a load from 0 to 1000000 kW`),
  )
  expect from_csv(text) fails BadLoads { message: message }
}

test "no file causes a panic" (text: Text) {
  _ = from_csv(text) catch BadLoads(_) { return }
}
