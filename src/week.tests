expect hour_name(0) == "Mon 00:00" and hour_name(167) == "Sun 23:00"

test "a fraction is rounded up, and nothing out of range is read" {
  expect read_load(" 12.01 ") == 13 and read_load("0") == 0 and read_load("1000000") == max_kw
  expect read_load(each("", "-1", "-0.5", "1000000.5", "nan", "inf", "1e999", "1,200", "kW"))
    is none
}

test "typed loads fill the hours from the chosen one, up to the end of the week" {
  expect with_typed(idle(), 165, "7 8")[164..] == [0, 7, 8, 0]
  expect with_typed(idle(), 165, "7  8") fails BadLoads { message: "there's no load for Sun 22:00" }
  expect with_typed(idle(), 166, "7 8")[167] == 8
  expect with_typed(idle(), 166, each("7 8 9", " ", "7 x")) fails BadLoads { .. }
}

table Separator | text: Str {
  space         | " "
  tab           | "\t"
  lf            | "\n"
  cr            | "\r"
  cr_lf         | "\r\n"
}

// One hour's part of an entry. Most are loads, so that long entries are accepted too.
data Cell { kind: u8, load: Load, separator: Separator }

fn Cell.is_empty(self) -> Bool { @kind % 8 == 1 }
fn Cell.is_word(self) -> Bool { @kind % 16 == 2 }

fn entry_of(cells: [Cell]) -> Text {
  var entry = ""
  for cell in cells {
    if not cell.is_empty() {
      entry.add(if cell.is_word() { "n/a" } else { "{cell.load}" })
    }

    // Right after a CR, an LF alone wouldn't be another line break.
    if cell.separator is :lf and entry.ends_with("\r") { entry.add("\r") }
    entry.add(cell.separator.text)
  }

  entry
}

// `cells` ends at the last one that isn't empty.
fn reason_to_refuse(cells: [Cell], start: HourOfWeek) -> Text? {
  if cells.is_empty() { return "there's no load here" }
  if start + cells.size > 168 {
    return "that's {cells.size} loads, and the week has room for {168 - start}"
  }

  at = try cells.find_where(cell => cell.is_empty() or cell.is_word())
  if cells[at].is_word() { return `"n/a" isn't a load from 0 to 1000000 kW` }
  "there's no load for {hour_name(start + at)}"
}

test "each typed load lands in the hour that its place gives it, or the entry is refused" (
  cells: List<Cell>,
  start: HourOfWeek,
) {
  before = List.filled_by(168, hour => Load(5000 + hour))
  counted = cells[..(cells.find_last_where(cell => not cell.is_empty()) else -1) + 1]
  after = with_typed(before, start, entry_of(cells)) catch e {
    expect reason_to_refuse(counted, start) == e.message
    return
  }

  expect reason_to_refuse(counted, start) is none
  expect after == before[..start] + counted.map(cell => cell.load) + before[start + counted.size..]
}
