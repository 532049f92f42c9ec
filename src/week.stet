// A week of hourly heat loads, from midnight on Monday.
import csv
import ./chiller { max_kw }

pub const day_names = ["Mon", "Tue", "Wed", "Thu", "Fri", "Sat", "Sun"]
pub const hours_per_day = 24
pub const hours_per_week = 168

// Heat, in whole kW.
pub type Load = Int where 0 <= it <= max_kw
pub type HourOfWeek = Int where 0 <= it < hours_per_week
pub type Week = List<Load> where it.size == hours_per_week, "a week has 168 hourly loads"

pub fn idle() -> Week { List.filled(hours_per_week, Load(0)) }

pub fn peak(loads: Week) -> Load { loads.max() else panic("a week isn't empty") }

pub fn hour_name(hour: HourOfWeek) -> Text {
  "{day_names[hour / hours_per_day]} {(hour % hours_per_day).zero_pad(2)}:00"
}

pub data BadLoads { message: Text }

// A fraction is rounded up, so that a plant is never judged against less than its real load.
fn read_load(text: Str) -> Load? {
  number = try text.trim().to_float()
  if not (0.0 <= number <= F64(max_kw)) { return none }
  number.ceil().to_int(0, max_kw)
}

fn not_a_load(text: Str) -> Text { "\"{text}\" isn't a load from 0 to {max_kw} kW" }

// One space, tab or line break parts each cell from the next. This writes each of them as a space.
pub fn with_spaces(typed: Str) -> Text {
  typed.replace("\r\n", " ").split_in(ascii_set("\t\r\n")).join(" ")
}

// Returns a cell for each hour that the text covers. The last one isn't empty, but others may be.
pub fn typed_cells(typed: Str) -> List<Text> {
  if typed.is_blank() { return [] }
  with_spaces(typed.trim_end()).split(' ').map(cell => Text(cell))
}

// Returns the week with the typed loads put in, one for each hour from `start` on.
pub fn with_typed(take loads: Week, start: HourOfWeek, typed: Str) -> Week {
  // **Loads.** Each cell's load lands in the hour that its place gives it, and no other hour
  // changes.
  spec entered = typed_cells(typed)
  claim succeeds
    == (1 <= entered.size <= hours_per_week - start
      and every cell in entered { not cell.is_empty() and read_load(cell) is not none })
  claim if succeeds {
    every hour, load in result {
      if start <= hour < start + entered.size {
        read_load(entered[hour - start]) == load
      } else {
        load == (old loads)[hour]
      }
    }
  }

  cells = typed_cells(typed)
  if cells.is_empty() { fail BadLoads { message: "there's no load here" } }
  if cells.size > hours_per_week - start {
    fail BadLoads {
      message: "that's {cells.size} loads, and the week has room for {hours_per_week - start}",
    }
  }

  for i, cell in cells {
    if cell.is_empty() {
      fail BadLoads { message: "there's no load for {hour_name(start + i)}" }
    }

    loads[start + i] = read_load(cell) else fail BadLoads { message: not_a_load(cell) }
  }

  loads
}

const load_heading = "load_kw"

// Reads a load on each line, or CSV with a column headed load_kw. Every row has to be as wide as
// the first, so that 1,200 is refused and not read as two cells. An empty line before the last load
// is a missing reading, unless it's above a heading of several columns.
pub fn from_csv(text: Str) -> Week {
  var reader = csv.reader(text, ','), loads = List<Load>(), column = 0, width = 1
  var previous_row = 0, first_empty_line: Int? = none
  while reader.next() catch e { fail BadLoads { message: "{e}" } } {
    row = reader.row
    is_first = previous_row == 0

    // The reader skips empty lines, but its row number counts them.
    skipped = reader.row_number - previous_row - 1
    previous_row = reader.row_number
    if skipped > 0 and first_empty_line is none { first_empty_line = reader.line - skipped }

    if is_first and row.find_where(cell => cell.trim() == load_heading) is some(at) {
      (column, width) = (at, row.size)
      if width > 1 { first_empty_line = none }
      continue
    }

    if first_empty_line is some(line) and has_load_left(reader, column, width) {
      fail BadLoads { message: "line {line}: there's no load here" }
    }

    if row.size != width {
      wanted = if width == 1 {
        "one number, or a column headed {load_heading}"
      } else {
        "{width} cells"
      }

      fail BadLoads { message: "line {reader.line}: expected {wanted}" }
    }

    load = read_load(row[column])
      else fail BadLoads { message: "line {reader.line}: {not_a_load(row[column])}" }
    loads.push(load)
  }

  if loads.size != hours_per_week {
    fail BadLoads { message: "a week has {hours_per_week} hourly loads, and this has {loads.size}" }
  }

  loads
}

// Returns true if the reader's row, or a later one, has that width and a load in that column.
fn has_load_left(reader: csv.Reader, column: Int, width: Int) -> Bool {
  var ahead = copy reader
  loop {
    if ahead.row.size == width and read_load(ahead.row[column]) is not none { return true }
    if not (ahead.next() catch _ { false }) { return false }
  }
}
