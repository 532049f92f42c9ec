// Reads the week from a file of loads.
part of week

const load_heading = "load_kw"

// Reads a load on each line, or CSV with a column headed load_kw.
pub fn from_csv(text: Str) -> Week {
  layout = Layout.of(text)
  var rows = Rows { reader: csv.reader(text, ',') }, loads = List<Load>()
  while rows.next() {
    if missing_reading(rows, layout) is some(line) {
      fail BadLoads { message: "line {line}: there's no load here" }
    }

    is_heading = layout.has_heading and rows.is_at_first()
    if not is_heading { loads.push(layout.load_in(rows.reader)) }
  }

  if loads.size != hours_per_week {
    fail BadLoads { message: "a week has {hours_per_week} hourly loads, and this has {loads.size}" }
  }

  loads
}

// How many cells each row has, and which of them is the load.
data Layout { has_heading: Bool = false, width: Size = 1, column: Size = 0 }

// Goes by the first row. If that isn't valid CSV, reading the rows will say so.
fn Layout.of(text: Str) -> Layout {
  var reader = csv.reader(text, ',')
  has_row = reader.next() catch _ { false }
  if has_row and reader.row.find_where(cell => cell.trim() == load_heading) is some(column) {
    return Layout { has_heading: true, width: reader.row.size, column }
  }

  Layout {}
}

// Every row has to have the same width, so that 1,200 is refused and not read as two cells.
fn Layout.load_in(self, reader: csv.Reader) -> Load {
  if reader.row.size != @width {
    wanted = if @width == 1 {
      "one number, or a column headed {load_heading}"
    } else {
      "{@width} cells"
    }

    fail BadLoads { message: "line {reader.line}: expected {wanted}" }
  }

  cell = reader.row[@column]
  read_load(cell) else fail BadLoads { message: "line {reader.line}: {not_a_load(cell)}" }
}

// The reader skips empty lines, but its row numbers count them. So the number of the row before
// tells how many there were.
data Rows { reader: csv.Reader, previous_number: Size = 0, count: Size = 0 }

fn Rows.next(edit self) -> Bool {
  if @count > 0 { @previous_number = @reader.row_number }
  @count += 1
  @reader.next() catch e { fail BadLoads { message: "{e}" } }
}

fn Rows.is_at_first(self) -> Bool { @count == 1 }

// Returns the first of the empty lines just above the current row, if it's a missing reading. An
// empty line is one if a load comes anywhere below it, unless it's above a heading of several
// columns.
fn missing_reading(rows: Rows, layout: Layout) -> Int? {
  empty_lines = rows.reader.row_number - rows.previous_number - 1
  is_above_wide_heading = rows.is_at_first() and layout.width > 1
  if empty_lines == 0 or is_above_wide_heading { return none }
  if has_load_left(rows.reader, layout) { rows.reader.line - empty_lines } else { none }
}

// Returns true if the reader's row, or a later one, has a load.
fn has_load_left(reader: csv.Reader, layout: Layout) -> Bool {
  var ahead = copy reader
  loop {
    row = ahead.row
    if row.size == layout.width and read_load(row[layout.column]) is not none { return true }
    if not (ahead.next() catch _ { false }) { return false }
  }
}
