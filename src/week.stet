// A week of hourly heat loads, from midnight on Monday.
part week_csv

import csv
import ./chiller { max_kw }

pub const day_names = ["Mon", "Tue", "Wed", "Thu", "Fri", "Sat", "Sun"]
pub const hours_per_day = 24
pub const hours_per_week = 168

// Heat, in whole kW.
pub type Load = Int where 0 <= it <= max_kw
pub type HourOfWeek = Int where 0 <= it < hours_per_week
pub type Week = List<Load> where it.size == hours_per_week, "a week has 168 hourly loads"

pub fn idle() -> Week { List.filled(hours_per_week, Load(0)) }

pub fn peak(loads: Week) -> Load { loads.max() else panic("a week isn't empty") }

pub fn hour_name(hour: HourOfWeek) -> Text {
  "{day_names[hour / hours_per_day]} {(hour % hours_per_day).zero_pad(2)}:00"
}

pub data BadLoads { message: Text }

// A fraction is rounded up, so that a plant is never judged against less than its real load.
fn read_load(text: Str) -> Load? {
  number = try text.trim().to_float()
  if not (0.0 <= number <= F64(max_kw)) { return none }
  number.ceil().to_int(0, max_kw)
}

fn not_a_load(text: Str) -> Text { "\"{text}\" isn't a load from 0 to {max_kw} kW" }

// One space, tab or line break parts each cell from the next. This writes each of them as a space.
pub fn with_spaces(typed: Str) -> Text {
  typed.replace("\r\n", " ").split_in(ascii_set("\t\r\n")).join(" ")
}

// Returns a cell for each hour that the text covers. The last one isn't empty, but others may be.
pub fn typed_cells(typed: Str) -> List<Text> {
  if typed.is_blank() { return [] }
  with_spaces(typed.trim_end()).split(' ').map(cell => Text(cell))
}

// Returns the week with the typed loads put in, one for each hour from `start` on.
pub fn with_typed(take loads: Week, start: HourOfWeek, typed: Str) -> Week {
  // **Loads.** Each cell's load lands in the hour that its place gives it, and no other hour
  // changes.
  spec entered = typed_cells(typed)
  claim succeeds
    == (1 <= entered.size <= hours_per_week - start
      and every cell in entered { not cell.is_empty() and read_load(cell) is not none })
  claim if succeeds {
    every hour, load in result {
      if start <= hour < start + entered.size {
        read_load(entered[hour - start]) == load
      } else {
        load == (old loads)[hour]
      }
    }
  }

  cells = typed_cells(typed)
  if cells.is_empty() { fail BadLoads { message: "there's no load here" } }
  if cells.size > hours_per_week - start {
    fail BadLoads {
      message: "that's {cells.size} loads, and the week has room for {hours_per_week - start}",
    }
  }

  for i, cell in cells {
    if cell.is_empty() {
      fail BadLoads { message: "there's no load for {hour_name(start + i)}" }
    }

    loads[start + i] = read_load(cell) else fail BadLoads { message: not_a_load(cell) }
  }

  loads
}
