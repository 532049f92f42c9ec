// A week of hourly heat loads, from midnight on Monday.
import ./chiller { max_kw }

pub const day_names = ["Mon", "Tue", "Wed", "Thu", "Fri", "Sat", "Sun"]
pub const hours_per_day = 24
pub const hours_per_week = 168

// Heat, in whole kW.
pub type Load = Int where 0 <= it <= max_kw
pub type HourOfWeek = Int where 0 <= it < hours_per_week
pub type Week = List<Load> where it.size == hours_per_week, "a week has 168 hourly loads"

pub fn idle() -> Week { List.filled(hours_per_week, Load(0)) }

pub fn peak(loads: Week) -> Load { loads.max() else panic("a week isn't empty") }

pub fn hour_name(hour: HourOfWeek) -> Text {
  "{day_names[hour / hours_per_day]} {(hour % hours_per_day).zero_pad(2)}:00"
}

expect hour_name(0) == "Mon 00:00" and hour_name(167) == "Sun 23:00"
