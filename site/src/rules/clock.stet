// Time in a weekend, which runs from the start of Friday to the end of Sunday.

pub const minutes_per_day = 24 * 60
pub const weekend_minutes = 3 * minutes_per_day
pub const last_minute = weekend_minutes - 1

pub type Minute = Int where 0 <= it <= last_minute

pub table Day | label: Str | short: Str {
  friday      | "Friday"   | "Fri"
  saturday    | "Saturday" | "Sat"
  sunday      | "Sunday"   | "Sun"
}

pub fn day_of(minute: Minute) -> Day { Day.all[minute / minutes_per_day] }

pub fn time_of_day(minute: Minute) -> Text {
  "{(minute / 60 % 24).zero_pad(2)}:{(minute % 60).zero_pad(2)}"
}

pub fn time_text(minute: Minute) -> Text { "{day_of(minute).short} {time_of_day(minute)}" }

expect time_text(0) == "Fri 00:00"
expect time_text(minutes_per_day + 9 * 60 + 5) == "Sat 09:05"
expect time_text(last_minute) == "Sun 23:59"
