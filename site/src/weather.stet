// The air over a glade. Time is counted in minutes from the midnight before the first day.
import ./strip { Moisture, percent, soaked }

pub const hour = 60
pub const day = 24 * hour

pub data Shower { starts: Int, ends: Int }

// A shower that starts on this day, counted from 1, at this hour.
pub fn Shower.at(day_number: Int, from_hour: Int, minutes: Int) -> Shower {
  starts = (day_number - 1) * day + from_hour * hour
  Shower { starts, ends: starts + minutes }
}

// `sun` and `dew` are the air's moisture in the afternoon and before dawn.
pub data Weather { sun: Moisture, dew: Moisture, showers: List<Shower> }

pub fn Weather.is_raining(self, minute: Int) -> Bool {
  claim result == any shower in @showers { minute >= shower.starts and minute < shower.ends }

  @showers.any(shower => shower.starts <= minute < shower.ends)
}

// How heavy the dew is at each hour of the day, from 0 to 100.
const dew_by_hour = [
  100, 100, 100, 100, 100, 100, 100, 70, 30, 5, 0, 0, 0, 0, 0, 0, 0, 0, 0, 10, 45, 85, 100, 100,
  100,
]

// It's exact on the hour, and changes steadily in between.
pub fn dew_at(minute: Int) -> Int {
  claim 0 <= result <= 100

  (hours, past) = (minute.floor_mod(day) / hour, minute.floor_mod(hour))
  (dew_by_hour[hours] * (hour - past) + dew_by_hour[hours + 1] * past) / hour
}

pub fn Weather.air(self, minute: Int) -> Moisture {
  claim if @is_raining(minute) {
    result == soaked
  } else {
    min(@sun, @dew) <= result <= max(@sun, @dew)
  }

  if @is_raining(minute) { return soaked }
  dew = dew_at(minute)
  (@sun * (100 - dew) + @dew * dew) / 100
}

// Such as "Day 2, 06:30".
pub fn clock_text(minute: Int) -> Text {
  "Day {minute / day + 1}, {(minute % day / hour).zero_pad(2)}:{(minute % hour).zero_pad(2)}"
}

pub fn Weather.describe(self, minute: Int) -> Str {
  if @is_raining(minute) { return "Rain" }
  match minute % day / hour {
    7..=8 => "Drying"
    9..=18 => "Sunshine"
    19..=20 => "Dusk"
    else => if @dew < 95 * percent { "Light dew" } else { "Dew" }
  }
}
