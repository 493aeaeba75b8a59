// The air over a glade. Time is counted in minutes from the midnight before the first day.
import ./strip { Moisture, percent, soaked }

pub const hour = 60
pub const day = 24 * hour

pub data Shower { starts: Int, ends: Int }

// A shower that starts on this day, counted from 1, at this hour.
pub fn Shower.at(day_number: Int, from_hour: Int, minutes: Int) -> Shower {
  starts = (day_number - 1) * day + from_hour * hour
  Shower { starts, ends: starts + minutes }
}

pub fn Shower.minutes(self) -> Int { @ends - @starts }

pub const night_count = 5

// `sun` is the air's moisture in the afternoon, and `dews` has it before each night's dawn. The
// showers are in any order, and may overlap.
pub data Weather { sun: Moisture, dews: [Moisture; night_count], showers: List<Shower> }

// A night's share of the time runs from noon to noon, when there's no dew. The first and the last
// have all the time before and after them too.
pub fn Weather.nights_dew(self, minute: Int) -> Moisture {
  claim every night, dew in @dews {
    if 12 * hour <= minute - night * day < 36 * hour { result == dew }
  }

  @dews[(minute - 12 * hour).floor_div(day).clamp(0, night_count - 1)]
}

pub fn Weather.is_raining(self, minute: Int) -> Bool {
  claim result == any shower in @showers { minute >= shower.starts and minute < shower.ends }

  @showers.any(shower => shower.starts <= minute < shower.ends)
}

spec fn falls_in(showers: [Shower], minute: Int) -> Bool {
  any shower in showers { shower.starts <= minute < shower.ends }
}

// The unbroken spells of rain, in order. Showers that overlap or touch are one spell.
pub fn Weather.spells(self) -> List<Shower> {
  claim every at in 1..result.size { result[at - 1].ends < result[at].starts }
  claim every minute: Int { falls_in(result, minute) == falls_in(@showers, minute) }

  var spells = List<Shower>()
  in_order = @showers.sorted_by(it => it.starts)
  for done, shower in in_order {
    invariant every minute: Int {
      falls_in(spells, minute) == falls_in(in_order[..done], minute)
    }

    invariant every spell in spells {
      every later in in_order[done..] { spell.starts <= later.starts }
    }

    if spells.last() is some(last) and shower.starts <= last.ends {
      spells[spells.size - 1].ends = max(last.ends, shower.ends)
    } else {
      spells.push(shower)
    }
  }

  spells
}

// What the advice calls "the rain". In a tie, it's the latest.
pub fn Weather.longest_spell(self) -> Shower? {
  claim (result is none) == @spells().is_empty()
  claim if result is some(rain) {
    @spells().has(rain) and every other in @spells() {
      other.minutes() < rain.minutes()
        or (other.minutes() == rain.minutes() and other.starts <= rain.starts)
    }
  }

  @spells().max_by(spell => (spell.minutes(), spell.starts))
}

// How heavy the dew is at each hour of the day, from 0 to 100.
const dew_by_hour = [
  100, 100, 100, 100, 100, 100, 100, 70, 30, 5, 0, 0, 0, 0, 0, 0, 0, 0, 0, 10, 45, 85, 100, 100,
  100,
]

// It's exact on the hour, and changes steadily in between.
pub fn dew_at(minute: Int) -> Int {
  claim 0 <= result <= 100

  (hours, past) = (minute.floor_mod(day) / hour, minute.floor_mod(hour))
  (dew_by_hour[hours] * (hour - past) + dew_by_hour[hours + 1] * past) / hour
}

pub fn Weather.air(self, minute: Int) -> Moisture {
  claim if @is_raining(minute) {
    result == soaked
  } else {
    min(@sun, @nights_dew(minute)) <= result <= max(@sun, @nights_dew(minute))
  }

  if @is_raining(minute) { return soaked }
  dew = dew_at(minute)
  (@sun * (100 - dew) + @nights_dew(minute) * dew) / 100
}

// Such as "Day 2, 06:30".
pub fn clock_text(minute: Int) -> Text { "Day {minute / day + 1}, {time_text(minute)}" }

pub fn time_text(minute: Int) -> Text {
  "{(minute % day / hour).zero_pad(2)}:{(minute % hour).zero_pad(2)}"
}

// The minutes since midnight, from a time such as "6:30".
pub fn read_time(text: Str) -> Int? {
  (before, some(after)) = text.trim().cut(':') else return none
  (hours, minutes) = (try before.parse_digits(10), try after.parse_digits(10))
  if hours < 24 and minutes < hour and after.size == 2 { hours * hour + minutes } else { none }
}

pub fn Weather.describe(self, minute: Int) -> Str {
  if @is_raining(minute) { return "Rain" }
  match minute % day / hour {
    7..=8 => "Drying"
    9..=18 => "Sunshine"
    19..=20 => "Dusk"
    else => describe_night(@nights_dew(minute))
  }
}

pub fn describe_night(dew: Moisture) -> Str {
  if dew <= 40 * percent { return "Dry night" }
  if dew < 95 * percent { "Light dew" } else { "Dew" }
}
