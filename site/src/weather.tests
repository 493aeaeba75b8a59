const showery = Weather {
  sun: 10 * percent,
  dews: [90 * percent; 5],
  showers: [Shower.at(2, 15, 30)],
}

expect showery.air(13 * hour) == 10 * percent
expect showery.air(day + 3 * hour) == 90 * percent
expect showery.air(7 * hour + 30) == 50 * percent

test "it rains from a shower's first minute until its end, and soaks the air" {
  starts = day + 15 * hour
  expect [-1, 0, 29, 30].map(late => showery.is_raining(starts + late))
    == [false, true, true, false]
  expect showery.air(starts) == soaked and showery.describe(starts) == "Rain"
  expect not showery.is_raining(starts + day)
}

test "the air stays between sun and dew when it isn't raining" (minute: u32) {
  expect showery.is_raining(minute) or showery.sun <= showery.air(minute) <= 90 * percent
}

expect clock_text(day + 6 * hour + 5) == "Day 2, 06:05"
expect read_time(" 6:05") == 365 and read_time("23:59") == day - 1
expect ["", "14", "24:00", "14:60", "14:5", "-1:00"].all(text => read_time(text) is none)

expect [3, 8, 12, 20, 23].map(at => showery.describe(at * hour))
  == ["Light dew", "Drying", "Sunshine", "Dusk", "Light dew"]

const changeable = Weather {
  sun: 5 * percent,
  dews: [100 * percent, 5 * percent, 40 * percent, 41 * percent, 70 * percent],
  showers: [],
}

test "each night has its own dew from dusk until morning, and the afternoons are all alike" {
  (night, dew, word) = each(
    (0, 100, "Dew"),
    (1, 5, "Dry night"),
    (2, 40, "Dry night"),
    (3, 41, "Light dew"),
    (4, 70, "Light dew"),
  )
  for at in [22, 24, 30].map(hours => night * day + hours * hour) {
    expect changeable.air(at) == dew * percent and changeable.describe(at) == word
  }

  expect [17, 34].all(hours => changeable.air(night * day + hours * hour) == 5 * percent)
}

test "the spells are the runs of rainy minutes, however the showers overlap" (
  times: List<(u8, u8)>,
) {
  showers = times.map(((at, length)) => Shower { starts: Int(at), ends: Int(at) + length % 24 + 1 })
  weather = Weather { ..changeable, showers }
  var runs = List<Shower>(), starts = 0
  for minute in 0..300 {
    (was_wet, is_wet) = (weather.is_raining(minute - 1), weather.is_raining(minute))
    if is_wet and not was_wet { starts = minute }
    if was_wet and not is_wet { runs.push(Shower { starts, ends: minute }) }
  }

  expect weather.spells() == runs
}
