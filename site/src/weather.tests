const showery = Weather { sun: 10 * percent, dew: 90 * percent, showers: [Shower.at(2, 15, 30)] }

expect showery.air(13 * hour) == 10 * percent
expect showery.air(day + 3 * hour) == 90 * percent
expect showery.air(7 * hour + 30) == 50 * percent

test "it rains from a shower's first minute until its end, and soaks the air" {
  starts = day + 15 * hour
  expect [-1, 0, 29, 30].map(late => showery.is_raining(starts + late))
    == [false, true, true, false]
  expect showery.air(starts) == soaked and showery.describe(starts) == "Rain"
  expect not showery.is_raining(starts + day)
}

test "the air stays between sun and dew when it isn't raining" (minute: u32) {
  expect showery.is_raining(minute) or showery.sun <= showery.air(minute) <= showery.dew
}

expect clock_text(day + 6 * hour + 5) == "Day 2, 06:05"

expect [3, 8, 12, 20, 23].map(at => showery.describe(at * hour))
  == ["Light dew", "Drying", "Sunshine", "Dusk", "Light dew"]
