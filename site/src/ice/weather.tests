import ./ice_fixtures { one_storm }

// The snowfall lasts from tick 1200 to 1680, and the gale from 1920 to 2400.
const stormy = Weather {
  storms: [Storm { kind: :snowfall, hour: 30 }, Storm { kind: :gale, hour: 48 }],
}

test "a wild season has three snowfalls and three gales, well apart" (seed: Int) {
  storms = Weather.of(:wild, seed).storms
  expect storms.size == 6 and storms.count(storm => storm.kind == :gale) == 3
  expect storms[0].hour >= 30 and storms[5].hour + 12 <= 240
  for i in 1..6 { expect storms[i - 1].hour + 12 + 6 <= storms[i].hour }
  expect Weather.of(:wild, seed).storms == storms and Weather.of(:fair, seed).storms.is_empty()
}

test "glaciers differ in the order of their storms, and use the whole season" {
  seasons = List.filled_by(500, seed => Weather.of(:wild, seed).storms)
  expect Set.of(seasons.map(storms => storms.map(storm => storm.kind))).size == 20
  expect seasons.map(storms => storms[0].hour).min() == 30
  expect seasons.map(storms => storms[5].hour).max() == 228
}

expect [1919, 1920, 2399, 2400].map(tick => stormy.has(:gale, tick)) == [false, true, true, false]
expect not stormy.has(:gale, 1200) and not stormy.has(:snowfall, 1920)

expect [239, 240, 959, 960, 1679, 1680, 2399, 2400].map(tick => stormy.forecast(tick).size)
  == [0, 1, 1, 2, 2, 1, 1, 0]

expect [1200, 1239, 1240, 1679, 1680, 9600].map(tick => stormy.snow_between(0, tick))
  == [0, 0, 15, 165, 180, 180]

expect stormy.snow_between(1239, 1240) == 15 and stormy.snow_between(1240, 1279) == 0

// A storm that starts or ends just as a day does isn't in the day beside it.
expect [1, 2, 3, 4].map(day => stormy.on_day(day).size) == [0, 1, 1, 0]
expect [1, 2].map(day => one_storm(:gale, 12).on_day(day).size) == [1, 0]
expect [1, 2].map(day => one_storm(:gale, 13).on_day(day).size) == [1, 1]
