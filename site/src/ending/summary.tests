import test_tabs { css, role, wait }
import ../page_steps { finish_season, lay_suggested, open_game }

with test_tabs

test "the verdict changes at 100 loads, at 180 and at 240" {
  for (loads, said) in [
    (1, "A thin season. The ice had the better of it."),
    (99, "A thin season. The ice had the better of it."),
    (100, "The high camp got by, and the porters know your name."),
    (179, "The high camp got by, and the porters know your name."),
    (180, "A fine season. They'll ask for you next year."),
    (239, "A fine season. They'll ask for you next year."),
    (240, "A true Keeper of the Icefall."),
  ] {
    expect verdict(loads) == said
  }
}

test "a season ends with its loads, and a time-lapse of its trail" {
  set_time_limit(5m)
  tab = open_game()
  lay_suggested(tab)

  // Nobody mends this route, so it's open for just a day. Of the first 30 porters and their
  // 60 bundles, whoever is still on the map after that never gets through.
  while tab.attribute(css("progress"), "value") != "46" { wait(1s) }
  expect tab.count(css(".porter")) == 30 - 12 and tab.count(css(".porter .bundle")) == 60 - 22
  finish_season(tab)
  expect tab.texts(css(".score")) == ["22 loads delivered"]
  expect tab.texts(css(".results dd")) == ["12 of 150", "24 of 240", "4 of 7"]
  expect tab.texts(css(".days li")).join(" ") == "1 21 0 0 0 0 0 0 0 0"

  expect tab.count(css(".stormy-days")) == 0

  wait(15s)
  expect tab.texts(css(".moment")) == ["Day 10 · 22 loads"]
    and tab.count(css(".latest .trace")) == 0
  expect tab.count(css(".trace")) == 12

  tab.type("Hour of the season", "0")
  expect tab.count(css(".ladder")) == 0 and tab.count(css(".trace")) == 0
  tab.click("Play time-lapse")
  wait(1210ms)
  tab.click("Pause time-lapse")
  expect tab.value("Hour of the season") == "20"
  expect tab.count(css(".ladder")) == 4 and tab.count(css(".latest .trace")) == 1

  // Starting again in the middle of the time-lapse leaves nothing behind but the record.
  tab.click("Play time-lapse")
  tab.click("Try it again")
  wait(1s)
  expect tab.texts(css(".tally dd")) == ["0", "3", "4", "0"] and tab.count(css(".porter")) == 0
  tab.reload()
  expect tab.texts(css(".glacier")) == ["Glacier no. 1 · your best here is 22"]
}

test "a wild season's storms are in its time-lapse, and mark their days" {
  set_time_limit(5m)

  // Snow falls from hours 40, 83 and 225, and gales blow from hours 59, 172 and 192.
  tab = open_game(is_wild: true)
  lay_suggested(tab)
  finish_season(tab)
  expect List.filled_by(10, i => tab.count(css(".stormy-days > :nth-child({i + 1}) > *")))
    == [0, 1, 2, 1, 0, 0, 0, 1, 1, 1]
  for day in [2, 3, 4, 10] { expect tab.is_visible(role(:img, "Snowfall on day {day}")) }
  for day in [3, 8, 9] { expect tab.is_visible(role(:img, "Gale on day {day}")) }

  for (hour, snowfalls, gales) in [(39, 0, 0), (41, 1, 0), (52, 0, 0), (59, 0, 1), (71, 0, 0)] {
    tab.type("Hour of the season", "{hour}")
    expect (tab.count(css(".snowfall")), tab.count(css(".gale"))) == (snowfalls, gales)
    expect tab.count(css(".lying-snow")) == if hour > 40 { tab.count(css(".ladder")) } else { 0 }
  }

  tab.resize(360, 740)
  expect not tab.overflows_horizontally(css("html"))
}

test "with reduced motion, the time-lapse stands at its end until P plays it from the start" {
  set_time_limit(10m)
  tab = open_game(glacier: 42)
  tab.set_reduced_motion(true)
  lay_suggested(tab)
  finish_season(tab)
  expect tab.texts(css(".score")) == ["36 loads delivered"]
  expect tab.texts(css(".verdict")) == ["A thin season. The ice had the better of it."]
  expect tab.value("Hour of the season") == "240" and tab.is_visible("Play time-lapse")
  expect tab.texts(css(".moment")) == ["Day 10 · 36 loads"]

  tab.press("p")
  expect tab.value("Hour of the season") == "0" and tab.is_visible("Pause time-lapse")
  wait(1210ms)
  tab.press("p")
  wait(1s)
  expect tab.value("Hour of the season") == "20" and tab.is_visible("Play time-lapse")
}
