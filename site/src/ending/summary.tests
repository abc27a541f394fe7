import test_tabs { css, wait }
import ../player { finish_season, lay_suggested, open_game }

with test_tabs

test "a season ends with its loads, and a time-lapse of its trail" {
  set_time_limit(5m)
  tab = open_game()
  lay_suggested(tab)

  // Nobody mends this route, so it's open for just a day. Of the first 30 porters and their
  // 60 bundles, whoever is still on the map after that never gets through.
  while tab.attribute(css("progress"), "value") != "46" { wait(1s) }
  expect tab.count(css(".porter")) == 30 - 12 and tab.count(css(".porter .bundle")) == 60 - 22
  finish_season(tab)
  expect tab.texts(css(".score")) == ["22 loads delivered"]
  expect tab.texts(css(".results dd")) == ["12 of 150", "24 of 240", "4 of 7"]
  expect tab.texts(css(".days li")).join(" ") == "1 21 0 0 0 0 0 0 0 0"

  wait(15s)
  expect tab.texts(css(".moment")) == ["Day 10 · 22 loads"]
    and tab.count(css(".latest .trace")) == 0
  expect tab.count(css(".trace")) == 12

  tab.type("Hour of the season", "0")
  expect tab.count(css(".ladder")) == 0 and tab.count(css(".trace")) == 0
  tab.click("Play time-lapse")
  wait(1210ms)
  tab.click("Pause time-lapse")
  expect tab.value("Hour of the season") == "20"
  expect tab.count(css(".ladder")) == 4 and tab.count(css(".latest .trace")) == 1

  // Starting again in the middle of the time-lapse leaves nothing behind but the record.
  tab.click("Play time-lapse")
  tab.click("Try it again")
  wait(1s)
  expect tab.texts(css(".tally dd")) == ["0", "3", "4", "0"] and tab.count(css(".porter")) == 0
  tab.reload()
  expect tab.texts(css(".glacier")) == ["Glacier no. 1 · your best here is 22"]
}
