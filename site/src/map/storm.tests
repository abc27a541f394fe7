import test_tabs { BrowserTab, css, wait }
import ../page_steps { open_game, wait_until }

with test_tabs

fn storms_at(hour: Int, tab: BrowserTab) -> (Int, Int) {
  wait_until(hour, tab)
  (tab.count(css(".valley .snowfall")), tab.count(css(".valley .gale")))
}

test "the map shows snow and wind just while they last, and they stop with the clock" {
  set_time_limit(2m)

  // Snow falls from hour 40 to 52, and a gale blows from 59 to 71.
  tab = open_game(is_wild: true)
  tab.press("f")
  tab.press("p")
  expect [39, 40, 51, 52, 58, 59].map(hour => storms_at(hour, tab))
    == [(0, 0), (1, 0), (1, 0), (0, 0), (0, 0), (0, 1)]

  at_first = tab.attribute(css(".sheet"), "transform")
  wait(1s)
  tab.press("p")
  paused = tab.attribute(css(".sheet"), "transform")
  wait(1s)
  expect paused != at_first and tab.attribute(css(".sheet"), "transform") == paused
  tab.press("p")
  expect [70, 71].map(hour => storms_at(hour, tab)) == [(0, 1), (0, 0)]
}
