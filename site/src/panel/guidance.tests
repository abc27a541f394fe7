// What the glowing gaps, the flags and the advice say together, once a route has been left to
// decay.
import test_tabs { BrowserTab, css, wait }
import ../player { open_game }

with test_tabs

fn lay_and_hurry(glacier: Int, gaps: [(Int, Int)]) -> BrowserTab {
  tab = open_game(glacier: glacier)
  for (first, second) in gaps { tab.click(css("#gap-{first}-{second}")) }
  tab.hover(css("h1"))
  tab.click("Fast")
  tab
}

fn wait_until(hour: Int, tab: BrowserTab) {
  while tab.attribute(css("progress"), "value") != "{hour}" { wait(200ms) }
}

test "the advice says when too few ladders are left, and when to salvage first" {
  set_time_limit(5m)
  tab = lay_and_hurry(20, [(8, 13), (13, 18), (18, 24), (24, 29)])
  wait_until(80, tab)
  expect tab.texts(css(".tally .lost dd")) == ["3"] and tab.count(css(".suggested")) == 0
  expect tab.has_text(css(".advice"), "Too few ladders are left for any line just now.")

  wait_until(90, tab)
  expect tab.texts(css(".tally dd")) == ["2", "0", "2", "3"] and tab.count(css(".suggested")) == 4
  expect tab.has_text(css(".advice"), "Salvage the flagged ladders first")
  for ladder in ["Ladder 13–18", "Ladder 24–29"] { expect tab.has_text(ladder, "salvage") }
}

test "the advice says when the ice leaves no line, and the season goes on" {
  set_time_limit(5m)
  tab = lay_and_hurry(97, [(5, 6), (6, 12), (12, 18), (18, 24), (24, 29)])
  wait_until(102, tab)
  expect tab.count(css(".suggested")) == 0
  expect tab.has_text(css(".advice"), "The ice leaves no line just now.")
  wait_until(103, tab)
  expect tab.count(css(".suggested")) > 0
}
