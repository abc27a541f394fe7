import test_tabs { css, wait }
import ../page_steps { first_marker, lay_suggested, open_game, wait_for_keeper }

with test_tabs

test "with no way up, the porters wait and then turn back" {
  set_time_limit(2m)
  tab = open_game()
  expect tab.texts(css(".passage")) == ["no way up", "no way up", "no way up"]
  tab.press("f")
  tab.press("p")

  // At three hours a second, six lines of five have come by now.
  wait(15s)
  expect tab.texts(css(".day")) == ["Day 2 of 10"]
  expect tab.texts(css(".passage")) == ["8 waiting", "8 waiting", "8 waiting"]
  expect tab.texts(css(".turned-back")) == ["6 turned back"]
  expect tab.texts(css(".score")) == ["0 loads delivered"] and tab.is_visible("There's no way up")
}

test "the tally follows a ladder from the keeper's back to the ice, until it's lost" {
  set_time_limit(2m)
  tab = open_game()
  expect tab.texts(css(".tally dt")) == ["placed", "carried", "stored", "lost"]
  expect tab.texts(css(".tally dd")) == ["0", "3", "4", "0"]
  tab.click(first_marker(tab, "suggested"))
  wait_for_keeper(tab)
  expect tab.texts(css(".tally dd")) == ["1", "2", "4", "0"]

  tab.click("Fast")
  while tab.count(css(".flag")) == 0 { wait(200ms) }
  expect tab.texts(css(".flag")) == ["loose in 11 h"]
  wait(4400ms)
  expect tab.count(css(".ladder.loose")) == 1 and tab.is_visible("A ladder is loose")
  wait(5400ms)
  expect tab.texts(css(".tally dd")) == ["0", "2", "4", "1"] and tab.count(css(".ladder")) == 0
  expect tab.is_visible("The glacier has taken 1 ladder.")
}

test "the score counts the bundles that have left the map" {
  set_time_limit(2m)
  tab = open_game()
  lay_suggested(tab)
  expect tab.texts(css(".passage")) == ["way open", "way open", "way open"]
  while not tab.is_visible("Day 2 of 10") { wait(1s) }
  wait(3s)

  // Four lines have come, and their twenty porters brought 39 bundles.
  delivered = 39 - tab.count(css(".porter .bundle"))
  expect delivered > 3 and tab.texts(css(".score")) == ["{delivered} loads delivered"]
}

test "the clock stands still while the instructions are open" {
  tab = open_game()
  tab.click("Play")
  tab.click("How to play")
  wait(3s)
  expect tab.count(css(".porter")) == 0
  tab.click("Back to the ice")
  wait(3s)
  expect tab.count(css(".porter")) == 5
}
