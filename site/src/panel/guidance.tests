// What the glowing gaps, the flags and the advice say together, once a route has been left to
// decay.
import test_tabs { css, wait }
import ../page_steps {
  first_marker, follow_scout_until, hurry_until, lay_and_leave, lay_suggested, open_game,
  wait_for_keeper, wait_until,
}

with test_tabs

test "the advice says when too few ladders are left, and when to salvage first" {
  set_time_limit(5m)
  tab = lay_and_leave(20, 50)
  expect tab.texts(css("#gap-8-13 .flag")) == ["lost in 14 h · salvage"]
  expect tab.is_visible("A ladder is loose")

  hurry_until(80, tab)
  expect tab.texts(css(".tally .lost dd")) == ["3"] and tab.count(css(".suggested")) == 0
  expect tab.has_text(css(".advice"), "Too few ladders are left for any line just now.")

  hurry_until(90, tab)
  expect tab.texts(css(".tally dd")) == ["2", "0", "2", "3"] and tab.count(css(".suggested")) == 4
  expect tab.has_text(css(".advice"), "Salvage first")
  for ladder in ["Ladder 13–18", "Ladder 24–29"] { expect tab.has_text(ladder, "salvage") }
}

test "the advice says when the ice leaves no line, and the season goes on" {
  set_time_limit(5m)
  tab = lay_and_leave(97, 70)
  expect tab.texts(css("#gap-6-12 .flag")) == ["loose in 5 h · reseat"]

  hurry_until(102, tab)
  expect tab.count(css(".suggested")) == 0
  expect tab.has_text(css(".advice"), "The ice leaves no line just now.")
  wait_until(103, tab)
  expect tab.count(css(".suggested")) > 0
}

test "a slack ladder is flagged to be reseated, and no gap glows" {
  set_time_limit(2m)
  tab = open_game(glacier: 88)
  lay_suggested(tab)
  wait_until(21, tab)
  expect tab.texts(css(".passage"))[..2] == ["way open", "way open"]
  expect tab.texts(css("#gap-12-17 .flag")) == ["sagging · reseat"] and tab.count(css(".flag")) == 1
  expect tab.count(css(".suggested")) == 0

  tab.click("Ladder 12–17")
  tab.click(css(".job-reseat"))
  wait_for_keeper(tab)
  expect tab.count(css(".flag")) == 0
}

test "ladders that are laid on glowing gaps ahead of time aren't flagged as off route" {
  set_time_limit(2m)
  tab = open_game(glacier: 12)
  lay_suggested(tab)
  while tab.count(css(".suggested")) == 0 { wait(200ms) }
  lay_suggested(tab)
  expect tab.count(css(".ladder")) > 4 and tab.count(css(".way")) == 1
  expect not tab.has_text(css(".markers"), "off route")
    and not tab.has_text(css(".advice"), "off the route")
}

test "a collection stands in for the scout's salvage, on the flag and in the advice" {
  set_time_limit(5m)
  tab = lay_and_leave(20, 50)
  tab.click("Ladder 8–13")
  tab.click(css(".job-collect"))
  expect tab.texts(css("#gap-8-13 .flag")) == ["lost in 14 h · being collected"]
  tab.click("Ladder 8–13")
  tab.click("Cancel the order")
  expect tab.texts(css("#gap-8-13 .flag")) == ["lost in 14 h · salvage"]

  hurry_until(90, tab)
  tab.click("Pause")
  for ladder in ["Ladder 13–18", "Ladder 24–29"] {
    tab.click(ladder)
    tab.click(css(".job-salvage"))
  }

  while tab.count(css(".suggested")) > 0 { tab.click(first_marker(tab, "suggested")) }
  tab.click("Ladder 13–18")
  tab.click(css(".job-collect"))
  expect tab.count(css(".turn")) == 5 and tab.is_visible("The keeper is on it")
  tab.click("Ladder 13–18")
  tab.click("Cancel the order")
  expect tab.has_text(css(".advice"), "Salvage first")
}

test "a porter who is cut off is flagged and named in the advice, until a ladder frees them" {
  set_time_limit(5m)
  tab = open_game(glacier: 39)
  follow_scout_until(100, tab)
  expect tab.texts(css(".passage")) == ["1 waiting", "way open", "way open"]
  expect tab.texts(css(".advice strong")) == ["Porters are cut off"]
  expect tab.has_text(css(".advice"), "Bridge their block to the route")
  expect tab.texts(css(".flag")) == ["1 cut off"] and tab.count(css(".suggested")) == 0

  tab.click("Gap 28–29")
  wait_until(103, tab)
  expect tab.texts(css(".passage")) == ["way open", "way open", "way open"]
  expect not tab.has_text(css(".markers"), "cut off") and not tab.is_visible("Porters are cut off")
}

test "while the line waits for a collection, the advice and a refusal say so" {
  set_time_limit(5m)

  // The way is shut, and the line needs one ladder more than the three that are spare.
  tab = lay_and_leave(31, 48)
  tab.click("Ladder 8–14")
  tab.click(css(".job-collect"))
  expect tab.has_text(css(".advice"), "Base camp is bringing ladders")
  for gap in ["9–14", "14–19", "30–36"] { tab.click("Suggested gap {gap}") }
  expect tab.texts(css(".turn")) == ["1", "2"] and tab.count(css("#gap-30-36 .turn")) == 0
  expect tab.is_visible("Base camp is bringing the ladders for that. Wait for them.")
  expect tab.has_text(css(".advice"), "Base camp is bringing ladders")
  wait_until(51, tab)
  expect tab.has_text(css(".advice"), "Bridge the glowing gaps")
}

test "once the salvage is ordered, the advice goes on to the glowing gaps" {
  set_time_limit(5m)
  tab = lay_and_leave(31, 48)
  expect tab.has_text(css(".advice"), "Salvage first") and tab.has_text("Ladder 8–14", "salvage")
  tab.click("Ladder 8–14")
  tab.click(css(".job-salvage"))
  expect tab.has_text(css(".advice"), "Bridge the glowing gaps")
}
