import test_tabs { css, open_tab, wait }
import ../page_steps { finish_season, open_game }

with test_tabs

test "leaving a season that's under way asks first, and then starts afresh" {
  tab = open_game()
  tab.click("Play")
  wait(3s)
  tab.click("New glacier")
  wait(20s)
  tab.click("Keep going")
  expect tab.count(css(".porter")) == 5 and tab.texts(css(".glacier")) == ["Glacier no. 1"]

  tab.click("New glacier")
  tab.click("Abandon")
  wait(2s)
  expect tab.count(css(".porter")) == 0 and tab.is_visible("Lay a line of ladders")
  expect tab.address() != "/?glacier=1"
}

test "a reload asks first, but only if it would throw a season away" {
  tab = open_game()
  tab.reload()
  expect tab.browser_messages().is_empty()

  tab.click("Play")
  wait(1s)
  tab.click("Pause")
  tab.reload()
  expect tab.browser_messages() == ["Leave site?"]
}

test "the address names the glacier, so a reload or a friend gets the same ice" {
  tab = open_tab(each("/", "/?glacier=khumbu", "/?glacier=-9223372036854775808"))
  at_first = tab.screen()
  tab.reload()
  expect tab.screen() == at_first
}

test "a season with no ladders delivers nothing, and doesn't replace a better record" {
  set_time_limit(5m)
  tab = open_game()
  tab.store(:local, "records", `{"best_by_seed":[[1,140]]}`)
  tab.click("Play")
  finish_season(tab)
  expect tab.is_visible("The high camp went hungry.")
  expect tab.texts(css(".results dd")) == ["0 of 150", "0 of 240", "0 of 7"]
  expect tab.texts(css(".glacier")) == ["Glacier no. 1 · your best here is 140"]
  tab.reload()
  expect tab.browser_messages().is_empty()
}
