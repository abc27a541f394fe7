import test_tabs { BrowserTab, css, open_tab, wait }
import ../page_steps { finish_season, lay_suggested, open_game, wait_until }

with test_tabs

fn chosen(tab: BrowserTab) -> List<Text> { tab.texts(css(".choice [aria-pressed=true]")) }

test "an address that names a glacier is fair unless it says wild, and any other is wild" {
  (address, weather) = each(
    ("/?glacier=12", "Fair weather"),
    ("/?glacier=12&weather=nonsense", "Fair weather"),
    ("/?glacier=12&weather=wild", "Wild weather"),
    ("/", "Wild weather"),
    ("/?glacier=khumbu", "Wild weather"),
    ("/?weather=fair", "Wild weather"),
  )
  tab = open_tab(address)
  expect chosen(tab) == [weather]
  expect tab.address().ends_with("&weather=wild") == (weather == "Wild weather")
  tab.reload()
  expect chosen(tab) == [weather]
}

test "the weather is chosen on the same ice, kept for a new glacier, and fixed once play starts" {
  tab = open_game(glacier: 12)
  ice = tab.attribute(css(".walls + .block"), "transform")
  tab.click("Wild weather")
  expect tab.address() == "/?glacier=12&weather=wild"
  expect tab.attribute(css(".walls + .block"), "transform") == ice
  tab.click("New glacier")
  expect chosen(tab) == ["Wild weather"] and tab.address() != "/?glacier=12&weather=wild"

  tab.click("Fair weather")
  tab.click("New glacier")
  expect chosen(tab) == ["Fair weather"] and not tab.address().contains("weather")
  tab.click("Play")
  wait(1s)
  expect chosen(tab).is_empty()
}

test "a best from before there was weather is fair, and a wild season keeps its own" {
  set_time_limit(5m)
  tab = open_game(glacier: 12)
  tab.store(:local, "records", `{"best_by_seed":[[12,200]]}`)
  for address in ["/?glacier=12", "/?glacier=12&weather=nonsense"] {
    tab.visit(address)
    expect tab.texts(css(".glacier")) == ["Glacier no. 12 · your best here is 200"]
  }

  tab.visit("/?glacier=12&weather=wild")
  expect tab.texts(css(".glacier")) == ["Glacier no. 12 in wild weather"]
  tab.click("Play")
  finish_season(tab)
  tab.click("Try it again")
  expect chosen(tab) == ["Wild weather"]
  expect tab.texts(css(".glacier")) == ["Glacier no. 12 in wild weather · your best here is 0"]
  tab.click("Fair weather")
  expect tab.texts(css(".glacier")) == ["Glacier no. 12 · your best here is 200"]
  expect tab.stored(:local, "records") == `{"best_by_seed":[[12,200]]}`
}

// What the forecast says a little after the hour.
fn forecast_in(hour: Int, tab: BrowserTab) -> List<Text> {
  wait_until(hour, tab)
  wait(200ms)
  tab.texts(css(".forecast li"))
}

test "the forecast counts down to each storm from a day ahead, and then to its end" {
  set_time_limit(5m)

  // Here snow falls from hour 40, and a gale blows from hour 59, whatever is ordered.
  tab = open_game(is_wild: true)
  if each(false, true) { lay_suggested(tab) } else { tab.click("Play") }
  expect forecast_in(15, tab) == ["No storm in the next day"]
  expect forecast_in(16, tab) == ["Snowfall starts in 23 h"]
  expect forecast_in(39, tab) == ["Snowfall starts in <1 h", "Gale starts in 19 h"]
  expect forecast_in(40, tab) == ["Snowfall ends in 11 h", "Gale starts in 18 h"]
  expect forecast_in(52, tab) == ["Gale starts in 6 h"]
}

test "a fair season has no forecast" {
  tab = open_game()
  tab.click("Play")
  wait(1s)
  expect tab.count(css(".forecast")) == 0
}

test "the help explains the weather, and opens at its top on a phone" {
  tab = open_game()
  tab.resize(360, 740)
  tab.click("How to play")
  expect tab.bounding_box(css("dialog h2")).y > 0.0
  for fact in ["12 hours each", "24 hours ahead", "15 kg", "only sag 15 cm", "keeps 30 cm"] {
    expect tab.has_text(css("dialog"), fact)
  }
}
