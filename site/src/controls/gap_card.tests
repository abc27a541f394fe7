// What the cards and the menus say.
import test_tabs { BrowserTab, css }
import ../page_steps {
  lay_and_leave, lay_suggested, open_game, wait_for_keeper, wait_half_an_hour, wait_until,
}

with test_tabs

fn open_menu_at(hour: Int, ladder: Str, tab: BrowserTab) {
  wait_until(hour, tab)
  tab.click(ladder)
}

test "a job that the ice rules out says why, and can't be chosen" {
  set_time_limit(5m)
  tab = lay_and_leave(42, 40)
  expect tab.texts(css(".advice strong")) == ["The top block is breaking away"]
  tab.click("Ladder 7–13")
  expect tab.texts(css(".facts p"))[0] == "Sinks into the rubble in 14 h · bears everyone"
  for job in [".job-reseat", ".job-lash"] {
    expect tab.texts(css("{job} small")) == ["It wouldn't rest on ice at both ends."]
    expect tab.is_disabled(css(job))
  }

  expect tab.is_enabled(css(".job-salvage"))
}

test "a loose ladder's menu counts down to its loss, and says that a sweep wouldn't save it" {
  set_time_limit(5m)
  tab = lay_and_leave(23, 53, is_wild: true)
  tab.click("Ladder 7–13")
  expect tab.texts(css(".facts > *")) == ["One ladder, loose", "Lost in 8 h", "180 kg of snow"]
  expect tab.texts(css(".job-sweep small")) == ["It would still be loose"]
  expect tab.texts(css(".job-salvage small")) == ["Take it up, to use somewhere else"]
}

test "in a gale, a menu says that only a sweep is done, and what the ladder would then bear" {
  set_time_limit(5m)
  tab = lay_and_leave(1, 60, is_wild: true)
  wait_half_an_hour()
  tab.click("Ladder 7–12")
  expect tab.has_text(css(".facts"), "Only a sweep is done before the gale ends.")
  expect tab.texts(css(".sag")) == ["32 cm", "34 cm", "37 cm"]
  expect tab.texts(css(".job-sweep .in-gale")) == ["In a gale: light packs only"]
}

test "a card says what a ladder would bear in a gale, from a day ahead until it's over" {
  set_time_limit(5m)

  // A gale blows from hour 32 to hour 44.
  tab = open_game(glacier: 173, is_wild: true)
  tab.hover("Suggested gap 18–24")
  expect tab.has_text(css(".facts"), "would span") and tab.count(css(".in-gale")) == 0
  lay_suggested(tab)
  open_menu_at(28, "Ladder 18–24", tab)
  expect tab.has_text(css(".facts"), "· bears everyone") and tab.has_text(css(".facts"), "is 30 cm")
  expect tab.texts(css(".facts .in-gale")) == ["In a gale: no heavy packs"]
  expect tab.texts(css(".job-reseat .in-gale")) == ["In a gale: bears everyone"]
  expect tab.texts(css(".job b")) == ["Reseat", "Lash on a second", "Salvage"]
  tab.press("escape")

  // It spans 3.17 meters, with 35 millimeters of slack.
  open_menu_at(32, "Ladder 18–24", tab)
  expect tab.texts(css(".sag")) == ["13 cm", "16 cm", "19 cm"] and tab.count(css(".over")) == 2
  expect tab.has_text(css(".facts"), "The limit is 15 cm")
  expect tab.is_visible("The gale shuts the way")
  tab.click(css(".job-reseat"))
  wait_until(43, tab)
  expect tab.texts(css(".turn")) == ["1"] and tab.is_visible("The keeper waits out the gale")

  wait_for_keeper(tab)
  tab.click("Ladder 18–24")
  expect tab.has_text(css(".facts"), "The limit is 30 cm")
}

test "a card gives a ladder's snow, and a sweep that its flag asks for clears it" {
  set_time_limit(5m)

  // Snow falls from hour 31 to hour 43. This ladder then spans 2.85 meters, with 34 millimeters of
  // slack.
  tab = open_game(glacier: 5, is_wild: true)
  lay_suggested(tab)
  wait_until(43, tab)
  expect tab.texts(css("#gap-17-22 .flag")) == ["sagging · sweep"]
  expect tab.is_visible("Snow weighs a ladder down") and tab.count(css(".lying-snow")) == 4
  tab.hover("Ladder 17–22")
  expect tab.texts(css(".facts .snow")) == ["180 kg of snow · sags up to 34 of 30 cm"]
  tab.click("Ladder 17–22")
  expect tab.texts(css(".facts .snow")) == ["180 kg of snow"] and tab.count(css(".in-gale")) == 0
  expect tab.texts(css(".sag")) == ["29 cm", "32 cm", "34 cm"]
  expect tab.has_text(css(".job-sweep"), "bears everyone")

  tab.click(css(".job-sweep"))
  wait_for_keeper(tab)
  expect tab.count(css("#gap-17-22 .flag")) == 0 and tab.count(css(".lying-snow")) == 3
  tab.click("Ladder 17–22")
  expect tab.texts(css(".facts .snow")) == ["No snow"] and tab.count(css(".job-sweep")) == 0
}

test "a menu of all four jobs, and a forecast of two storms, fit a phone either way up" {
  set_time_limit(5m)

  // Snow falls from hour 40 to 52, and a gale blows from 59 to 71.
  tab = lay_and_leave(1, 45, is_wild: true)
  tab.click("Pause")
  expect tab.count(css(".forecast li")) == 2
  for (width, height) in [(360, 740), (740, 360)] {
    tab.resize(width, height)
    expect not tab.overflows_horizontally(css("html"))
    expect not tab.overflows_horizontally(css(".forecast"))
    tab.click("Ladder 24–30")
    expect tab.count(css(".job")) == 4 and tab.count(css(".in-gale")) == 4
    menu = tab.bounding_box(css("[role=menu]"))
    expect menu.x >= 0.0 and menu.x + menu.width <= F64(width)
    expect menu.y >= 0.0 and menu.y + menu.height <= F64(height)
    tab.click(css(".job-salvage"))
    tab.click("Ladder 24–30")
    tab.click("Cancel the order")
  }
}
