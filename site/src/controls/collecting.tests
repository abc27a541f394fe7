// Having a ladder collected, from its menu. On glacier 42, the line has five ladders. The bottom
// one comes loose in the 55th hour, and would be lost in the 71st.
import test_tabs { BrowserTab, css, wait }
import ../page_steps {
  hurry_until, lay_and_leave, open_game, wait_for_keeper, wait_half_an_hour, wait_until,
}

with test_tabs

// The ladders whose menus offer a collection.
fn offering(tab: BrowserTab) -> List<Text> {
  markers = List.filled_by(tab.count(css(".marker")), i => css(".marker:nth-child({i + 1})"))
  ladders = markers.map(marker => tab.name_of(marker)).filter(name => name.starts_with("Ladder"))
  expect ladders.size == 5
  ladders.filter(ladder => {
    tab.click(ladder)
    is_offered = tab.texts(css(".job b")).has("Have it collected")
    tab.press("escape")
    is_offered
  })
}

fn choose(item: Str, ladder: Str, tab: BrowserTab) {
  tab.click(ladder)
  tab.click(item)
}

test "only a ladder with an end on the moraine offers it, and is stored two hours later" {
  set_time_limit(5m)
  tab = lay_and_leave(42, 20)
  expect offering(tab).is_empty()
  hurry_until(40, tab)
  expect offering(tab) == ["Ladder 7–13"]

  hurry_until(60, tab)
  expect tab.texts(css(".tally dd")) == ["5", "1", "1", "0"]
  choose(css(".job-collect"), "Ladder 7–13", tab)
  expect tab.texts(css("#gap-7-13 .flag")) == ["lost in 10 h · being collected"]
  wait_until(61, tab)
  expect tab.count(css(".ladder")) == 5 and tab.count(css(".turn")) == 0
  expect tab.texts(css(".tally dd")) == ["5", "1", "1", "0"]
  expect tab.is_visible("The keeper awaits orders")

  // The marker goes with the ladder, and doesn't wait for the next half hour.
  while tab.count(css(".ladder")) == 5 { wait(200ms) }
  expect tab.attribute(css("progress"), "value") == "62" and tab.count(css(".bridged")) == 4
  expect tab.texts(css(".tally dd")) == ["4", "1", "2", "0"]
    and tab.count(css(".store .spare")) == 2
}

test "a collection can be canceled or asked for again, and swaps places with the keeper's order" {
  set_time_limit(5m)
  tab = lay_and_leave(42, 56)
  flag = css("#gap-7-13 .flag")
  choose(css(".job-collect"), "Ladder 7–13", tab)
  tab.click("Ladder 7–13")
  expect tab.texts(css(".job-collect small")) == ["Asking again starts a fresh 2 h"]
  tab.click("Cancel the order")
  expect tab.texts(flag) == ["lost in 14 h"]
  wait_until(59, tab)

  choose(css(".job-salvage"), "Ladder 7–13", tab)
  tab.click("Suggested gap 28–33")
  expect tab.texts(css("#gap-28-33 .turn")) == ["2"]
  choose(css(".job-collect"), "Ladder 7–13", tab)
  expect tab.texts(css(".turn")) == ["1"] and tab.texts(css("#gap-28-33 .turn")) == ["1"]
  expect tab.texts(flag) == ["lost in 11 h · being collected"]

  choose(css(".job-salvage"), "Ladder 7–13", tab)
  expect tab.texts(flag) == ["lost in 11 h"] and tab.texts(css("#gap-7-13 .turn")) == ["2"]
  wait_until(62, tab)
  expect tab.count(css("#gap-7-13.bridged")) == 1
  wait_for_keeper(tab)
  expect tab.count(css("#gap-7-13.bridged")) == 0 and tab.texts(css(".tally .lost dd")) == ["0"]
}

test "a collection outlasts the orders that are given and canceled at other gaps" {
  set_time_limit(5m)
  tab = lay_and_leave(31, 48)
  choose(css(".job-collect"), "Ladder 8–14", tab)
  for gap in ["9–14", "14–19"] { tab.click("Suggested gap {gap}") }
  choose("Cancel the order", css("#gap-9-14"), tab)
  wait_until(49, tab)
  expect tab.has_text(css("#gap-8-14 .flag"), "being collected")
  wait_until(51, tab)
  expect tab.count(css("#gap-8-14.bridged")) == 0
  expect tab.texts(css(".tally dd")) == ["4", "0", "2", "1"]
}

test "a message says that a collection was dropped, if the glacier takes the ladder first" {
  set_time_limit(5m)
  tab = lay_and_leave(42, 69)
  expect ask_for("Ladder 7–13", tab) == "It would be lost before base camp could take it"
  wait_until(72, tab)
  expect tab.is_visible("The collection was dropped. That ladder has gone.")
  expect tab.texts(css(".tally dd")) == ["4", "1", "1", "1"]
}

test "the help explains collecting" {
  tab = open_game()
  tab.click("How to play")
  for fact in ["Have it collected", "an end on the moraine", "2 hours", "a gale to end"] {
    expect tab.has_text(css("dialog"), fact)
  }
}

fn is_on_screen(target: Str, width: Int, height: Int, tab: BrowserTab) -> Bool {
  box = tab.bounding_box(target)
  box.x >= 0.0
    and box.x + box.width <= F64(width)
    and box.y >= 0.0
    and box.y + box.height <= F64(height)
}

test "the fullest menu fits a phone either way up, and needs no scrolling on an upright one" {
  set_time_limit(5m)

  // Snow has fallen, and a gale blows from hour 59 to 71.
  tab = lay_and_leave(1, 60, is_wild: true)
  tab.click("Pause")
  for (width, height) in [(360, 740), (740, 360), (320, 568)] {
    tab.resize(width, height)
    choose(css(".job-collect"), "Ladder 7–12", tab)
    tab.click("Ladder 7–12")
    expect tab.count(css("[role=menuitem]")) == 6 and not tab.overflows_horizontally(css("html"))
    expect is_on_screen(css("[role=menu]"), width, height, tab)
    if width < height {
      expect [css(".facts"), "Cancel the order"].all(it => is_on_screen(it, width, height, tab))
    }

    tab.click("Cancel the order")
    expect not tab.has_text(css(".markers"), "being collected")
  }
}

test "the longest flag stays on a phone's map" {
  set_time_limit(5m)

  // This ladder is a little to the right of the middle.
  tab = lay_and_leave(20, 37)
  tab.click("Pause")
  choose(css(".job-collect"), "Ladder 8–13", tab)
  tab.resize(360, 740)
  expect tab.texts(css("#gap-8-13 .flag")) == ["loose in 11 h · being collected"]
  expect is_on_screen(css("#gap-8-13 .flag"), 360, 740, tab)
}

// Returns what the choice said.
fn ask_for(ladder: Str, tab: BrowserTab) -> Text {
  tab.click(ladder)
  promise = tab.texts(css(".job-collect small")).join(" ")
  tab.click(css(".job-collect"))
  promise
}

test "the menu promises two hours if base camp would come before the gale" {
  set_time_limit(5m)

  // A gale blows from hour 57 to 69, and the ladder would be lost at about hour 62.
  tab = lay_and_leave(23, 53, is_wild: true)
  expect ask_for("Ladder 7–13", tab) == "Base camp takes 2 h to come for it"
  wait_until(56, tab)
  expect tab.count(css("#gap-7-13.bridged")) == 0 and tab.texts(css(".tally .lost dd")) == ["0"]
}

test "the menu says when a ladder would be lost while base camp waits out a gale" {
  set_time_limit(5m)
  tab = lay_and_leave(23, 55, is_wild: true)
  wait_half_an_hour()
  expect ask_for("Ladder 7–13", tab) == "It would be lost before base camp could take it"
  expect ask_for("Ladder 7–13", tab)
    == "If you ask again, it would be lost before base camp could take it"
  wait_until(63, tab)
  expect tab.is_visible("The collection was dropped. That ladder has gone.")
  expect tab.texts(css(".tally .lost dd")) == ["1"]
}

test "the menu gives the real wait when a gale would delay base camp" {
  set_time_limit(5m)

  // A gale blows from hour 59 to 71.
  tab = lay_and_leave(1, 60, is_wild: true)
  wait_half_an_hour()
  expect ask_for("Ladder 7–12", tab) == "Base camp would wait for the gale, and take it in 10 h"
  expect ask_for("Ladder 7–12", tab)
    == "If you ask again, base camp would wait for the gale, and take it in 10 h"
  wait_until(70, tab)
  expect tab.count(css("#gap-7-12.bridged")) == 1
  wait_until(72, tab)
  expect tab.count(css("#gap-7-12.bridged")) == 0 and tab.texts(css(".tally .lost dd")) == ["0"]
}

test "the menu says when the season would end before base camp came" {
  set_time_limit(10m)
  tab = open_game(glacier: 42)
  tab.click("Play")
  hurry_until(228, tab)
  tab.click(css("#gap-16-22"))
  wait_until(237, tab)
  tab.click("Ladder 16–22")
  expect tab.texts(css(".job-collect small")) == ["Base camp takes 2 h to come for it"]
  tab.press("escape")

  wait_until(239, tab)
  expect ask_for("Ladder 16–22", tab) == "The season would end before base camp could take it"
  expect ask_for("Ladder 16–22", tab)
    == "If you ask again, the season would end before base camp could take it"
}
