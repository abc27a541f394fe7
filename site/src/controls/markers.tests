import test_tabs { BrowserTab, becomes_true, css, wait }
import ../page_steps { first_marker, lay_suggested, open_game, wait_for_keeper }

with test_tabs

test "pointing at a gap previews a ladder, and a click has the keeper lay it" {
  tab = open_game()
  tab.hover(first_marker(tab, "suggested"))
  expect tab.count(css(".planned")) == 1 and tab.has_text(css(".facts"), "One ladder would span")
  tab.click(first_marker(tab, "suggested"))
  expect tab.texts(css(".turn")) == ["1"] and tab.count(css(".ladder")) == 0
  wait_for_keeper(tab)
  expect tab.count(css(".planned")) == 0 and tab.count(css(".ladder")) == 1
  expect tab.count(css(".keeper .spare")) == 2
}

test "a double click orders one ladder, and the order can be canceled" {
  tab = open_game()
  tab.double_click(first_marker(tab, "suggested"))
  expect tab.texts(css(".turn")) == ["1"]
  tab.click("Cancel the order")
  wait(5s)
  expect tab.count(css(".turn")) == 0 and tab.count(css(".ladder")) == 0
}

test "an order can still be seen and canceled once its gap has grown too wide to be any use" {
  tab = open_game(glacier: 84)
  tab.click(first_marker(tab, "suggested"))
  tab.click("Gap 14–19")
  wait(2s)
  expect tab.texts(css("#gap-14-19 .turn")) == ["2"] and tab.count(css(".planned")) == 2
  tab.click("Gap 14–19")
  expect tab.has_text(css(".facts"), "nobody can cross")
  tab.click("Cancel the order")
  expect tab.texts(css(".turn")) == ["1"]
  expect becomes_true(1s, () => tab.count(css("#gap-14-19")) == 0)
}

test "a ladder can be lashed to a second, and both salvaged" {
  set_time_limit(2m)
  tab = open_game()
  tab.click(first_marker(tab, "suggested"))
  wait_for_keeper(tab)
  tab.click(css(".bridged"))
  tab.click(css(".job-lash"))
  wait_for_keeper(tab)
  expect tab.count(css(".ladder .lashing")) == 1 and tab.count(css(".keeper .spare")) == 1

  tab.click(css(".bridged"))
  expect tab.texts(css(".job b")) == ["Reseat", "Salvage"]
  tab.click(css(".job-salvage"))
  wait_for_keeper(tab)
  expect tab.count(css(".ladder")) == 0 and tab.count(css(".keeper .spare")) == 3
}

test "more ladders can't be ordered than there are" {
  tab = open_game()
  for _ in 0..7 { tab.click(first_marker(tab, "free")) }
  for _ in 0..2 { tab.click(first_marker(tab, "suggested")) }
  expect tab.is_visible("Too few spare ladders. Salvage some first.")
  expect tab.count(css(".turn")) + tab.count(css(".planned .lashing")) == 7
}

test "the suggested line opens a way, and the clock waits while a menu is open" {
  set_time_limit(2m)
  tab = open_game()
  lay_suggested(tab)
  expect tab.count(css(".way")) == 1 and tab.count(css(".porter.waiting")) == 0

  tab.click(first_marker(tab, "bridged"))
  before = tab.attribute(css(".keeper"), "transform")
  wait(2s)
  expect tab.attribute(css(".keeper"), "transform") == before
  tab.press("escape")
  wait(2s)
  expect tab.attribute(css(".keeper"), "transform") != before
}

test "a finger reads about a gap before it orders a ladder" {
  tab = open_game()
  tab.tap(first_marker(tab, "suggested"))
  expect tab.count(css(".turn")) == 0 and tab.has_text(css(".facts"), "One ladder would span")
  tab.tap(css(".job-lay"))
  expect tab.count(css(".turn")) == 1
}

test "a ladder can be laid and reseated from the keyboard" {
  tab = open_game()
  tab.press("tab")
  expect tab.has_text(css(".facts"), "would span")
  tab.press("enter")
  wait_for_keeper(tab)
  expect tab.is_focused(css(".bridged"))
  tab.press("enter")
  tab.press("r")
  tab.press("enter")
  expect tab.texts(css(".bridged .turn")) == ["1"] and tab.is_focused(css(".bridged"))
}

test "a salvage waits until the porter on the ladder has stepped off" {
  set_time_limit(2m)
  tab = open_game()
  lay_suggested(tab)
  wait(5s)
  tab.click(first_marker(tab, "bridged"))
  expect tab.has_text(css(".facts"), "A porter is on it")
  tab.click(css(".job-salvage"))
  tab.set_frame_rate(30)
  expect becomes_true(8s, () => tab.is_visible("The keeper waits for a porter"))
  expect tab.count(css(".ladder")) == 4
  wait_for_keeper(tab)
  expect tab.count(css(".ladder")) == 3
}

test "a ladder that nobody needs is flagged, and so is the top block before it breaks away" {
  set_time_limit(3m)
  tab = open_game()
  lay_suggested(tab)
  expect tab.count(css(".flag")) == 0
  spare = first_marker(tab, "free")
  tab.click(spare)
  wait_for_keeper(tab)
  expect tab.texts(css(".flag")) == ["off route"]
    and tab.has_text(spare.replace("Gap", "Ladder"), "off route")

  // An hour takes a third of a second.
  tab.click("Fast")
  while not tab.is_visible("breaks away in 9 h") { wait(200ms) }
  wait(2600ms)
  expect tab.count(css(".way")) == 1
  wait(1s)
  expect tab.count(css(".way")) == 0
}

test "a click on a glowing dot orders that gap, and not the one beside it" {
  tab = open_game(glacier: 2892)
  tab.resize(1280, 800)
  tab.click("Suggested gap 14–19")
  expect tab.texts(css("#gap-14-19 .turn")) == ["1"]
}

// The markers that are near enough to another for it to reach over part of their dot.
fn crowded_markers(tab: BrowserTab) -> List<Text> {
  markers = List.filled_by(tab.count(css(".marker")), i => css(".marker:nth-child({i + 1})"))
  boxes = markers.map(marker => tab.bounding_box(marker))
  var crowded = List<Text>()
  for index, box in boxes {
    if boxes.count(other => (other.x - box.x).hypot(other.y - box.y) < box.width * 0.6) > 1 {
      crowded.push(css("#{tab.attribute(markers[index], "id") else panic("a marker has an id")}"))
    }
  }

  crowded
}

fn check_dot_is_reached(tab: BrowserTab, marker: Str) {
  width = tab.bounding_box(marker).width
  for (x, y) in [(0.5, 0.5), (0.43, 0.5), (0.57, 0.5), (0.5, 0.43), (0.5, 0.57)] {
    tab.hover(css("h1"))
    tab.point_at(marker, x * width, y * width)
    expect tab.attribute(marker, "aria-describedby") == "gap-facts"
  }
}

test "the pointer finds each dot and ladder, whatever is on the gap beside it" {
  set_time_limit(5m)
  tab = open_game(glacier: each(67, 131, 2888, 2892))
  tab.resize(1280, 800)
  crowded = crowded_markers(tab)
  expect crowded.size >= 2
  for next in crowded {
    for marker in crowded { check_dot_is_reached(tab, marker) }
    tab.click(next)
    wait_for_keeper(tab)
  }

  for marker in crowded { check_dot_is_reached(tab, marker) }
}

test "no dot comes near the words that say when the top block breaks away" {
  set_time_limit(5m)
  tab = open_game(glacier: 42)
  lay_suggested(tab)
  while not tab.is_visible("breaks away in 1 h") { wait(200ms) }
  tab.click("Pause")
  expect tab.count(css(".suggested")) > 0
  for (width, height) in [(1280, 800), (360, 740)] {
    tab.resize(width, height)
    words = tab.bounding_box(css(".break"))
    expect 0.0 <= words.x and words.x + words.width <= F64(width)

    // No dot is more than 7 pixels or a meter from its marker's middle.
    for marker in tab.bounding_boxes(css(".marker")) {
      expect marker.y + marker.height / 2.0 - max(7.0, marker.height / 3.84)
        > words.y + words.height
    }
  }
}
