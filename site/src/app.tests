import test_tabs { BoundingBox, BrowserTab, css, open_tab, wait }
import ./page_steps { first_marker, open_game, wait_for_keeper }

with test_tabs

fn first_block(tab: BrowserTab) -> Text {
  tab.attribute(css(".walls + .block"), "transform") else panic("a block has a transform")
}

test "the ice creeps only while the clock runs" {
  tab = open_tab("/?glacier=1")
  at_first = first_block(tab)
  wait(1s)
  expect first_block(tab) == at_first
  tab.click("Play")
  wait(1s)
  expect first_block(tab) != at_first
}

test "the map says Paused only once a season has been stopped, and the help stops the clock too" {
  tab = open_game(glacier: 42)
  expect not tab.is_visible("Paused")
  tab.press("p")
  wait(1s)
  tab.press("p")
  expect tab.texts(css(".stage .paused")) == ["Paused"]

  tab.press("p")
  tab.press("?")
  expect tab.texts(css("dialog h2")) == ["How to play"] and tab.count(css(".paused")) == 0
  wait(4s)
  expect tab.attribute(css("progress"), "value") == "0"
}

test "with no ladders laid, the first line of porters waits at base camp" {
  tab = open_tab("/?glacier=1")
  expect tab.count(css(".keeper .spare")) == 3 and tab.count(css(".store .spare")) == 4
  tab.click("Play")
  wait(4s)
  expect tab.count(css(".porter.waiting")) == 5 and tab.count(css(".porter .bundle")) == 9
}

test "a player who is told to click the glowing gaps has some to click" {
  set_time_limit(2m)
  tab = open_tab("/?glacier={each(7934, 18779, 22614, 36240, 57287)}")
  expect tab.has_text(css(".advice"), "Click the glowing gaps")
  expect tab.count(css(".suggested")) > 0
}

test "the page fits a phone, either way up" {
  tab = open_tab(each("/?glacier=1", "/?glacier=1&weather=wild"))
  (width, height) = each((360, 740), (740, 360))
  tab.resize(width, height)
  expect not tab.overflows_horizontally(css("html"))
  expect tab.bounding_box(css(".board")).width == 360.0
}

test "random clicks and keys break nothing, and lose count of no ladder" {
  set_time_limit(5m)
  tab = open_tab(each("/?glacier=1", "/?glacier=1&weather=wild"))
  tab.set_frame_rate(5)
  tab.run_random_steps(60)
  expect tab.texts(css(".tally dd")).sum(count => count.to_int() else panic("it's a number")) == 7
}

test "the glowing gaps can be ordered as Tab visits them, and then open a way" {
  set_time_limit(2m)
  tab = open_game(glacier: 4706)
  glowing = tab.count(css(".suggested"))
  for _ in 0..tab.count(css(".marker")) {
    tab.press("tab")
    if tab.count(css(".suggested:focus")) == 1 { tab.press("enter") }
  }

  expect tab.count(css(".turn")) == glowing
  wait_for_keeper(tab)
  expect tab.count(css(".ladder")) == glowing and tab.count(css(".way")) == 1
}

// The names of the glowing dots, from the bottom of the map up.
fn glowing_dots(tab: BrowserTab) -> List<Text> {
  markers = List.filled_by(tab.count(css(".marker")), i => css(".marker:nth-child({i + 1})"))
  names = markers.map(marker => tab.name_of(marker)).filter(name => name.starts_with("Suggested"))
  names.sorted_by(name => -tab.bounding_box(name).y.to_int_clamped(0, 800))
}

// Returns the hour at which the page first shows these words. It then waits as a player would.
fn hour_of_reading(said: Str, tab: BrowserTab) -> Text? {
  while not tab.is_visible(said) { wait(200ms) }
  hour = tab.attribute(css("progress"), "value")
  wait(2s)
  hour
}

test "the first season in README.md goes as it says" {
  set_time_limit(5m)
  tab = open_game(glacier: 42)
  dots = glowing_dots(tab)
  expect dots == ["7–13", "12–13", "12–18", "18–23", "23–28"].map(gap => "Suggested gap {gap}")
  tab.click(dots[0])
  wait(1s)
  tab.press("p")
  for dot in dots[1..] { tab.click(dot) }
  tab.press("p")
  expect hour_of_reading("The way is open", tab) == "10" and tab.count(css(".ladder")) == 5

  expect hour_of_reading("The top block is breaking away", tab) == "30"
  expect glowing_dots(tab) == ["Suggested gap 27–28"]
  tab.click("Suggested gap 27–28")

  expect hour_of_reading("loose in 11 h", tab) == "42"
  expect tab.has_text("Ladder 7–13", "loose in") and tab.count(css(".way")) == 1
  tab.click("Ladder 7–13")
  expect tab.has_text(css(".facts"), "Sinks into the rubble")
  tab.click(css(".job-collect"))
  wait(4s)
  expect tab.texts(css(".tally dd")) == ["5", "0", "2", "0"]
}

test "the map can be played on in a small, wide window" {
  set_time_limit(5m)
  (width, height) = each((412, 380), (360, 330), (427, 267), (568, 320), (320, 568))
  tab = open_game(glacier: 42)
  tab.resize(width, height)
  expect tab.bounding_box(css(".board")).width >= 300.0

  // A click fails if its target is covered, or can't be scrolled to.
  for control in ["Wild weather", "Fair weather", "How to play", "Back to the ice"] {
    tab.click(control)
    expect not tab.overflows_horizontally(css("html"))
  }

  while tab.count(css(".suggested")) > 0 { tab.click(first_marker(tab, "suggested")) }
  expect tab.count(css(".turn")) == 5
  for control in ["Pause", "Fast", "New glacier"] {
    tab.click(control)
    expect not tab.overflows_horizontally(css("html"))
  }
}

test "a desktop's window and an upright phone keep their layouts" {
  tab = open_game(glacier: 42)
  tab.resize(1280, 800)
  expect tab.bounding_box(css(".board"))
    == BoundingBox { x: 64.0, y: 0.0, width: 800.0, height: 800.0 }
  expect tab.bounding_box(css("aside")).x == 928.0
  tab.resize(390, 800)
  board = tab.bounding_box(css(".board"))
  expect (board.x, board.width, board.height) == (0.0, 390.0, 390.0)
  expect tab.bounding_box(css("aside")).y == board.y + 390.0
}

test "in a small window, a finger can order each glowing gap from its menu" {
  set_time_limit(5m)
  (width, height) = each((360, 330), (427, 267), (568, 320))
  tab = open_game(glacier: 42)
  tab.resize(width, height)
  while tab.count(css(".suggested")) > 0 {
    tab.tap(first_marker(tab, "suggested"))
    menu = tab.bounding_box(css("[role=menu]"))
    expect menu.x >= 0.0 and menu.x + menu.width <= F64(width)
    expect not tab.overflows_horizontally(css("[role=menu]"))
    tab.tap(css(".job-lay"))

    // The next gap may be just where the choice was, and an instant tap would count as a double.
    wait(600ms)
  }

  expect tab.count(css(".turn")) + tab.count(css(".ladder")) == 5
}

fn check_layout(width: Int, height: Int, tab: BrowserTab) {
  tab.resize(width, height)
  (board, stage) = (tab.bounding_box(css(".board")), tab.bounding_box(css(".stage")))
  expect board.width >= 300.0 and board.x >= 0.0 and board.x + board.width <= F64(width)

  // None of the map is cut off or covered, and nothing scrolls sideways.
  expect board.y >= stage.y and board.y + board.height <= stage.y + stage.height
  expect not board.overlaps(tab.bounding_box(css("aside")))
  expect not tab.overflows_horizontally(css("html"))
    and not tab.overflows_horizontally(css("aside"))
}

test "in any window from 320 pixels wide, the map is at least 300, and nothing scrolls sideways" {
  set_time_limit(10m)
  tab = open_game(glacier: 42, is_wild: true)
  for width in List.filled_by(20, step => 320 + 20 * step) + [619, 1280, 2560] {
    for height in [100, 267, 320, 380, 568, 800] { check_layout(width, height, tab) }
  }
}
