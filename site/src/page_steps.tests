// Steps that the page tests share.
import test_tabs { BrowserTab, css, open_tab, wait }

pub fn open_game(glacier: Int = 1, is_wild: Bool = false) -> BrowserTab {
  tab = open_tab("/?glacier={glacier}{if is_wild { "&weather=wild" } else { "" }}")
  tab.set_frame_rate(5)
  tab
}

// The name of the first marker that has this class.
pub fn first_marker(tab: BrowserTab, kind: Str) -> Text {
  tab.name_of(css(".marker.{kind}:not(.marker.{kind} ~ *)"))
}

// Orders every ladder that's suggested, and waits until they're laid.
pub fn lay_suggested(tab: BrowserTab) {
  while tab.count(css(".suggested")) > 0 { tab.click(first_marker(tab, "suggested")) }
  wait_for_keeper(tab)
}

pub fn wait_for_keeper(tab: BrowserTab) {
  while tab.count(css(".turn")) > 0 { wait(200ms) }
}

pub fn wait_until(hour: Int, tab: BrowserTab) {
  while tab.attribute(css("progress"), "value") != "{hour}" { wait(200ms) }
}

// Gets to the same place as wait_until, in a quarter of the frames.
pub fn hurry_until(hour: Int, tab: BrowserTab) {
  tab.click("Fast")
  wait_until(hour - 1, tab)
  tab.click("Fast")
  wait_until(hour, tab)
}

// Orders the glowing gaps at the start, as Tab visits them, and nothing else until `hour` begins.
pub fn lay_and_leave(glacier: Int, hour: Int, is_wild: Bool = false) -> BrowserTab {
  tab = open_game(glacier: glacier, is_wild: is_wild)
  lay_suggested(tab)
  hurry_until(hour, tab)
  tab
}

// At the usual speed, this gets from the start of an hour to about its middle.
pub fn wait_half_an_hour() { wait(600ms) }

// Lets a season that's under way run to its end.
pub fn finish_season(tab: BrowserTab) {
  tab.click("Fast")
  while not tab.is_visible("The season is over") { wait(1s) }
}

// Each hour that the keeper is free, this orders all that the flags and the glowing gaps say. It
// starts the season, and stops as `hour` begins.
pub fn follow_scout_until(hour: Int, tab: BrowserTab) {
  tab.click("Fast")
  for next in 1..=hour {
    if tab.count(css(".turn")) == 0 { order_as_scout_says(tab) }
    wait_until(next, tab)
  }

  tab.click("Fast")
}

fn order_as_scout_says(tab: BrowserTab) {
  for job in ["salvage", "sweep", "reseat", "lash"] {
    if tab.count(css(".flag"), showing: job) == 0 { continue }
    for i in 0..tab.count(css(".marker")) {
      marker = css(".marker:nth-child({i + 1})")
      if not tab.has_text(marker, job) { continue }
      tab.click(marker)
      tab.click(css(".job-{job}"))
    }
  }

  while tab.count(css(".suggested")) > 0 { tab.click(first_marker(tab, "suggested")) }
}
