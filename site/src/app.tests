import test_tabs { BrowserTab, css, open_tab, wait }

with test_tabs

fn first_block(tab: BrowserTab) -> Text {
  tab.attribute(css(".walls + .block"), "transform") else panic("a block has a transform")
}

test "the ice creeps only while the clock runs" {
  tab = open_tab("/?glacier=1")
  at_first = first_block(tab)
  wait(1s)
  expect first_block(tab) == at_first
  tab.click("Play")
  wait(1s)
  expect first_block(tab) != at_first
}
