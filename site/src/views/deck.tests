import test_tabs { BrowserTab, css, open_tab }
import ../pages { mark_cell, open_with }
import ../rules/samples { quintet }

with test_tabs

fn news(tab: BrowserTab) -> Text { tab.texts(css("#headline, #news")).join(". ") }

test "the news tells who enters and leaves in each week" {
  tab = open_with(quintet([30, 46, 96, 65]))
  tab.set_frame_rate(5)
  expect news(tab) == "Week 1: new entry at No. 71. In: Pad."
  tab.click("Play from week 2")
  expect news(tab) == "Week 2: up 16 to No. 55. In: Root. Here comes a fill!"
  tab.click("Play from week 4")
  expect news(tab) == "Week 4: down 35 to No. 36. Out: Chorus."
}

test "the headline says when the song holds its place, leaves the chart and enters it again" {
  set_time_limit(120s)
  tab = open_tab("/")
  tab.set_frame_rate(5)
  for label in ["Play from week 3", "Pause"] { tab.click(label) }
  expect tab.texts(css("#headline")) == ["Week 3: holding at No. 68"]
  tab.click("Keep out")
  for slot in 0..8 { tab.click(mark_cell(slot, 3)) }
  expect tab.texts(css("#headline")) == ["Week 3: off the chart"]
  tab.click("Play from week 4")
  expect tab.texts(css("#headline")) == ["Week 4: new entry at No. 52"]
}
