// What the page tests share.
import json
import test_tabs { BrowserTab, css, open_blank_tab }
import ./rules/song { Song }

pub fn open_with(song: Song) -> BrowserTab {
  tab = open_blank_tab()
  tab.store(:local, "song", json.encode(song))
  tab.visit("/")
  tab
}

// The measured chart position of each week, such as "71 55 1".
pub fn positions(tab: BrowserTab) -> Text { tab.texts(css(".position")).join(" ") }

// Each lane as it's drawn, with a "#" for a week that has a clip. The last lane is the fills.
pub fn lanes(tab: BrowserTab) -> List<Text> {
  weeks = tab.count(css(".position"))
  List.filled_by(tab.count(css(".lane")), lane => {
    List
      .filled_by(weeks, week => {
        clip = css(".lane:nth-child({lane + 1}) .cell:nth-child({week + 1}) > *")
        if tab.count(clip) == 1 { "#" } else { "." }
      })
      .join("")
  })
}

// Presses on the chart at one point and level, and drags to another without letting go.
pub fn drag_line(tab: BrowserTab, from: (Int, Int), to: (Int, Int)) {
  tab.point_at(css("#curve"), F64(from.0), F64(100 - from.1))
  tab.pointer_down()
  tab.point_at(css("#curve"), F64(to.0), F64(100 - to.1))
}
