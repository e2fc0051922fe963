// What the page tests share.
import json
import test_tabs { BrowserTab, css, open_blank_tab, open_tab }
import ./audio/player { Order }
import ./rules/kits { Kit }
import ./rules/score { seconds_per_step }
import ./rules/song { Song, Tempo }
import ./speaker { Monitor }

// The worker's player never moves in a page test. This one takes the same orders, and keeps time by
// how often it's asked, which is every 30 ms.
pub type Metronome { step: F64 = 0.0, tempo: Tempo = 120 }

pub fn Metronome.new() -> Metronome { Metronome {} }

pub Metronome is Monitor {
  fn position_after(edit self, orders: List<Order>, reported: F64) -> Monitor.position_after {
    @step += 0.03 / seconds_per_step(@tempo)
    for order in orders {
      if order is :start(score, _, _) | :swap(score) { @tempo = score.tempo }
      if order is :start(_, _, _) { @step = reported }
    }

    :ok(@step)
  }
}

pub fn orders_given() -> List<Order> {
  Monitor.position_after.calls.flat_map(call => call.args.orders)
}

pub data Device { width: Int, height: Int, has_touch: Bool }

// Opens the page in a browser that has this text as its saved song.
pub fn open_with_text(text: Str, address: Str = "/", device: Device? = none) -> BrowserTab {
  tab = open_blank_tab()
  if device is some(it) {
    if it.has_touch { tab.add_touch_screen() }
    tab.resize(it.width, it.height)
    tab.set_frame_rate(20)
  }

  tab.store(:local, "song", text)
  tab.visit(address)
  tab
}

pub fn open_with(song: Song, device: Device? = none) -> BrowserTab {
  open_with_text(json.encode(song), device: device)
}

// The opening song with a title of its own, so that the page asks before it's replaced.
pub fn mine() -> Song { Song { ..Kit.synth_pop.song(), title: "Mine" } }

pub fn open_mine(width: Int, height: Int, has_touch: Bool = false) -> BrowserTab {
  open_with(mine(), device: Device { width, height, has_touch })
}

// Shares a tab's song, and opens the link in a friend's browser.
pub fn open_shared(tab: BrowserTab) -> BrowserTab {
  tab.click("Share")
  (_, some(fragment)) = (tab.copied() else "").cut('#') else panic("no link was copied")
  open_tab("/#{fragment}", browser: "friend")
}

// Types in a field, and hands the text in.
pub fn enter(tab: BrowserTab, field: Str, text: Str) {
  tab.type(field, text)
  tab.press("enter")
}

pub fn is_playing(tab: BrowserTab) -> Bool { tab.count(css(".record.spinning")) == 1 }

pub fn clock(tab: BrowserTab) -> Text { tab.texts(css("#clock")).join("") }

pub fn saved_song(tab: BrowserTab) -> Song {
  json.decode<Song>(tab.stored(:local, "song") else panic("no song is saved"))
}

// The measured chart position of each week, such as "71 55 1".
pub fn positions(tab: BrowserTab) -> Text { tab.texts(css(".position")).join(" ") }

// Each lane as it's drawn, with a "#" for a week that has a clip. The last lane is the fills.
pub fn lanes(tab: BrowserTab) -> List<Text> {
  weeks = tab.count(css(".position"))
  List.filled_by(tab.count(css(".lane")), lane => {
    List
      .filled_by(weeks, week => {
        clip = css(".lane:nth-child({lane + 1}) .cell:nth-child({week + 1}) > *")
        if tab.count(clip) == 1 { "#" } else { "." }
      })
      .join("")
  })
}

// The element for a week of the loop in this slot. Weeks count from 1 here, as they do on the page.
pub fn mark_cell(slot: Int, week: Int) -> Text { css("#mark-{slot}-{week - 1}") }

// A loop's marks as they're drawn, with "P" for a pin and "x" for one that keeps it out. One
// that's set aside is a "!".
pub fn marks(tab: BrowserTab, slot: Int) -> Text {
  List
    .filled_by(tab.count(css(".position")), week => {
      classes = tab.attribute(mark_cell(slot, week + 1), "class") else ""
      if classes.contains("set-aside") { return "!" }
      if classes.contains("pinned") {
        "P"
      } else if classes.contains("kept-out") {
        "x"
      } else {
        "."
      }
    })
    .join("")
}

// The names of the loops that have a clip in a week.
pub fn lineup(tab: BrowserTab, week: Int) -> List<Text> {
  tab.texts(css(".lane:has(.cell:nth-child({week}) > .clip) .name"))
}

// The hooks whose "Not before the peak" is ticked. It opens each hook in the editor to find out.
pub fn ticks(tab: BrowserTab) -> List<Text> {
  tab.texts(css(".lane.role-hook button")).filter(name => {
    tab.click("Edit {name}")
    tab.is_visible("Not before the peak") and tab.is_checked("Not before the peak")
  })
}
