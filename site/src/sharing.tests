import test_tabs { BrowserTab, css, open_tab }
import ./pages { clock, enter, lanes, marks, open_shared, open_with, positions, ticks }
import ./rules/samples { quintet, shuffle }

with test_tabs

test "a friend who opens a link gets the same track, and keeps their changes to it" {
  tab = open_with(quintet([30, 46, 65, 96]))
  friend = open_shared(tab)
  expect friend.value("Title") == "Quintet" and lanes(friend) == lanes(tab)
  enter(friend, "Title", "Remix")
  friend.reload()
  expect friend.value("Title") == "Remix" and friend.count(css("dialog")) == 0
}

test "a link replaces someone's own song only if they agree" {
  tab = open_with(quintet([30, 96]))
  tab.visit("/#song={link.pack(Kit.house.song())}")
  (answer, title) = each(("Cancel", "Quintet"), ("Replace", "Warehouse Sunrise"))
  tab.click(answer)
  expect tab.value("Title") == title
}

test "a broken link leaves the song alone" {
  tab = open_with(quintet([30, 96]))
  tab.visit("/#song=AAAA")
  expect tab.has_text(css(".toast"), "can't be read") and tab.value("Title") == "Quintet"
}

test "a new kit stops the old song, and Undo brings that back" {
  tab = open_tab("/")
  tab.click("Play from week 16")
  tab.click("New")
  tab.click("Bedroom soul loops")
  expect tab.is_visible("Play") and clock(tab) == "Bar 1 of 48 · 0:00 / 2:17"
  tab.click("Undo")
  expect tab.value("Title") == "Midnight Request Line"
}

test "the swing is saved and shared, a new kit has none, and Undo brings it back" {
  set_time_limit(120s)
  tab = open_with(shuffle(:off))
  tab.type("Swing", "Light")
  tab.reload()
  expect tab.value("Swing") == "light"
  friend = open_shared(tab)
  expect friend.value("Swing") == "light"
  for label in ["New", "House loops", "Replace"] { tab.click(label) }
  expect tab.value("Title") == "Warehouse Sunrise" and tab.value("Swing") == "off"
  tab.click("Undo")
  expect tab.value("Title") == "Untitled" and tab.value("Swing") == "light"
}

// An earlier version of the page wrote these. Don't write them afresh, as people still have them.
const opening_text: Str = embed "golden/opening.json"
const opening_link: Str = embed "golden/opening.link"
const variation_link: Str = embed "golden/variation.link"
const ticked_text: Str = embed "golden/ticked.json"
const ticked_link: Str = embed "golden/ticked.link"
const marked_text: Str = embed "golden/marked.json"
const marked_link: Str = embed "golden/marked.link"

// Puts an old song in place of the tab's own, from its saved text or from its link.
fn bring_back(tab: BrowserTab, text: Str, fragment: Str, is_linked: Bool) {
  if is_linked {
    tab.visit("/#{fragment}")
    tab.click("Replace")
  } else {
    tab.store(:local, "song", text)
    tab.reload()
  }
}

test "a song that an earlier version saved or shared is arranged as it was" {
  tab = open_with(quintet([30, 96]))
  bring_back(tab, opening_text, opening_link, is_linked: each(false, true))
  expect positions(tab) == "81 68 68 52 30 30 52 52 52 68 47 1 1 13 52 78"
  expect lanes(tab)[6..8] == ["...######.......", "...........###.."]
  expect tab.count(css(".toast")) == 0 and ticks(tab).is_empty()
}

test "a variation that an earlier version shared still plays where it did" {
  tab = open_tab("/#{variation_link}")
  expect positions(tab) == "81 68 68 52 30 29 51 51 51 68 47 1 1 13 52 78"
  expect lanes(tab)[6..9] == ["...##...........", "...........###..", ".....####......."]
  expect ticks(tab).is_empty()
}

test "a song that was saved or shared with a tick, before there were marks, still has it" {
  tab = open_with(quintet([30, 96]))
  bring_back(tab, ticked_text, ticked_link, is_linked: each(false, true))
  expect positions(tab) == "81 68 62 52 31 31 52 52 52 74 52 1 1 13 52 78"
  expect tab.count(css(".toast")) == 0 and ticks(tab) == ["Verse tune"]
}

test "a song that was saved or shared with marks, before there was swing, has them and no swing" {
  set_time_limit(120s)
  tab = open_with(shuffle(:hard))
  bring_back(tab, marked_text, marked_link, is_linked: each(false, true))
  expect marks(tab, 4) == ".x.............." and marks(tab, 5) == "P..............."
  expect tab.count(css(".toast")) == 0 and tab.value("Swing") == "off"
}
