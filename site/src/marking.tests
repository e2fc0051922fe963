import test_tabs { BrowserTab, css, open_tab, wait }
import ./gestures { brush_row, gesture }
import ./pages { enter, lanes, lineup, mark_cell, marks, open_shared, open_with, positions }
import ./rules/samples { quintet }
import ./rules/song { Song }

with test_tabs

// Most of these tests begin with the opening song, whose loops have these slots.
const heartbeat = 0
const big_beat = 1
const motor_bass = 3
const haze = 4
const stabs = 5
const verse_tune = 6
const big_chorus = 7

const opening_places = "81 68 68 52 30 30 52 52 52 68 47 1 1 13 52 78"

// Presses on the first of some weeks, and drags through the rest without letting go.
fn drag_through(tab: BrowserTab, slot: Int, weeks: [Int]) {
  for index, week in weeks {
    tab.point_at(mark_cell(slot, week), 5.0, 5.0)
    if index == 0 { tab.pointer_down() }
  }
}

// The count of the marks that are set aside, and then their reasons.
fn asides(tab: BrowserTab) -> List<Text> { tab.texts(css("#set-aside, #reasons li")) }

test "a click gives the chosen mark, or clears it if it's there, and never starts the song" {
  set_time_limit(120s)
  tab = open_with(quintet([30, 46, 65, 96]))
  tab.click(mark_cell(0, 2))
  expect marks(tab, 0) == ".P.." and lineup(tab, 2) == ["Kick", "Pad"]
  tab.click("Keep out")
  for week in [2, 3] { tab.click(mark_cell(0, week)) }
  expect marks(tab, 0) == ".xx." and lanes(tab)[0] == "...#"
  for week in [2, 3] { tab.click(mark_cell(0, week)) }
  expect marks(tab, 0) == "...." and positions(tab) == "71 55 36 1" and tab.is_visible("Play")
}

test "a variation that's pinned gets the last chorus, also from a link and after a reload" {
  set_time_limit(120s)
  tab = open_tab("/")
  for label in ["Edit Big chorus", "Make a variation"] { tab.click(label) }
  brush_row(tab, 6, [62])
  tab.click(mark_cell(8, 14))
  friend = open_shared(tab)
  drawn = lanes(tab)
  expect [6, 7, 8].map(lane => drawn[lane][13..14]) == [".", ".", "#"] and drawn[7][11..12] == "#"
  tab.reload()
  for other in [tab, friend] {
    expect lanes(other) == drawn and marks(other, 8) == ".............P.."
  }
}

test "a drag pins every week that it crosses, as one step for Undo" {
  set_time_limit(120s)
  tab = open_tab("/")
  for name in ["Heartbeat", "Long notes", "Stabs", "Verse tune"] {
    for label in ["Edit {name}", "Remove"] { tab.click(label) }
  }

  for slot in [motor_bass, haze] {
    drag_through(tab, slot, [3, 15])
    tab.pointer_up()
  }

  expect lanes(tab)[1..3].all(lane => lane[2..15] == "#############")
  expect marks(tab, haze) == "..PPPPPPPPPPPPP." and tab.is_visible("Play")
  tab.click("Undo")
  expect marks(tab, haze) == "................" and marks(tab, motor_bass) == "..PPPPPPPPPPPPP."
}

test "a drag's first week decides, and one that clears leaves the other kind alone" {
  set_time_limit(120s)
  tab = open_with(quintet([30, 46, 65, 96, 65, 30]))
  tab.click(mark_cell(0, 2))
  drag_through(tab, 0, [3, 5, 1, 2])
  tab.pointer_up()
  expect marks(tab, 0) == "PPPPP."
  for target in ["Keep out", mark_cell(0, 3), "Pin"] { tab.click(target) }

  // It stays with its own lane, and may run off the end.
  drag_through(tab, 0, [2])
  tab.point_at(mark_cell(1, 6), 180.0, 5.0)
  tab.pointer_up()
  expect marks(tab, 0) == "P.x..." and marks(tab, 1) == "......"
}

test "a short last week is marked where it's drawn" {
  set_time_limit(120s)
  tab = open_with(Song { ..quintet([30, 96, 30]), bars: 9 })
  tab.click(mark_cell(0, 3))
  gesture(tab, mark_cell(1, 2), [(tab.bounding_box(mark_cell(1, 2)).width - 3.0, 5.0)])
  expect marks(tab, 0) == "..P" and marks(tab, 1) == ".P."
}

test "Escape or Undo calls off a drag, and the rest of it marks nothing" {
  set_time_limit(120s)
  tab = open_with(quintet([30, 46, 65, 96]))
  drag_through(tab, 0, [1, 2])
  expect marks(tab, 0) == "PP.."
  tab.press(each("escape", "ctrl+z"))
  tab.point_at(mark_cell(0, 4), 5.0, 5.0)
  tab.pointer_up()
  expect marks(tab, 0) == "...." and tab.is_disabled("Undo")
}

test "marks stay with their bars when Phrase or Bars changes" {
  set_time_limit(120s)
  tab = open_tab("/")
  for target in ["Keep out", mark_cell(haze, 3), mark_cell(haze, 6)] { tab.click(target) }
  tab.type("Phrase", "8 bars")
  expect marks(tab, haze) == ".x......"
  for target in ["Pin", mark_cell(stabs, 8)] { tab.click(target) }
  tab.type("Phrase", "4 bars")
  expected: List<Text> = ["..x..x..........", "..............PP"]
  expect [haze, stabs].map(slot => marks(tab, slot)) == expected
  enter(tab, "Bars", "32")
  expect marks(tab, stabs) == "........"
  enter(tab, "Bars", "64")
  expect [haze, stabs].map(slot => marks(tab, slot)) == expected
}

test "pins that outweigh the fullest peak are No. 1, and the peak stays where it was" {
  set_time_limit(120s)
  tab = open_tab("/")
  for label in ["Edit Big chorus", "Big beat"] { tab.click(label) }
  for slot in [big_beat, motor_bass, haze, stabs, verse_tune] { tab.click(mark_cell(slot, 5)) }
  places = tab.texts(css(".position"))
  expect places[4] == "1" and places[11] == "21" and lanes(tab)[7][..12] == "...........#"
  expect tab.has_text(css("#career"), "peaks at No. 21 in week 12 of 16")
}

test "a finger marks by a tap or along a lane, but a swipe up the page only scrolls" {
  set_time_limit(120s)
  tab = open_tab("/")
  tab.resize(390, 800)
  tab.tap(mark_cell(haze, 1))
  tab.finger_down(mark_cell(haze, 3), 5.0, 5.0)
  tab.finger_move(mark_cell(haze, 9), 5.0, 5.0)
  tab.finger_up()
  expect marks(tab, haze) == "P.PPPPPPP......."

  tab.finger_down(mark_cell(haze, 12), 5.0, 5.0)
  before = tab.bounding_box(css(".lanes")).y
  tab.finger_move(mark_cell(haze, 12), 5.0, -150.0)
  tab.finger_up()
  expect marks(tab, haze) == "P.PPPPPPP......."
    and tab.bounding_box(css(".lanes")).y < before - 50.0
  tab.click("Undo")
  expect marks(tab, haze) == "P..............."
}

test "a second finger marks nothing, and a touch that's interrupted leaves no mark" {
  set_time_limit(120s)
  tab = open_with(quintet([30, 46, 65, 96]))
  tab.finger_down(mark_cell(0, 1), 5.0, 5.0)
  tab.finger_move(mark_cell(0, 2), 5.0, 5.0)
  tab.finger_down(mark_cell(1, 4), 5.0, 5.0, finger: 2)
  tab.finger_up(finger: 2)
  expect marks(tab, 0) == "PP.." and marks(tab, 1) == "...."
  tab.cancel_touch()
  expect marks(tab, 0) == "...." and tab.is_disabled("Undo")
}

test "marks that break the old rules are set aside with their reasons, until the peak moves" {
  set_time_limit(120s)
  tab = open_tab("/")
  for target in [
    mark_cell(big_chorus, 11),
    "Keep out",
    mark_cell(big_chorus, 12),
    "Pin",
    mark_cell(verse_tune, 12),
  ] {
    tab.click(target)
  }

  expect asides(tab) == [
    "3 marks are set aside",
    "Big chorus, week 11: pinned, but set aside. It has to wait for the peak.",
    "Verse tune, week 12: pinned, but set aside. Its rival, Big chorus, is crowned and plays at the peak.",
    "Big chorus, week 12: kept out, but set aside. The crowned hook always plays at the peak.",
  ]

  expect tab.attribute(mark_cell(big_chorus, 11), "data-tip") == asides(tab)[1]
  expect marks(tab, big_chorus) == "..........!!...." and tab.count(css(".warns")) == 3
  expect positions(tab) == opening_places

  tab.click("Overnight smash")
  expect asides(tab) == ["No marks are set aside"] and marks(tab, big_chorus) == "..........Px...."
  expect lineup(tab, 11).has("Big chorus")
  expect lineup(tab, 12).has("Verse tune") and not lineup(tab, 12).has("Big chorus")
}

test "of two rivals' pins the newer plays, also from a link, and both do once they're friends" {
  set_time_limit(120s)
  tab = open_tab("/")
  for slot in [heartbeat, big_beat] { tab.click(mark_cell(slot, 2)) }
  for other in [tab, open_shared(tab)] {
    expect lineup(other, 2).has("Big beat") and not lineup(other, 2).has("Heartbeat")
    expect asides(other) == [
      "1 mark is set aside",
      "Heartbeat, week 2: pinned, but set aside. Its rival, Big beat, has a newer pin.",
    ]
  }

  for _ in 0..2 { tab.click(mark_cell(heartbeat, 2)) }
  tab.reload()
  expect lineup(tab, 2).has("Heartbeat") and not lineup(tab, 2).has("Big beat")
  expect marks(tab, big_beat) == ".!.............."
  tab.click("Big beat")
  expect lineup(tab, 2)[..2] == ["Heartbeat", "Big beat"] and asides(tab).size == 1
}

test "a new loop has no marks, and a pin on it counts from its first note" {
  set_time_limit(120s)
  tab = open_with(quintet([30, 96]))
  for target in [mark_cell(0, 2), "Remove", "Add a drums loop"] { tab.click(target) }
  expect marks(tab, 0) == ".."
  tab.click(mark_cell(0, 1))
  expect asides(tab)[1] == "Drums, week 1: pinned, but set aside. It has no notes."
  tab.press_in(css("#grid"), "enter")
  expect marks(tab, 0) == "P." and lineup(tab, 1).has("Drums")
}

test "the arrows move about the lanes in the order that they're drawn, and Enter marks" {
  set_time_limit(120s)
  song = quintet([30, 46, 65, 96])
  tab = open_with(Song { ..song, loops: [0, 2, 1].map(index => copy song.loops[index]) })
  tab.press_in("Edit Kick", "tab")
  for name in ["left", "up", "right", "enter", "down", "end", "right", "enter"] { tab.press(name) }
  expect marks(tab, 0) == ".P.." and marks(tab, 2) == "...P"
  expect tab.attribute(css(":focus"), "aria-label") == "Pad, week 4: pinned."
  for name in ["enter", "tab", "tab"] { tab.press(name) }
  expect marks(tab, 2) == "...."
  expect tab.attribute(css(":focus"), "aria-label") == "Root, week 4: no mark."
  expect tab.is_visible("Play")

  // Tab still stops in each lane once that week has gone.
  enter(tab, "Bars", "8")
  tab.press_in("Keep out", "enter")
  tab.press_in("Edit Kick", "tab")
  tab.press("enter")
  expect marks(tab, 0) == ".x"
}

test "a week with every loop kept out has only its fill, until the marks are cleared" {
  set_time_limit(120s)
  tab = open_tab("/")
  expect tab.is_disabled("Clear marks")
  tab.click("Keep out")
  for slot in 0..8 { tab.click(mark_cell(slot, 11)) }
  expect tab.texts(css(".position"))[10..12] == ["–", "1"] and lineup(tab, 11).is_empty()
  expect lanes(tab)[8][9..11] == ".#" and tab.has_text(css("#clock"), "of 64")
  tab.click("Clear marks")
  expect positions(tab) == opening_places and tab.count(css(".kept-out")) == 0
  tab.click("Undo")
  expect tab.count(css(".kept-out")) == 8 and tab.is_visible("Play")
}

test "a week that's kept lasts through another line, and is one step for Undo" {
  set_time_limit(120s)
  tab = open_tab("/")
  for label in ["Play from week 5", "Pause", "Keep this week"] { tab.click(label) }
  expect tab.is_visible("Play")
    and tab.count(css(".pinned")) == 5
    and tab.count(css(".kept-out")) == 3
  tab.click("Slow burner")
  expect lineup(tab, 5) == ["Heartbeat", "Long notes", "Haze", "Stabs", "Verse tune"]
  expect tab.texts(css(".position"))[4] == "30" and tab.has_text(css("#career"), "in week 14 of 16")
  for _ in 0..2 { tab.click("Undo") }
  expect tab.count(css(".pinned, .kept-out")) == 0 and tab.is_disabled("Undo")
}

test "Clear marks removes those beyond the song's end too, and a new kit has none" {
  set_time_limit(120s)
  tab = open_tab("/")
  tab.click(mark_cell(haze, 16))
  enter(tab, "Bars", "32")
  for label in each(["Clear marks"], ["New", "House loops", "Replace"]) { tab.click(label) }
  enter(tab, "Bars", "64")
  expect marks(tab, haze) == "................"
}

test "a peak that marks have silenced isn't taken for a song with no notes" {
  var song = Song { ..quintet([30, 96]), crowned: none }
  for slot in 0..5 { song.set_mark(slot, 1, :kept_out) }
  tab = open_with(song)
  expect tab.has_text(css("#career"), "Starts at No. 71 and peaks in silence in week 2 of 2.")
  expect tab.texts(css(".clips small")).is_empty()
}

test "a tip that hangs over a lane doesn't take the click that's meant for it" {
  set_time_limit(120s)
  tab = open_tab("/")
  tab.resize(1280, 900)
  for slot in [heartbeat, big_beat] { tab.click(mark_cell(slot, 2)) }
  (owner, below) =
    each<(Text, Int)>((mark_cell(heartbeat, 2), big_beat), ("Play from week 3", heartbeat))
  tab.hover(owner)
  wait(1s)
  (tip, under) = (tab.bounding_box(css("[role=tooltip]")), tab.bounding_box(mark_cell(below, 3)))
  expect tip.y < under.y + 10.0 < tip.y + tip.height and tip.x < under.x + 10.0 < tip.x + tip.width
  gesture(tab, mark_cell(below, 3), [(10.0, 10.0)])
  expect marks(tab, below)[2..] == "P............."
}
