import test_tabs { BrowserTab, css, open_tab, wait }
import ../gestures { brush_row, cell, gesture, hold }
import ../pages { lanes, mine, open_mine, open_with, saved_song }
import ../rules/kits { Kit }
import ../rules/loops { Note }
import ../rules/samples { quintet }
import ../rules/song { Song }

with test_tabs

// Each note that's drawn, as its row, its step and its length.
fn notes(tab: BrowserTab) -> List<Text> {
  List.filled_by(tab.count(css(".note")), index => {
    note = css(":nth-child({index + 1} of .note)")
    ["y", "x", "width"].map(name => tab.attribute(note, name) else "?").join(" ")
  })
}

test "a loop's notes and measurements are shown when its lane is chosen" {
  tab = open_with(quintet([30, 96]))
  tab.click("Edit Chorus")
  expect notes(tab) == ["7 0 1", "7 4 1", "7 8 1", "7 12 1"]
  expect tab.count(css(".guide")) == 7 and tab.count(css(".guide[y='12']")) == 1
  expect tab.texts(css(".grid li"))[7] == "C5"
  expect tab.texts(css("#editor dd")) == ["4.0 notes a bar", "around C5", "160 points"]
}

test "the first hits of an empty song put it on the chart, and a second click removes one" {
  tab = open_with(Song { ..Kit.blank.song(), bars: 8 })
  brush_row(tab, 5, [2, 4])
  expect notes(tab) == ["5 2 1", "5 3 1", "5 4 1"] and lanes(tab)[0] == "##"
  brush_row(tab, 5, [3])
  expect notes(tab) == ["5 2 1", "5 4 1"]
}

test "a click writes a note of the chosen length, and a drag stops at the end of the loop" {
  tab = open_with(Kit.blank.song())
  tab.click("Edit Bass")
  tab.click("1/4")
  brush_row(tab, 7, [0])
  brush_row(tab, 3, [58, 65])
  expect notes(tab) == ["7 0 4", "3 58 6"]
  tab.click("Undo")
  expect notes(tab) == ["7 0 4"]
}

test "a field that was left half typed is kept, and so is the note that interrupted it" {
  tab = open_with(Kit.blank.song())
  tab.type("Title", "Demo")
  brush_row(tab, 5, [0, 1])
  tab.reload()
  expect tab.value("Title") == "Demo" and notes(tab) == ["5 0 1", "5 1 1"]
}

test "a touch that the browser takes over writes nothing" {
  tab = open_with(Kit.blank.song())
  tab.finger_down(css("#grid"), 1.5, 1.5)
  expect notes(tab).size == 1
  tab.cancel_touch()
  expect notes(tab).is_empty()
}

test "notes can be written from the keyboard" {
  tab = open_with(Kit.blank.song())
  tab.click("Edit Chords")
  tab.focus(css("#grid"))
  for name in ["left", "down", "up", "right", "enter"] { tab.press(name) }
  expect notes(tab) == ["5 1 16"]
  expect tab.texts(css("#cursor")) == ["Dm, bar 1, step 2: a note"]
}

test "a dotted note can be written from the keyboard" {
  tab = open_with(Kit.blank.song())
  tab.click("Edit Bass")
  tab.focus(css("#grid"))
  for name in ["enter", "shift+right"] { tab.press(name) }
  expect notes(tab) == ["14 0 3"]
}

test "the keyboard can write a note of any length that a drag can" {
  set_time_limit(120s)
  tab = open_with(Kit.blank.song())
  tab.click("Edit Chords")
  tab.type("Length", "2 bars")

  // Enter writes a chord of one bar, and the keys take it down to a step and up to the whole loop.
  tab.press_in(css("#grid"), "enter")
  var length = 16
  for (name, change, presses) in [("shift+left", -1, 16), ("shift+right", 1, 32)] {
    for _ in 0..presses {
      tab.press(name)
      length = (length + change).clamp(1, 32)
      expect notes(tab) == ["6 0 {length}"]
    }
  }
}

test "the keyboard's cursor stays in sight on a grid that's too wide for the window" {
  set_time_limit(120s)
  tab = open_with(Kit.blank.song())
  tab.resize(640, 800)
  tab.click("Edit Bass")
  tab.focus(css("#grid"))
  for name in ["right", "left"] {
    for _ in 0..63 { tab.press(name) }
    (frame, labels) = (tab.bounding_box(css(".grid")), tab.bounding_box(css(".grid ol")))
    cell = tab.bounding_box(css(".cursor"))
    expect labels.x + labels.width <= cell.x + cell.width / 2.0 <= frame.x + frame.width
  }
}

test "a finger drags a run of hits, which is one step for Undo" {
  set_time_limit(120s)
  tab = open_mine(1180, 820, has_touch: true)
  tab.tap("Edit Heartbeat")
  wait(1s)
  for hits in [4, 16] {
    brush_row(tab, 4, [0, hits - 1], pointer: :finger)
    expect saved_song(tab).loops[0].notes
      == mine().loops[0].notes + List.filled_by(hits, step => Note { row: 1, step })

    tab.tap("Undo")
    expect saved_song(tab) == mine()
    wait(1s)
  }
}

test "on a phone, a finger drags a note's length, and a swipe down the grid only scrolls" {
  set_time_limit(120s)
  tab = open_mine(390, 844, has_touch: true)
  tab.tap("Edit Verse tune")
  wait(1s)
  expect tab.texts(css(".grid li"))[1] == "G5"
  brush_row(tab, 1, [0, 2], pointer: :finger)
  notes = mine().loops[6].notes + [Note { row: 13, step: 0, length: 3 }]
  expect saved_song(tab).loops[6].notes == notes

  before = tab.bounding_box(css("#grid")).y
  gesture(tab, css("#grid"), [cell(2, 8), cell(12, 8)], pointer: :finger)
  expect saved_song(tab).loops[6].notes == notes
    and tab.bounding_box(css("#grid")).y > before + 50.0
}

test "a finger can bring the last cell of any grid into view, and writes nothing on the way" {
  set_time_limit(240s)
  (width, height) = each((320, 640), (390, 844), (1180, 820))
  tab = open_mine(width, height, has_touch: true)
  tab.tap("Edit Verse tune")
  for bars in [4, 2, 1] {
    tab.type("Length", bars.with_noun("bar", "bars"))
    wait(1s)
    song = saved_song(tab)
    expect tab.is_visible(css(".scroll-strip")) == tab.overflows_horizontally(css(".grid"))
    for _ in 0..8 {
      if not tab.is_visible(css(".scroll-strip")) { break }
      (frame, strip) = (tab.bounding_box(css(".grid")), tab.bounding_box(css(".scroll-strip")))
      right_edge = frame.x + frame.width - strip.x
      places = [(right_edge - 10.0, 20.0), (right_edge - 200.0, 20.0)]
      gesture(tab, css(".scroll-strip"), places, pointer: :finger)
      wait(1s)
    }

    (frame, grid) = (tab.bounding_box(css(".grid")), tab.bounding_box(css("#grid")))
    expect grid.x + grid.width <= frame.x + frame.width and saved_song(tab) == song
    last = 16 * bars - 1
    brush_row(tab, 1, [last], pointer: :finger)
    expect saved_song(tab).loops[6].notes == song.loops[6].notes + [Note { row: 13, step: last }]
  }
}

test "Escape calls off a run of hits, and the rest of the drag writes nothing" {
  set_time_limit(120s)
  tab = open_tab("/")
  (song, before) = (tab.stored(:local, "song"), notes(tab))
  expect tab.value("Name") == "Heartbeat" and tab.texts(css(".grid li"))[4] == "Tom"
  hold(tab, css("#grid"), [cell(4, 0), cell(4, 3)])
  expect notes(tab) == before + ["4 0 1", "4 1 1", "4 2 1", "4 3 1"]
  tab.press("escape")
  expect notes(tab) == before
  (x, y) = cell(4, 7)
  tab.point_at(css("#grid"), x, y)
  tab.pointer_up()
  expect notes(tab) == before and tab.stored(:local, "song") == song and tab.is_disabled("Undo")
}

test "a mouse scrolls a wide grid by as far as it drags the strip, and writes nothing" {
  set_time_limit(120s)
  tab = open_tab("/")
  tab.resize(640, 800)
  tab.click("Edit Verse tune")
  wait(1s)
  (left, before) = (tab.bounding_box(css("#grid")).x, notes(tab))
  gesture(tab, css(".scroll-strip"), [(300.0, 20.0), (200.0, 20.0)])
  expect tab.bounding_box(css("#grid")).x == left - 100.0
  expect notes(tab) == before and tab.is_disabled("Undo")
}
