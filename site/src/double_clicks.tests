// Whether a second press changes the song just when it was aimed.
import json
import test_tabs { BoundingBox, BrowserTab, css, wait }
import ./gestures { Pointer, brush_row, gesture }
import ./pages { is_playing, mark_cell, marks, mine, open_mine, saved_song }
import ./rules/kits { Kit }
import ./rules/loops { Note }
import ./rules/song { Song }

with test_tabs

// Presses and lets go at a point of the window, on whatever part of `within` is there.
fn press_at(tab: BrowserTab, pointer: Pointer, x: F64, y: F64, within: Str = "html") {
  box = tab.bounding_box(css(within))
  gesture(tab, css(within), [(x - box.x, y - box.y)], pointer: pointer)
}

// Presses near a button's end, and again in the same part of the window.
fn press_twice(tab: BrowserTab, pointer: Pointer, button: Str, gap: Duration = 60ms) {
  tab.hover(button)
  box = tab.bounding_box(button)
  for pause in [gap, 1s] {
    within = if tab.count(css("dialog")) == 0 { "html" } else { "dialog" }
    press_at(tab, pointer, box.x + 0.9 * box.width, box.y + 0.5 * box.height, within: within)
    wait(pause)
  }
}

fn scroll_to_top(tab: BrowserTab) {
  tab.hover(css("h1"))
  tab.scroll_by(css("h1"), 0.0, -1000.0)
}

test "a double click or tap on a loop's name opens that loop, and changes nothing" {
  set_time_limit(240s)
  (pointer, width, height) = each((Pointer.mouse, 1366, 768), (Pointer.finger, 390, 844))
  gap = each(60ms, 300ms)
  tab = open_mine(width, height, has_touch: pointer == :finger)
  for part in mine().loops {
    scroll_to_top(tab)
    press_twice(tab, pointer, "Edit {part.name}", gap: gap)
    expect tab.value("Name") == part.name and saved_song(tab) == mine()
  }
}

test "a double click on the dialog's Cancel or Replace draws nothing, and starts nothing" {
  set_time_limit(120s)
  tab = open_mine(1366, 768)
  for (answer, song) in [("Cancel", mine()), ("Replace", Kit.house.song())] {
    for label in ["New", "House loops"] { tab.click(label) }
    wait(1s)
    press_twice(tab, :mouse, answer)
    expect saved_song(tab) == song and not is_playing(tab)
  }

  tab.click("Undo")
  expect saved_song(tab) == mine()
}

test "a double click on + Hook adds one loop, with no notes" {
  set_time_limit(120s)
  tab = open_mine(1920, 950)
  press_twice(tab, :mouse, "Add a hook loop")
  expect saved_song(tab).loops[8..].map(part => part.notes.size) == [0]
}

test "quick clicks that are aimed at the grid all count" {
  set_time_limit(120s)
  tab = open_mine(1366, 768)
  tab.click("Edit Heartbeat")
  wait(1s)
  for step in [0, 1] {
    brush_row(tab, 4, [step])
    wait(100ms)
  }

  hits = mine().loops[0].notes + [Note { row: 1, step: 0 }, Note { row: 1, step: 1 }]
  expect saved_song(tab).loops[0].notes == hits
  brush_row(tab, 4, [8])
  expect saved_song(tab).loops[0].notes == hits + [Note { row: 1, step: 8 }]
  wait(60ms)
  brush_row(tab, 4, [8])
  expect saved_song(tab).loops[0].notes == hits
}

// The header's buttons have a test of their own. One week's number stands for all of them, and so
// does one career.
fn buttons(tab: BrowserTab) -> List<BoundingBox> {
  tab.bounding_boxes(
    css("main > :not(header) button:enabled:not(:is(.ruler, .careers) > :not(:nth-child(3)))")
  )
}

// Starts afresh, and scrolls one of those buttons as near to `y` as it will go.
fn bring_button(tab: BrowserTab, index: Size, y: F64) -> BoundingBox {
  tab.store(:local, "song", json.encode(mine()))
  tab.reload()
  tab.scroll_by(css("html"), 0.0, buttons(tab)[index].y - y)
  buttons(tab)[index]
}

test "a double click does to the song what one click does, on any button that moves away" {
  set_time_limit(480s)
  (pointer, width, height, place) = each(
    (Pointer.mouse, 1366, 768, 700.0),
    (Pointer.mouse, 1920, 950, 850.0),
    (Pointer.finger, 1180, 820, 570.0),
    (Pointer.finger, 390, 844, 420.0),
  )

  tab = open_mine(width, height, has_touch: pointer == :finger)
  for index in 0..buttons(tab).size {
    box = bring_button(tab, index, place)
    (x, y) = (box.x + 0.8 * box.width, box.y + 0.5 * box.height)
    press_at(tab, pointer, x, y)
    wait(100ms)
    if buttons(tab).has(box) { continue }
    once = (saved_song(tab), is_playing(tab))
    if pointer == :finger {
      // A finger never lands twice on the same spot.
      press_at(tab, pointer, x + 10.0, y - 10.0)
    } else {
      // Only this step gives the second click its count, as a browser does.
      expect bring_button(tab, index, place) == box
      tab.point_at(css("html"), x, y - tab.bounding_box(css("html")).y)
      tab.double_click(css("html"))
    }

    wait(100ms)
    expect (saved_song(tab), is_playing(tab)) == once
  }
}

test "a double click that closes a menu, a dialog or a notice does nothing to what was under it" {
  set_time_limit(240s)
  (pointer, width, height) =
    each((Pointer.mouse, 1366, 700), (Pointer.mouse, 1366, 1100), (Pointer.finger, 390, 844))

  tab = open_mine(width, height, has_touch: pointer == :finger)
  presses: List<(List<Text>, Text, Song)> = [
    (["New", "House loops"], "Cancel", mine()),
    (["New", "House loops"], "Replace", Kit.house.song()),
    (["New"], "Empty loops", Kit.blank.song()),
    (["Share"], "Dismiss", Kit.blank.song()),
  ]

  for (labels, button, song) in presses {
    for label in labels { tab.click(label) }
    wait(1s)
    press_twice(tab, pointer, button)
    expect saved_song(tab) == song and not is_playing(tab)
  }
}

test "a press that's aimed counts at once, whether a button has just stayed put or moved the page" {
  set_time_limit(120s)
  pointer = each(Pointer.mouse, Pointer.finger)
  tab = open_mine(1366, 768, has_touch: pointer == :finger)
  for box in [tab.bounding_box("Play from week 3"), tab.bounding_box(mark_cell(0, 3))] {
    press_at(tab, pointer, box.x + 0.5 * box.width, box.y + 0.5 * box.height)
    wait(100ms)
  }

  expect marks(tab, 0) == "..P............."
  tab.click("Edit Heartbeat")
  wait(100ms)
  brush_row(tab, 4, [15])
  expect saved_song(tab).loops[0].note_at(1, 15) is not none
}

test "a press counts where a button was, once there has been time to see what's there now" {
  set_time_limit(120s)
  tab = open_mine(1366, 768)
  press_twice(tab, :mouse, "Edit Haze", gap: 700ms)
  expect saved_song(tab).loops[4].notes != mine().loops[4].notes
}
