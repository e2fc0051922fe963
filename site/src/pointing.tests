// Whether the song changes where a pointer was aimed, and only there.
import test_tabs { BrowserTab, css, wait }
import ./pages { mine, open_mine, saved_song }
import ./rules/kits { Kit }
import ./rules/loops { Note }

with test_tabs

type Pointer = mouse | finger

// Presses and lets go at a point of the window, on whatever part of `within` is there.
fn press_at(tab: BrowserTab, pointer: Pointer, x: F64, y: F64, within: Str = "html") {
  box = tab.bounding_box(css(within))
  if pointer == :finger {
    tab.finger_down(css(within), x - box.x, y - box.y)
    tab.finger_up()
  } else {
    tab.point_at(css(within), x - box.x, y - box.y)
    tab.pointer_down()
    tab.pointer_up()
  }
}

// Presses near a button's end, and again in the same part of the window.
fn press_twice(tab: BrowserTab, pointer: Pointer, button: Str, gap: Duration = 60ms) {
  tab.hover(button)
  box = tab.bounding_box(button)
  for pause in [gap, 1s] {
    within = if tab.count(css("dialog")) == 0 { "html" } else { "dialog" }
    press_at(tab, pointer, box.x + 0.9 * box.width, box.y + 0.5 * box.height, within: within)
    wait(pause)
  }
}

// Rows are counted from the top here, as the drawing counts them.
fn click_cell(tab: BrowserTab, row: Int, step: Int) {
  tab.point_at(css("#grid"), F64(step) + 0.5, F64(row) + 0.5)
  tab.pointer_down()
  tab.pointer_up()
}

fn scroll_to_top(tab: BrowserTab) {
  tab.hover(css("h1"))
  tab.scroll_by(css("h1"), 0.0, -1000.0)
}

test "a double click or tap on a loop's name opens that loop, and changes nothing" {
  set_time_limit(240s)
  (pointer, width, height) = each((Pointer.mouse, 1366, 768), (Pointer.finger, 390, 844))
  gap = each(60ms, 300ms)
  tab = open_mine(width, height, has_touch: pointer == :finger)
  for part in mine().loops {
    scroll_to_top(tab)
    press_twice(tab, pointer, "Edit {part.name}", gap: gap)
    expect tab.value("Name") == part.name and saved_song(tab) == mine()
  }
}

test "a double click on the dialog's Cancel or Replace draws nothing, and starts nothing" {
  set_time_limit(120s)
  tab = open_mine(1366, 768)
  for (answer, song) in [("Cancel", mine()), ("Replace", Kit.house.song())] {
    for label in ["New", "House loops"] { tab.click(label) }
    wait(1s)
    press_twice(tab, :mouse, answer)
    expect saved_song(tab) == song and tab.is_visible("Play")
  }

  tab.click("Undo")
  expect saved_song(tab) == mine()
}

test "a double click on + Hook adds one loop, with no notes" {
  set_time_limit(120s)
  tab = open_mine(1920, 950)
  press_twice(tab, :mouse, "Add a hook loop")
  expect saved_song(tab).loops[8..].map(part => part.notes.size) == [0]
}

test "quick clicks that are aimed at the grid all count" {
  set_time_limit(120s)
  tab = open_mine(1366, 768)
  tab.click("Edit Heartbeat")
  wait(1s)
  for step in [0, 1] {
    click_cell(tab, 4, step)
    wait(100ms)
  }

  hits = mine().loops[0].notes + [Note { row: 1, step: 0 }, Note { row: 1, step: 1 }]
  expect saved_song(tab).loops[0].notes == hits
  click_cell(tab, 4, 8)
  expect saved_song(tab).loops[0].notes == hits + [Note { row: 1, step: 8 }]
  wait(60ms)
  click_cell(tab, 4, 8)
  expect saved_song(tab).loops[0].notes == hits
}
