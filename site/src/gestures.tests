// Clicks and drags for the page tests. A place is an x and a y within the target, which are in the
// units of its viewBox if it's a drawing, and otherwise in pixels.
import test_tabs { BrowserTab, css }

pub type Pointer = mouse | finger

// Presses on the first place, and drags through the rest without letting go.
pub fn hold(tab: BrowserTab, target: Str, places: [(F64, F64)], pointer: Pointer = :mouse) {
  for index, (x, y) in places {
    if pointer == :mouse {
      tab.point_at(target, x, y)
      if index == 0 { tab.pointer_down() }
    } else if index == 0 {
      tab.finger_down(target, x, y)
    } else {
      tab.finger_move(target, x, y)
    }
  }
}

// A whole drag, which is a click or a tap if it has just one place.
pub fn gesture(tab: BrowserTab, target: Str, places: [(F64, F64)], pointer: Pointer = :mouse) {
  hold(tab, target, places, pointer: pointer)
  if pointer == :mouse { tab.pointer_up() } else { tab.finger_up() }
}

// The middle of one of the grid's cells. Rows are counted from the top, as the drawing counts them.
pub fn cell(row: Int, step: Int) -> (F64, F64) { (F64(step) + 0.5, F64(row) + 0.5) }

// A gesture through some steps of one of the grid's rows.
pub fn brush_row(tab: BrowserTab, row: Int, steps: [Int], pointer: Pointer = :mouse) {
  gesture(tab, css("#grid"), steps.map(step => cell(row, step)), pointer: pointer)
}

// Presses on the chart at one point and level, and drags to another without letting go.
pub fn drag_line(tab: BrowserTab, from: (Int, Int), to: (Int, Int)) {
  hold(tab, css("#curve"), [from, to].map(((point, level)) => (F64(point), F64(100 - level))))
}
