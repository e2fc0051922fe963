import test_tabs { css }
import ../gestures { drag_line }
import ../pages { lanes, open_with, positions }
import ../rules/samples { quintet }

with test_tabs

test "the song is rearranged while a line is drawn, and the hook follows the peak" {
  tab = open_with(quintet([30, 46, 65, 96]))
  drag_line(tab, (95, 100), (48, 100))
  expect positions(tab) == "71 1 36 1"
  tab.pointer_up()
  tab.reload()
  expect lanes(tab)[4] == ".#.#"
}

test "a whole stroke is one step to undo, even if it leaves the chart" {
  tab = open_with(quintet([30, 46, 65, 96]))
  drag_line(tab, (47, 65), (20, 65))
  tab.point_at(css("#curve"), -10.0, 35.0)
  tab.pointer_up()
  expect positions(tab) == "36 55 36 1"
  tab.click("Undo")
  expect positions(tab) == "71 55 36 1" and tab.is_disabled("Undo")
  tab.press("ctrl+shift+z")
  expect positions(tab) == "36 55 36 1"
}

test "Escape or Undo calls off a stroke, and the rest of the drag draws nothing" {
  tab = open_with(quintet([30, 46, 65, 96]))
  drag_line(tab, (95, 100), (48, 100))
  tab.press(each("escape", "ctrl+z"))
  tab.point_at(css("#curve"), 5.0, 5.0)
  tab.pointer_up()
  expect positions(tab) == "71 55 36 1" and tab.is_disabled("Undo")
}

test "a second finger doesn't draw, and a touch that's interrupted leaves no line" {
  tab = open_with(quintet([30, 46, 65, 96]))
  tab.finger_down(css("#curve"), 48.0, 0.0)
  tab.finger_down(css("#curve"), 2.0, 10.0, finger: 2)
  tab.finger_move(css("#curve"), 40.0, 10.0, finger: 2)
  tab.finger_move(css("#curve"), 95.0, 0.0)
  expect positions(tab) == "71 1 36 1"
  tab.cancel_touch()
  expect positions(tab) == "71 55 36 1"
}

test "a ready-made career replaces the curve" {
  tab = open_with(quintet([30, 46, 65, 96]))
  tab.click("Overnight smash")
  expect tab.has_text(css("#career"), "peaks at No. 1 in week 1 of 4")
}

test "the arrow keys go from week to week, and move the wish" {
  tab = open_with(quintet([30, 46, 96, 65]))
  tab.set_frame_rate(5)
  tab.press_in("Play from week 1", "right")
  for _ in 0..4 { tab.press("up") }
  expect positions(tab) == "71 36 1 36"
}
