import test_tabs { css, wait }
import ./gestures { gesture, hold }
import ./pages { is_playing, mark_cell, marks, mine, open_mine, saved_song }
import ./rules/song { Song }

with test_tabs

test "wherever a mouse can drag, a finger makes the same change, as one step for Undo" {
  set_time_limit(240s)
  (width, height) = each((1180, 820), (390, 844))
  tab = open_mine(width, height, has_touch: true)

  // These go each way, begin on a note or beside one, slope, and barely cross into the next cell.
  for (part, target, from, to) in [
    ("Heartbeat", "#grid", (1.5, 3.5), (14.5, 3.5)),
    ("Heartbeat", "#grid", (12.5, 1.5), (2.5, 2.5)),
    ("Haze", "#grid", (9.5, 3.5), (3.5, 3.5)),
    ("Verse tune", "#grid", (4.5, 7.5), (12.5, 9.5)),
    ("Verse tune", "#grid", (3.8, 1.5), (6.2, 1.5)),
    ("Big beat", "#grid", (3.9, 4.5), (4.1, 4.5)),
    ("Haze", "#curve", (20.0, 10.0), (150.0, 90.0)),
    ("Haze", "#mark-4-2", (5.0, 10.0), (150.0, 14.0)),
  ] {
    tab.click("Edit {part}")
    wait(1s)
    gesture(tab, css(target), [from, to])
    by_mouse = saved_song(tab)
    expect by_mouse != mine()
    tab.click("Undo")
    wait(1s)

    gesture(tab, css(target), [from, to], pointer: :finger)
    by_finger = saved_song(tab)

    // A finger gets there in eight moves, and each may round the line by a place.
    expect Song { ..by_finger, curve: by_mouse.curve } == by_mouse
    for point, level in by_mouse.curve.levels {
      expect (Int(by_finger.curve.levels[point]) - Int(level)).abs() <= 1
    }

    tab.click("Undo")
    expect saved_song(tab) == mine()
  }
}

test "fingers on the chart and on a lane share one draft, which the first to lift saves" {
  set_time_limit(120s)
  tab = open_mine(1180, 1100, has_touch: true)
  hold(tab, css("#curve"), [(10.0, 50.0), (20.0, 50.0)], pointer: :finger)
  tab.finger_down(mark_cell(4, 2), 5.0, 5.0, finger: 2)
  tab.finger_up(finger: 2)
  both = saved_song(tab)
  expect both.curve != mine().curve and marks(tab, 4) == ".P.............."

  tab.finger_move(css("#curve"), 60.0, 50.0)
  tab.finger_up()
  expect saved_song(tab) == both and not is_playing(tab)
  tab.click("Undo")
  expect saved_song(tab) == mine() and tab.is_disabled("Undo")
}
