import test_tabs { css, open_tab }
import ./gestures { brush_row, drag_line }
import ./pages { clock, is_playing, lanes, mark_cell, positions }

with test_tabs

test "the page fits a phone" {
  tab = open_tab("/")
  tab.resize(360, 740)
  tab.click("Edit Big chorus")
  expect not tab.overflows_horizontally(css("html"))
}

test "the chart stays put while the words above it change" {
  set_time_limit(120s)
  tab = open_tab("/")
  tab.resize(each(340, 390, 620, 860, 1280), 1100)
  before = tab.bounding_box(css("#curve"))
  drag_line(tab, (2, 1), (190, 1))
  expect tab.bounding_box(css("#curve")) == before
}

test "nothing that's done at random breaks the page" {
  set_time_limit(480s)
  tab = open_tab("/")
  tab.set_frame_rate(2)
  tab.run_random_steps(80)
}

test "all five careers can be read whole on a phone" {
  tab = open_tab("/")
  tab.resize(390, 800)
  row = tab.bounding_box(css(".careers"))
  careers = tab.bounding_boxes(css(".careers button"))
  expect careers.size == 5 and row.x + row.width <= 390.0
  for box in careers {
    expect row.x <= box.x and box.x + box.width <= row.x + row.width
  }
}

test "at any width, every control is inside the window, and no group of them scrolls sideways" {
  set_time_limit(240s)
  tab = open_tab("/")
  for label in ["Edit Big chorus", "Make a variation"] { tab.click(label) }
  for width in [320, 360, 390, 430, 620, 760, 761, 1280] {
    tab.resize(width, 800)
    for box in tab.bounding_boxes(css("main :is(button, input, select, label)")) {
      expect 0.0 <= box.x and box.x + box.width <= F64(width)
    }

    for group in [
      ".toolbar", ".controls", ".careers", ".ruler", ".lanes", ".mark-tools", ".inspector",
    ] {
      expect not tab.overflows_horizontally(css(group))
    }
  }
}

test "README.md's first song goes as it says" {
  set_time_limit(120s)
  tab = open_tab("/")
  tab.set_frame_rate(5)
  expect tab.value("Title") == "Midnight Request Line" and tab.count(css(".lane button")) == 8
  expect tab.has_text(css("#career"), "Starts at No. 81 and peaks at No. 1 in week 12 of 16.")

  tab.click("Play from week 12")
  expect is_playing(tab) and tab.texts(css("#headline")) == ["Week 12: up 46 to No. 1"]
  expect lanes(tab)[7].find('#') == 11

  tab.click("Slow burner")
  expect is_playing(tab) and clock(tab) == "Bar 1 of 64 · 0:00 / 2:08"
  expect tab.has_text(css("#career"), "Starts at No. 94 and peaks at No. 1 in week 14 of 16.")
  expect lanes(tab)[7].find('#') == 13

  before = positions(tab)
  expect tab.value("Name") == "Heartbeat" and tab.texts(css("#editor dd"))[2] == "135 points"
  brush_row(tab, 4, [0])
  expect tab.texts(css("#editor dd"))[2] == "140 points" and positions(tab) != before

  tab.click(mark_cell(7, 1))
  expect tab.texts(css("#set-aside")) == ["1 mark is set aside"]
}
