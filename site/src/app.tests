import test_tabs { css, open_tab }
import ./gestures { drag_line }

with test_tabs

test "the page fits a phone" {
  tab = open_tab("/")
  tab.resize(360, 740)
  tab.click("Edit Big chorus")
  expect not tab.overflows_horizontally(css("html"))
}

test "the chart stays put while the words above it change" {
  set_time_limit(120s)
  tab = open_tab("/")
  tab.resize(each(340, 390, 620, 860, 1280), 1100)
  before = tab.bounding_box(css("#curve"))
  drag_line(tab, (2, 1), (190, 1))
  expect tab.bounding_box(css("#curve")) == before
}

test "nothing that's done at random breaks the page" {
  set_time_limit(480s)
  tab = open_tab("/")
  tab.set_frame_rate(2)
  tab.run_random_steps(80)
}

test "all five careers can be read whole on a phone" {
  tab = open_tab("/")
  tab.resize(390, 800)
  row = tab.bounding_box(css(".careers"))
  careers = tab.bounding_boxes(css(".careers button"))
  expect careers.size == 5 and row.x + row.width <= 390.0
  for box in careers {
    expect row.x <= box.x and box.x + box.width <= row.x + row.width
  }
}

test "at any width, every control is inside the window, and no group of them scrolls sideways" {
  set_time_limit(240s)
  tab = open_tab("/")
  for label in ["Edit Big chorus", "Make a variation"] { tab.click(label) }
  for width in [320, 360, 390, 430, 620, 760, 761, 1280] {
    tab.resize(width, 800)
    for box in tab.bounding_boxes(css("main :is(button, input, select, label)")) {
      expect 0.0 <= box.x and box.x + box.width <= F64(width)
    }

    for group in [
      ".toolbar", ".controls", ".careers", ".ruler", ".lanes", ".mark-tools", ".inspector",
    ] {
      expect not tab.overflows_horizontally(css(group))
    }
  }
}
