import test_tabs { css, role }
import ../pages { lanes, open_with, positions }
import ../rules/kits { Kit }
import ../rules/samples { quintet }

with test_tabs

test "the chart shows each week's measured place, and sums up the career" {
  tab = open_with(quintet([30, 46, 65, 96]))
  expect positions(tab) == "71 55 36 1"
  expect tab.texts(css(".peak .position")) == ["1"]
  expect tab.texts(css("#career")) == [
    "Starts at No. 71 and peaks at No. 1 in week 4 of 4. On average it's 1.0 places from your line.",
  ]
}

test "a column and the curve are drawn to the same scale" {
  tab = open_with(quintet([30, 46, 65, 96]))
  line = tab.attribute(css(".wish"), "points") else ""
  expect line.starts_with("0,70.0 1,70.0 ")
    and line.contains(" 47,69.5 48,54.5 ")
    and line.ends_with(" 192,4.0")

  // The drawing is 114 high, with the room above No. 1.
  (chart, column) = (tab.bounding_box(css("#curve")), tab.bounding_boxes(css(".energy"))[1])
  expect (column.height - chart.height * 46.0 / 114.0).abs() < 1.0
  expect (column.x - (chart.x + chart.width / 4.0)).abs() < 2.0
}

test "the lanes show who plays when, and where the fills are" {
  tab = open_with(quintet([30, 46, 65, 96]))
  expect lanes(tab) == ["..##", ".###", "####", "....", "...#", ".##."]
  expect tab.is_visible(role(:img, "Root plays in weeks 2, 3, 4"))
    and tab.is_visible(role(:img, "Chorus plays in week 4"))
  expect tab.texts(css(".clips small")) == ["This curve has no week for it"]
}

test "a song with no notes says what to do" {
  tab = open_with(Kit.blank.song())
  expect tab.texts(css("#career")) == ["Nothing to chart yet. Give a loop some notes."]
  expect tab.count(css(".clips small", text: "No notes yet")) == 4
}

test "a column's bands are in proportion to its loops' energies" {
  tab = open_with(quintet([30, 96]))
  heights = tab.bounding_boxes(css(".peak i")).map(band => band.height)
  expect heights.map(height => (height / heights[0] * 90.0).round()) == [90.0, 70.0, 135.0, 160.0]
}

test "a clip shows its loop's notes in each of its bars, with low notes at the bottom" {
  tab = open_with(quintet([30, 96]))
  expect tab.attribute(css(".lane:nth-child(2) .clip path"), "d") == "M0 8h8M16 8h8M32 8h8M48 8h8"
}

test "a week's tip gives its first bar and the wish, and not what was measured" {
  tab = open_with(quintet([30, 96]))
  expect tab.attribute("Play from week 2", "data-tip") == "Play from bar 5. You wished for No. 5."
}

test "a hook's lane and its tip say that it waits, while it's ticked" {
  tab = open_with(quintet([30, 96]))
  expect tab.count(css(".waits")) == 0
  for label in ["Edit Verse", "Not before the peak"] { tab.click(label) }
  expect tab.texts(css(".lane button:has(.waits)")) == ["Verse"]
  expect tab.attribute("Edit Verse", "data-tip")
    == "Hook. It waits for the peak. Never plays with Chorus."
  tab.click("Not before the peak")
  expect tab.count(css(".waits")) == 0
  expect tab.attribute("Edit Verse", "data-tip") == "Hook. Never plays with Chorus."
}
