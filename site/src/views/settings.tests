import test_tabs { BrowserTab, css, open_tab }
import ../pages { clock, enter, lanes, open_with, positions }
import ../rules/samples { quintet }

with test_tabs

test "a song of any length ends on its last bar, with a short week if it needs one" {
  tab = open_with(quintet([30, 30, 96, 96]))
  enter(tab, "Bars", "10")
  expect clock(tab) == "Bar 1 of 10 · 0:00 / 0:20"
  widths = tab.bounding_boxes(css(".week")).map(box => box.width)
  expect widths.size == 3 and (widths[0] - 2.0 * widths[2]).abs() < 1.0
}

test "a length that can't be had is refused, and the field goes back" {
  tab = open_with(quintet([30, 30, 96, 96]))
  enter(tab, "Bars", each("7", "193", "", "12.5"))
  expect tab.has_text(css(".toast"), "Bars must be a whole number from 8 to 192, so it's still 16.")
  expect tab.value("Bars") == "16" and tab.is_disabled("Undo")
}

test "longer phrases make fewer weeks" {
  tab = open_with(quintet([20, 40, 96, 96]))
  tab.type("Phrase", "8 bars")
  expect positions(tab) == "71 1"
}

test "the settings are kept after a reload" {
  tab = open_with(quintet([30, 96]))
  tab.type("Title", " B-side ")
  tab.type("Tempo", "60")
  tab.type("Key", "F♯")
  tab.type("Scale", "dorian")
  tab.reload()
  expect ["Title", "Tempo", "Key", "Scale"].map(field => tab.value(field))
    == ["B-side", "60", "6", "dorian"]
  expect clock(tab) == "Bar 1 of 8 · 0:00 / 0:32"
}

test "a title that's still being typed is kept through a reload" {
  tab = open_with(quintet([30, 96]))
  tab.type("Title", "Demo")
  tab.reload()
  expect tab.value("Title") == "Demo"
}

test "whatever is typed in any field is kept when the page goes" {
  set_time_limit(120s)
  fields = css("input:not([type=checkbox])")
  labels = ["Title", "Bars", "Tempo", "Name"]
  tab = open_with(quintet([30, 96]))
  expect tab.count(fields) == labels.size
  for label in labels {
    tab.type(label, "99")
    tab.reload()
    expect tab.value(label) == "99"
  }
}

test "a tab that's closed with the focus in a field doesn't undo another tab's change to it" {
  tab = open_with(quintet([30, 96]))
  tab.focus("Title")
  other = open_tab("/")
  enter(other, "Title", "Remix")
  tab.close()
  other.reload()
  expect other.value("Title") == "Remix"
}

test "choosing a swing is one step for Undo, starts nothing, and moves nothing that's drawn" {
  set_time_limit(120s)
  tab = open_tab("/")
  tab.click("Edit Big beat")
  expect tab.value("Swing") == "off"
  expect tab.texts(css("label:has([value=off]) option")) == ["Off", "Light", "Medium", "Hard"]
  before = drawn(tab)
  tab.type("Swing", "Hard")
  expect tab.value("Swing") == "hard" and tab.is_visible("Play") and drawn(tab) == before
  tab.click("Undo")
  expect tab.value("Swing") == "off" and tab.is_disabled("Undo")
}

// The chart's places, the lanes, a clip's notes, and the editor's energy and notes.
fn drawn(tab: BrowserTab) -> List<Text> {
  notes = List.filled_by(tab.count(css(".note")), index => {
    tab.attribute(css(":nth-child({index + 1} of .note)"), "x") else panic("it has no place")
  })

  clip = tab.attribute(css(".lane:nth-child(2) .cell:nth-child(12) .clip path"), "d")
  [positions(tab), clip else panic("it has no clip")]
    + lanes(tab)
    + tab.texts(css("#editor dd"))
    + notes
}

test "a tempo that can't be had is refused, and leaves nothing to undo" {
  tab = open_tab("/")
  for tempo in ["59", "181"] {
    enter(tab, "Tempo", tempo)
    expect tab.is_visible("Tempo must be a whole number from 60 to 180, so it's still 120.")
    expect tab.value("Tempo") == "120" and tab.is_disabled("Undo")
    tab.click("Dismiss")
    expect tab.count(css(".toast")) == 0
  }
}
