import test_tabs { BrowserTab, css, open_tab }
import ../gestures { brush_row }
import ../pages { enter, lanes, open_shared, open_with, positions, ticks }
import ../rules/kits { Kit }
import ../rules/samples { quintet }
import ../rules/song { Song }

with test_tabs

test "making two loops rivals parts them, and either can make peace" {
  tab = open_with(quintet([30, 46, 65, 96]))
  tab.click("Pad")
  (kick, pad) = (lanes(tab)[0], lanes(tab)[2])
  for week in 0..4 { expect kick[week] == '.' or pad[week] == '.' }
  tab.click("Edit Pad")
  expect tab.is_checked("Kick") and not tab.is_checked("Root")
  expect tab.attribute("Edit Pad", "data-tip") == "Chords. Never plays with Kick."
  tab.click("Kick")
  expect lanes(tab)[..3] == ["..##", ".###", "####"]
}

test "crowning another hook frees the first" {
  tab = open_with(quintet([30, 46, 65, 96]))
  tab.click("Edit Verse")
  tab.click("Save this hook for the peak")
  expect lanes(tab)[3] == "...#"
  tab.click("Edit Chorus")
  expect not tab.is_checked("Save this hook for the peak") and ticks(tab).is_empty()
}

test "a longer loop measures the same, and a higher one measures more" {
  tab = open_with(quintet([30, 96]))
  tab.click("Edit Chorus")
  tab.type("Length", "4 bars")
  tab.type("Sound", "Bell")
  tab.type("Octave", "High")
  expect tab.count(css(".note")) == 16 and tab.value("Sound") == "bell"
  expect tab.texts(css("#editor dd")) == ["4.0 notes a bar", "around C6", "180 points"]
}

test "a name that's left half typed goes to its own loop, and a blank one is ignored" {
  tab = open_with(quintet([30, 96]))
  tab.type("Name", "Thump")
  tab.click("Edit Root")
  enter(tab, "Name", " ")
  expect tab.texts(css(".lane button")) == ["Thump", "Root", "Pad", "Verse", "Chorus"]
}

test "a variation is a rival of its original, and of that loop's rivals" {
  tab = open_with(quintet([30, 96]))
  tab.click("Edit Verse")
  tab.click("Make a variation")
  expect tab.value("Name") == "Verse 2" and tab.count(css(".note")) == 2
  expect tab.is_checked("Verse") and tab.is_checked("Chorus") and not tab.is_checked("Pad")
}

test "loops can be added up to ten" {
  tab = open_with(quintet([30, 96]))
  for _ in 0..5 { tab.click("Add a bass loop") }
  expect tab.texts(css(".lane button"))[..4] == ["Kick", "Root", "Bass", "Bass 2"]
  expect tab.is_disabled("Add a hook loop") and tab.is_disabled("Make a variation")
}

test "a double click on Remove takes only one loop" {
  tab = open_with(quintet([30, 96]))
  tab.double_click("Remove")
  expect tab.texts(css(".lane button")) == ["Root", "Pad", "Verse", "Chorus"]
}

test "every loop can be removed, and Undo brings one back" {
  tab = open_with(quintet([30, 96]))
  for _ in 0..5 { tab.click("Remove") }
  expect tab.count(css("#editor")) == 0
  tab.click("Undo")
  expect tab.value("Name") == "Chorus" and tab.is_checked("Save this hook for the peak")
}

test "an unticked copy of the crowned hook waits for the peak, while it has the same tune" {
  var song = Kit.synth_pop.song()
  song.add_variation(copy song.loops[7], 8)
  tab = open_with(Song { ..song, ticked: [] })
  tab.click("Edit Big chorus 2")
  expect tab.texts(css(".lane button"))[8] == "Big chorus 2"
  expect tab.has_text(css("#career"), "in week 12 of 16")
  expect lanes(tab)[8].starts_with(".".repeat(11))
  expect tab.attribute("Edit Big chorus 2", "data-tip")
    == "Hook. It has the saved hook's tune, so it waits for the peak too. "
      + "Never plays with Verse tune or Big chorus."
  expect tab.texts(css(".lane button:has(.waits)")) == ["Big chorus 2"]

  // With a note of its own, it's another tune.
  tab.press_in(css("#grid"), "enter")
  expect lanes(tab)[8][..11].has('#') and tab.count(css(".waits")) == 0
}

// Gives the opening song's Big chorus a variation that lacks its last note.
fn open_with_another_ending() -> BrowserTab {
  tab = open_tab("/")
  tab.click("Edit Big chorus")
  tab.click("Make a variation")
  notes = tab.count(css(".note"))
  brush_row(tab, 6, [62])
  expect tab.value("Name") == "Big chorus 2" and tab.count(css(".note")) == notes - 1
  tab
}

fn expect_the_ending_to_wait(tab: BrowserTab) {
  drawn = lanes(tab)
  expect drawn[8][..11] == "..........." and drawn[7][..12] == "...........#"
  expect ticks(tab) == ["Big chorus 2"]
}

test "another ending for the crowned hook doesn't give it away, after a reload or from a link" {
  set_time_limit(120s)
  tab = open_with_another_ending()
  expect_the_ending_to_wait(tab)
  tab.reload()
  expect_the_ending_to_wait(tab)
  expect_the_ending_to_wait(open_shared(tab))
}

test "another ending plays early once it's unticked, and Undo brings the tick back" {
  set_time_limit(120s)
  tab = open_with_another_ending()
  tab.click("Not before the peak")
  expect lanes(tab)[8] == ".....####......."
  tab.click("Undo")
  expect_the_ending_to_wait(tab)
}

test "crowning a ticked hook swaps the two, as one change" {
  set_time_limit(120s)
  tab = open_with_another_ending()
  tab.click("Save this hook for the peak")
  expect not tab.is_visible("Not before the peak")
  drawn = lanes(tab)
  expect drawn[7][..11] == "..........." and drawn[8][..12] == "...........#"
  expect ticks(tab) == ["Big chorus"]
  tab.click("Undo")
  expect_the_ending_to_wait(tab)
}

test "a ticked hook waits without a crown, wherever the peak goes" {
  set_time_limit(120s)
  tab = open_tab("/")
  expect not tab.is_visible("Not before the peak")
  for label in ["Edit Verse tune", "Not before the peak"] { tab.click(label) }
  expect lanes(tab)[6..8].all(lane => lane[..11] == "...........")
  for label in ["Edit Big chorus", "Save this hook for the peak"] { tab.click(label) }
  expect ticks(tab) == ["Verse tune"] and lanes(tab)[6][..11] == "..........."
  tab.click("Overnight smash")
  expect tab.has_text(css("#career"), "in week 3 of 16") and lanes(tab)[6][..2] == ".."
}

test "if every loop waits, none plays until the peak, and a removed hook leaves no tick" {
  set_time_limit(120s)
  tab = open_with_another_ending()
  for name in tab.texts(css(".lane button"))[..7] {
    tab.click("Edit {name}")
    tab.click("Remove")
  }

  drawn = lanes(tab)
  expect drawn[0][..12] == "...........#" and drawn[1][..11] == "..........."
  expect positions(tab).starts_with("– ".repeat(11) + "1 ") and tab.value("Bars") == "64"

  // The jump from silence still gets its fill.
  expect drawn[2][..11] == "..........#"

  // The new hooks take the lowest free slots, so the last of them has Big chorus 2's.
  for label in ["Edit Big chorus 2", "Remove"] { tab.click(label) }
  for _ in 0..8 { tab.click("Add a hook loop") }
  expect ticks(tab).is_empty()
}
