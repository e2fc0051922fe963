import test_tabs { BrowserTab, css, open_tab }
import ../pages { lanes, open_with }
import ../rules/kits { Kit }
import ../rules/samples { quintet }
import ../rules/song { Song }

with test_tabs

test "marking two loops as rivals parts them, and either can make peace" {
  tab = open_with(quintet([30, 46, 65, 96]))
  tab.click("Pad")
  (kick, pad) = (lanes(tab)[0], lanes(tab)[2])
  for week in 0..4 { expect kick[week] == '.' or pad[week] == '.' }
  tab.click("Edit Pad")
  expect tab.is_checked("Kick") and not tab.is_checked("Root")
  expect tab.attribute("Edit Pad", "data-tip") == "Chords. Never plays with Kick."
  tab.click("Kick")
  expect lanes(tab)[..3] == ["..##", ".###", "####"]
}

test "saving another hook for the peak frees the first" {
  tab = open_with(quintet([30, 46, 65, 96]))
  tab.click("Edit Verse")
  tab.click("Save this hook for the peak")
  expect lanes(tab)[3] == "...#"
  tab.click("Edit Chorus")
  expect not tab.is_checked("Save this hook for the peak")
}

test "a longer loop measures the same, and a higher one measures more" {
  tab = open_with(quintet([30, 96]))
  tab.click("Edit Chorus")
  tab.type("Length", "4 bars")
  tab.type("Sound", "Bell")
  tab.type("Octave", "High")
  expect tab.count(css(".note")) == 16 and tab.value("Sound") == "bell"
  expect tab.texts(css("#editor dd")) == ["4.0 notes a bar", "around C6", "180 points"]
}

test "a name that's left half typed goes to its own loop, and a blank one is ignored" {
  tab = open_with(quintet([30, 96]))
  tab.type("Name", "Thump")
  tab.click("Edit Root")
  tab.type("Name", " ")
  tab.press("enter")
  expect tab.texts(css(".lane button")) == ["Thump", "Root", "Pad", "Verse", "Chorus"]
}

test "a variation is a rival of its original, and of that loop's rivals" {
  tab = open_with(quintet([30, 96]))
  tab.click("Edit Verse")
  tab.click("Make a variation")
  expect tab.value("Name") == "Verse 2" and tab.count(css(".note")) == 2
  expect tab.is_checked("Verse") and tab.is_checked("Chorus") and not tab.is_checked("Pad")
}

test "loops can be added up to ten" {
  tab = open_with(quintet([30, 96]))
  for _ in 0..5 { tab.click("Add a bass loop") }
  expect tab.texts(css(".lane button"))[..4] == ["Kick", "Root", "Bass", "Bass 2"]
  expect tab.is_disabled("Add a hook loop") and tab.is_disabled("Make a variation")
}

test "a double click on Remove takes only one loop" {
  tab = open_with(quintet([30, 96]))
  tab.double_click("Remove")
  expect tab.texts(css(".lane button")) == ["Root", "Pad", "Verse", "Chorus"]
}

test "every loop can be removed, and Undo brings one back" {
  tab = open_with(quintet([30, 96]))
  for _ in 0..5 { tab.click("Remove") }
  expect tab.count(css("#editor")) == 0
  tab.click("Undo")
  expect tab.value("Name") == "Chorus" and tab.is_checked("Save this hook for the peak")
}

test "an unticked copy of the reserved hook waits for the peak, while it has the same tune" {
  var song = Kit.synth_pop.song()
  song.add_variation(copy song.loops[7], 8)
  tab = open_with(Song { ..song, ticked: [] })
  tab.click("Edit Big chorus 2")
  expect tab.texts(css(".lane button"))[8] == "Big chorus 2"
  expect tab.has_text(css("#career"), "in week 12 of 16")
  expect lanes(tab)[8].starts_with(".".repeat(11))
  expect tab.attribute("Edit Big chorus 2", "data-tip")
    == "Hook. It has the saved hook's tune, so it waits for the peak too. "
      + "Never plays with Verse tune or Big chorus."

  // With a note of its own, it's another tune.
  tab.press_in(css("#grid"), "enter")
  expect lanes(tab)[8][..11].has('#')
}

// Gives the opening song's Big chorus a variation that lacks its last note.
fn open_with_another_ending() -> BrowserTab {
  tab = open_tab("/")
  tab.click("Edit Big chorus")
  tab.click("Make a variation")
  notes = tab.count(css(".note"))
  tab.point_at(css("#grid"), 62.5, 6.5)
  tab.pointer_down()
  tab.pointer_up()
  expect tab.value("Name") == "Big chorus 2" and tab.count(css(".note")) == notes - 1
  tab
}

test "another ending for the reserved hook doesn't give it away" {
  set_time_limit(120s)
  tab = open_with_another_ending()
  expect lanes(tab)[8][..11] == "..........."
  expect lanes(tab)[7][..12] == "...........#"
}
