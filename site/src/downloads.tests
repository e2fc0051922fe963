import test_tabs { becomes_true }
import ./pages { open_with }
import ./rules/samples { quintet }

test "the song that's on the page can be saved as sound, and as notes" with test_tabs {
  set_time_limit(120s)
  tab = open_with(quintet([20, 30]))
  tab.type("Title", "Demo")
  tab.click("WAV")
  expect becomes_true(10s, () => tab.downloads().size == 1)
  tab.click("MIDI")
  files = tab.downloads()
  expect files.map(file => file.name) == ["Demo.wav", "Demo.mid"]

  // Eight bars take sixteen seconds.
  expect files[0].body.size == 44 + 16 * 44_100 * 4
  expect files[1].body.starts_with("MThd") and files[1].body.contains("Chorus")
}
