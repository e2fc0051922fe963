import test_tabs { becomes_true }
import ./audio/ear { hat_times, left_of }
import ./audio/midi_reader { read_tracks }
import ./pages { open_with }
import ./rules/samples { quintet, shuffle }

test "the song that's on the page can be saved as sound, and as notes" with test_tabs {
  set_time_limit(120s)
  tab = open_with(quintet([20, 30]))
  tab.type("Title", "Demo")
  tab.click("WAV")
  expect becomes_true(10s, () => tab.downloads().size == 1)
  tab.click("MIDI")
  files = tab.downloads()
  expect files.map(file => file.name) == ["Demo.wav", "Demo.mid"]

  // Eight bars take sixteen seconds.
  expect files[0].body.size == 44 + 16 * 44_100 * 4
  expect files[1].body.starts_with("MThd") and files[1].body.contains("Chorus")
}

test "both files have the swing that was chosen" with test_tabs {
  set_time_limit(120s)
  tab = open_with(shuffle(:off))
  tab.type("Swing", "Medium")
  tab.click("WAV")
  expect becomes_true(10s, () => tab.downloads().size == 1)
  tab.click("MIDI")
  files = tab.downloads()
  expect hat_times(left_of(files[0].body))[..4] == [0, 167, 250, 417]
  expect read_tracks(files[1].body, per_beat: 12)[1].notes[..4].map(note => note.start)
    == [0, 4, 6, 10]
}
