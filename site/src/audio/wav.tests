import ../rules/notation { line }
import ../rules/samples { quintet }
import ../rules/song { Song }

// At 180 beats a minute, a bar takes a second and a third.
const bytes_per_bar = 58_800 * 4

test "a recording is exactly as long as the song's bars, and ends in silence" {
  set_time_limit(120s)
  file = encode(Score.of(Song { ..quintet([20, 30]), bars: 9, tempo: 180 }))
  expect file.size == 44 + 9 * bytes_per_bar
  expect file.starts_with("RIFF") and file.le32(4) == u32(file.size - 8)
  expect file.le16(22) == 2 and file.le32(24) == 44_100 and file.le32(40) == u32(file.size - 44)
  expect file.le32(file.size - 4) == 0
}

test "rewriting the reserved hook changes no sample before the peak" {
  set_time_limit(120s)
  var song = Song { ..quintet([30, 96]), tempo: 180 }
  first_take = encode(Score.of(song))
  song.loops[4].notes = line("7-7- 7-7-")
  second_take = encode(Score.of(song))
  peak = 44 + 4 * bytes_per_bar
  expect first_take[..peak] == second_take[..peak]
  expect first_take[peak..peak + bytes_per_bar] != second_take[peak..peak + bytes_per_bar]
}
