import codec
import sha256 { sha256 }
import ../rules/kits { Kit }
import ../rules/notation { line }
import ../rules/samples { quintet, shuffle }
import ../rules/song { Song }
import ../rules/strikes { Bar, Strike }
import ../rules/swing { Swing }
import ./ear { hat_times, left_of }

// At 180 beats a minute, a bar takes a second and a third.
const bytes_per_bar = 58_800 * 4

test "a recording is exactly as long as the song's bars, and ends in silence" {
  set_time_limit(120s)
  file = encode(Score.of(Song { ..quintet([20, 30]), bars: 9, tempo: 180 }))
  expect file.size == 44 + 9 * bytes_per_bar
  expect file.starts_with("RIFF") and file.le32(4) == u32(file.size - 8)
  expect file.le16(22) == 2 and file.le32(24) == 44_100 and file.le32(40) == u32(file.size - 44)
  expect file.le32(file.size - 4) == 0
}

test "a new rhythm for the crowned hook, of the same energy, changes no sample before the peak" {
  set_time_limit(120s)
  var song = Song { ..quintet([30, 96]), tempo: 180 }
  first_take = encode(Score.of(song))
  song.loops[4].notes = line("7-7- 7-7-")
  second_take = encode(Score.of(song))
  peak = 44 + 4 * bytes_per_bar
  expect first_take[..peak] == second_take[..peak]
  expect first_take[peak..peak + bytes_per_bar] != second_take[peak..peak + bytes_per_bar]
}

test "at any tempo, a recording ends on the last whole frame of its bars" {
  set_time_limit(120s)

  // Three bars take 720 / tempo seconds, which is a whole number of frames only at 60.
  (tempo, frames) = each((60, 529_200), (61, 520_524), (97, 327_340), (179, 177_385))
  file = encode(Score { tempo, bars: List.filled(3, Bar { played: [] }) })
  expect file.size == 44 + frames * 4
  expect file.le32(4) == u32(file.size - 8) and file.le32(40) == u32(frames * 4)
}

test "a song's last note is on time, though its steps aren't whole frames" {
  set_time_limit(120s)
  var score = Score { tempo: 179, bars: List.filled(24, Bar { played: [] }) }
  score.bars[23].added.push(Strike { sound: :drum(:snare), step: 15 })

  // Step 383 comes after 383 * 15 / 179 seconds, which is 1,415,388.3 frames.
  first_sound = encode(score)[44..].find_where(byte => byte != 0) else panic("it's silent")
  expect first_sound / 4 == 1_415_389
}

test "the crowned hook is in no sample before the peak, and is heard as soon as that begins" {
  set_time_limit(120s)
  score = Score.of(Song { ..quintet([30, 96]), tempo: 179 })
  var unhooked = copy score
  for edit bar in unhooked.bars { bar.played.retain(it => it.slot != 4) }
  (whole, rest) = (encode(score), encode(unhooked))

  // Four bars are 236,514 frames, rounded up.
  peak = 44 + 236_514 * 4
  expect whole[..peak] == rest[..peak]
  expect whole[peak..peak + 40 * 4] != rest[peak..peak + 40 * 4]
}

test "a ticked hook is in no sample before the peak" {
  set_time_limit(120s)
  score = Score.of(Song { ..quintet([99, 100]), tempo: 180, crowned: none, ticked: [3, 4] })
  var unhooked = copy score
  for edit bar in unhooked.bars { bar.played.retain(it => it.slot < 3) }
  (whole, rest) = (encode(score), encode(unhooked))
  peak = 44 + 4 * bytes_per_bar
  expect whole[..peak] == rest[..peak] and whole != rest
}

test "a week whose marks leave it one loop sounds like that loop alone, and with none is silent" {
  set_time_limit(120s)
  var song = Song { ..quintet([90, 96]), tempo: 180 }
  for slot in 0..5 { song.set_mark(slot, 0, :kept_out) }

  // The fill is in the fourth bar.
  fill = 44 + 3 * bytes_per_bar
  silent = encode(Score.of(song))
  expect silent[44..fill].all(byte => byte == 0) and silent[fill..fill + 400].any(byte => byte != 0)

  song.set_mark(1, 0, :pinned)
  alone = Song { ..song, loops: [song.loops[1]], marks: [] }
  expect encode(Score.of(song))[..fill] == encode(Score.of(alone))[..fill]
}

// The last version without swing gave these digests. Don't work them out afresh.
test "each kit's recording, with its fill, is byte for byte as it was before there was swing" {
  set_time_limit(120s)
  (kit, digest) = each(
    (Kit.synth_pop, "193c3a10b903ee73"),
    (Kit.bedroom_soul, "d8d66687b84847d4"),
    (Kit.house, "bd1d89e93f7bd5d3"),
  )

  file = encode(Score.of(Song { ..kit.song(), bars: 9, tempo: 179 }))
  expect codec.hex(sha256(file)[..8]) == digest
}

test "the second and fourth hats of every bar are as late as the swing says" {
  set_time_limit(120s)
  (swing, tempo, first_bar) = each(
    (Swing.off, 120, [0, 125, 250, 375]),
    (Swing.light, 120, [0, 146, 250, 396]),
    (Swing.medium, 120, [0, 167, 250, 417]),
    (Swing.hard, 60, [0, 375, 500, 875]),
  )

  file = encode(Score.of(Song { ..shuffle(swing), tempo }))
  expect hat_times(left_of(file))
    == List.filled_by(32, hat => hat / 4 * 240_000 / tempo + first_bar[hat % 4])
}

test "a song with no note on a second or fourth sixteenth is the same with any swing" {
  set_time_limit(120s)
  var song = shuffle(:off)
  for slot in 0..2 {
    song.loops[slot].notes.retain(note => note.step != 1 and note.step != 3)
  }

  straight = encode(Score.of(song))
  expect hat_times(left_of(straight)).size == 16
  for swing in Swing.all { expect encode(Score.of(Song { ..song, swing })) == straight }
}
