import ./samples { quintet }

test "the tones of a chord are shown in every octave, and in every bar that it comes round in" {
  song = quintet([30, 96])
  tones = chord_tones(song, song.loops[3].resized(2))
  expect tones.filter(tone => tone.step == 16).map(tone => tone.row) == [0, 2, 4, 7, 9, 11, 14]
}

test "drums get no guide, and nor does a rival of the chords" {
  song = Song { ..quintet([30, 96]), rivals: [(2, 3)] }
  expect chord_tones(song, song.loops[each(0, 3)]).is_empty()
}
