import ./samples { SongSeed, quintet }

// The steps of the whole song on which a loop starts a note.
fn onsets(score: Score, slot: Slot) -> Set<Int> {
  var steps = Set<Int>()
  for number, bar in score.bars {
    for it in bar.played {
      if it.slot == slot { steps.add(number * 16 + it.strike.step) }
    }
  }

  steps
}

test "a loop plays all of its notes for the whole of a phrase, or none of them" (seed: SongSeed) {
  song = seed.song()
  (track, score) = (arrange(song), Score.of(song))
  for part in song.loops {
    var expected = Set<Int>()
    for step in 0..song.bars * 16 {
      is_playing = track.sections[step / 16 / song.phrase_bars].mix.has(part.slot)
      if is_playing and part.notes.any(note => note.step == step % part.steps()) {
        expected.add(step)
      }
    }

    expect onsets(score, part.slot) == expected
  }
}

test "a fill takes the bar before a big jump, and a crash begins the bar after it" {
  score = Score.of(quintet([30, 46, 100]))
  expect score.bars.map(bar => bar.added.size) == [0, 0, 0, 0, 0, 0, 0, 9, 1, 0, 0, 0]
  expect score.bars[7].added.map(strike => strike.step) == [0, 8, 9, 10, 11, 12, 13, 14, 15]
  expect score.bars[8].added[0].sound == :drum(:crash)
}

test "a long chord is cut off where the song ends" {
  pad = Loop {
    slot: 0,
    name: "Pad",
    instrument: :pad,
    bars: 4,
    notes: [Note { row: 0, step: 4, length: 60 }],
  }

  score = Score.of(Song { ..quintet([50, 50]), bars: 9, loops: [pad] })
  expect score.bars[4].strikes().map(strike => strike.length) == [60, 60, 60]
  expect score.bars[8].strikes().map(strike => strike.length) == [12, 12, 12]
  expect score.bars[8].strikes().map(strike => strike.sound)
    == [:tone(:pad, 60), :tone(:pad, 64), :tone(:pad, 67)]
}
