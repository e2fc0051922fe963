import ./instruments { Instrument }
import ./kits { Kit }
import ./loops { Note }
import ./model { Heard }
import ./samples { MarkSeed, SongSeed, late_hook, quintet, with_marks }
import ./transitions

// The notes that carry a loop's slot, in the model's terms.
fn heard(score: Score, part: Loop) -> List<Heard> {
  var notes = List<Heard>()
  for number, bar in score.bars {
    for it in bar.played.filter(it => it.slot == part.slot) {
      (instrument, pitch) = match it.strike.sound {
        :tone(which, height) => (which, height)
        :drum(drum) => (Instrument.kit, drum.pitch)
        :riser => panic("no loop plays a riser")
      }

      expect instrument == part.instrument
      (start, velocity) = (number * 16 + it.strike.step, it.strike.velocity)
      notes.push(Heard { start, pitch, end: start + it.strike.length, velocity })
    }
  }

  notes.sorted()
}

test "a loop plays all of its notes for the whole of a week, or none of them" (seed: SongSeed) {
  song = seed.song()
  (track, score) = (arrange(song), Score.of(song))
  for part in song.loops {
    expect heard(score, part) == model.notes_of(song, track, part)
  }
}

test "each kit's loops are played as they're written" {
  song = each(Kit.synth_pop, Kit.bedroom_soul, Kit.house).song()
  (track, score) = (arrange(song), Score.of(song))
  for part in song.loops {
    expect heard(score, part) == model.notes_of(song, track, part)
  }
}

test "a fill takes the bar before a big jump, and a crash begins the bar after it" {
  score = Score.of(quintet([30, 46, 100]))
  expect score.bars.map(bar => bar.added.size) == [0, 0, 0, 0, 0, 0, 0, 9, 1, 0, 0, 0]
  expect score.bars[7].added.map(strike => strike.step) == [0, 8, 9, 10, 11, 12, 13, 14, 15]
  expect score.bars[8].added[0].sound == :drum(:crash)
}

test "a long chord is cut off where the song ends" {
  pad = Loop {
    slot: 0,
    name: "Pad",
    instrument: :pad,
    bars: 4,
    notes: [Note { row: 0, step: 4, length: 60 }],
  }

  score = Score.of(Song { ..quintet([50, 50]), bars: 9, loops: [pad] })
  expect score.bars[4].strikes().map(strike => strike.length) == [60, 60, 60]
  expect score.bars[8].strikes().map(strike => strike.length) == [12, 12, 12]
  expect score.bars[8].strikes().map(strike => strike.sound)
    == [:tone(:pad, 60), :tone(:pad, 64), :tone(:pad, 67)]
}

test "a hook that begins with a rest is still heard at a peak in a short last week" {
  song = late_hook()
  expect heard(Score.of(song), song.loops[4]).map(note => (note.start, note.end))
    == [(8 * 16 + 4, 8 * 16 + 8), (8 * 16 + 12, 9 * 16)]
}

test "a loop is heard in every week that it's in, wherever its note is and however short the week" {
  for bars in 8..=16 {
    for step in 0..64 {
      part = Loop { slot: 0, name: "", instrument: :bell, bars: 4, notes: [Note { row: 0, step }] }
      song = Song { ..quintet([50, 50]), bars, phrase_bars: 8, loops: [part] }
      notes = heard(Score.of(song), part)
      expect notes == model.notes_of(song, arrange(song), part)
      expect notes.any(note => note.start >= (bars - 1) / 8 * 8 * 16)
    }
  }
}

test "no copy of the crowned hook is heard early, on any sound, in any octave, at any length" {
  var song = each(Kit.synth_pop.song(), Kit.house.song(), quintet([30, 70, 85, 96]))
  hook = copy song.loops[song.loops.size - 1]
  expect song.crowned == hook.slot
  twin = Loop {
    ..hook.resized(4),
    slot: 9,
    instrument: each(Instrument.lead, Instrument.bell),
    octave: each(-1, 0, 1),
  }

  song.put(twin)
  peak_step = phrases.peak(song) * song.phrase_bars * 16
  expect heard(Score.of(song), twin).all(note => note.start >= peak_step)
}

test "a week with every loop kept out has no sound but the fill in its last bar" {
  var song = Kit.synth_pop.song()
  for slot in 0..8 { song.set_mark(slot, 10, :kept_out) }
  bars = Score.of(song).bars
  expect bars.size == 64 and bars[39].added.is_empty()
  expect bars[40..44].map(bar => bar.strikes()) == [[], [], [], transitions.fill()]
}

test "swing changes no energy, no place, no week's loops, no fill and no written note" (
  seed: SongSeed,
  marks: List<MarkSeed>,
) {
  set_time_limit(120s)
  song = with_marks(each(seed.song(), Song { ..Kit.house.song(), swing: seed.swing }), marks)
  straight = Song { ..song, swing: :off }
  expect arrange(song) == arrange(straight)
  expect Score.of(song) == Score { ..Score.of(straight), swing: song.swing }
}
