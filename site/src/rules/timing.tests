import ./loops { Loop, Note }
import ./notation { line }
import ./samples { quintet }

// The ticks on which each note begins and ends, in the order that they begin.
fn ticks_played(score: Score) -> List<(Int, Int)> {
  var spans = List<(Int, Int)>()
  for number, bar in score.bars {
    for strike in bar.strikes() {
      start = score.swing.start_of(number * 16 + strike.step)
      spans.push((start, start + ticks_held(score, strike, start)))
    }
  }

  spans.sorted()
}

test "a late note keeps its length over a bar line, but ends with its week, and with the song" {
  stab = Loop { slot: 0, name: "", instrument: :pluck, notes: line(".... .... .... ...0") }
  song = Song {
    ..quintet([50, 50]),
    bars: 9,
    phrase_bars: each(4, 8),
    swing: :medium,
    loops: [stab],
  }

  spans = ticks_played(Score.of(song))
  expect spans.map(span => span.0) == List.filled_by(9, bar => bar * 384 + 368)
  expect spans.map(span => span.1 - span.0)
    == [24, 24, 24, if song.phrase_bars == 4 { 16 } else { 24 }, 24, 24, 24, 16, 16]
}

test "a loop that's heard alone has no weeks, so its last note keeps its length" {
  notes = [Note { row: 0, step: 61, length: 3 }]
  part = Loop { slot: 0, name: "", instrument: :pluck, bars: 4, notes }
  song = Song { ..quintet([50, 50]), swing: :hard, loops: [part] }
  expect ticks_played(Score.solo(song, part)) == [(61 * 24 + 12, 64 * 24 + 12)]
}
