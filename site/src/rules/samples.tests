// Songs for the tests to share.
import ./curve { Curve, Level, Spot }
import ./harmony { Key }
import ./instruments { Instrument, Octave }
import ./kits { Kit }
import ./loops { Loop, LoopBars, Note, Slot }
import ./marks { MarkKind }
import ./notation { hits, line }
import ./song { PhraseBars, Song, SongBars, Tempo }
import ./swing { Swing }

// A curve that holds each level for an equal share of the song.
pub fn stairs(levels: [Level]) -> Curve {
  Curve {
    levels: List.filled_by(curve.points, point => levels[point * levels.size / curve.points]),
  }
}

// A song of five loops that's small enough to work out by hand, with a week for each wish. The
// loops' energies are 90, 70, 135, 120 and 160. The verse and the chorus are rivals, so its fullest
// mix has 455.
pub fn quintet(wishes: [Level]) -> Song {
  Song {
    title: "Quintet",
    curve: stairs(wishes),
    bars: wishes.size * 4,
    loops: [
      Loop { slot: 0, name: "Kick", instrument: :kit, notes: hits(["x... x... x... x..."]) },
      Loop { slot: 1, name: "Root", instrument: :round_bass, notes: line("7--- ----") },
      Loop { slot: 2, name: "Pad", instrument: :pad, notes: line("0--- ---- ---- ----") },
      Loop { slot: 3, name: "Verse", instrument: :pluck, notes: line("0... 0...") },
      Loop { slot: 4, name: "Chorus", instrument: :lead, notes: line("7... 7... 7... 7...") },
    ],
    rivals: [(3, 4)],
    crowned: 4,
  }
}

// The peak is a last week of one bar, and the crowned hook rests until its third bar.
pub fn late_hook() -> Song {
  var song = Song { ..quintet([30, 30, 30]), bars: 9 }
  song.curve.nudge(180, 192, 70)
  song.loops[4] = Loop {
    ..song.loops[4],
    bars: 4,
    notes: [Note { row: 7, step: 36, length: 4 }, Note { row: 9, step: 44, length: 12 }],
  }

  song
}

// Eight bars at 120, with a hat on each of the first four sixteenths and two bass notes, of which
// the first is on a sixteenth that swings. Both loops are pinned in both weeks.
pub fn shuffle(swing: Swing) -> Song {
  var song = Song { ..Kit.blank.song(), bars: 8, tempo: 120, swing }
  song.loops[0].notes = hits(["", "", "", "", "xxxx"])
  song.loops[1].notes = line("...7 -... 7--.")
  for slot in 0..2 {
    for week in 0..2 { song.set_mark(slot, week, :pinned) }
  }

  song
}

// Each of these is wrapped to fit the loop that the note is written in.
pub data NoteSeed { row: u8, bar: u8, step: u8, length: u8 }

pub data LoopSeed {
  slot: Slot,
  instrument: Instrument,
  bars: LoopBars,
  octave: Octave,
  notes: List<NoteSeed>,
}

// A run of marks along a lane. Each number is wrapped to fit the song.
pub data MarkSeed { lane: u8, week: u8, more_weeks: u8, kind: MarkKind }

// The song with those marks, which are given in weeks of four bars, whatever its phrase is.
pub fn with_marks(song: Song, seeds: [MarkSeed]) -> Song {
  var marked = Song { ..song, phrase_bars: 4 }
  if song.loops.is_empty() { return song }
  weeks = song.bars.ceil_div(4)
  for seed in seeds {
    first = Int(seed.week) % weeks
    for week in first..=first + Int(seed.more_weeks) % (weeks - first) {
      marked.set_mark(song.loops[seed.lane % song.loops.size].slot, week, seed.kind)
    }
  }

  Song { ..marked, phrase_bars: song.phrase_bars }
}

// Plain values that a test can generate, each of which stands for a song.
pub data SongSeed {
  bars: SongBars,
  phrase_bars: PhraseBars,
  tempo: Tempo,
  swing: Swing,
  home_key: Key,
  loops: List<LoopSeed>,
  rivals: List<(Slot, Slot)>,
  crowned: Slot?,
  ticked: List<Slot>,
  strokes: List<(Spot, Spot)>,
}

pub fn SongSeed.song(self) -> Song {
  var song = Song {
    title: "",
    curve: Curve.flat(30),
    bars: @bars,
    phrase_bars: @phrase_bars,
    tempo: @tempo,
    swing: @swing,
    home_key: @home_key,
    rivals: @rivals,
    crowned: @crowned,
  }

  for seed in @loops { song.put(seed.part()) }
  song.ticked = @ticked.filter(slot => song.find(slot)?.role() == :hook)
  for (from, to) in @strokes { song.curve.draw(from, to) }
  song
}

fn LoopSeed.part(self) -> Loop {
  var part = Loop { slot: @slot, name: "", instrument: @instrument, bars: @bars, octave: @octave }
  for seed in @notes {
    step = (Int(seed.bar) * 16 + Int(seed.step)) % part.steps()
    part.write(Note {
      row: Int(seed.row) % part.role().rows,
      step,
      length: min(1 + Int(seed.length), part.steps() - step),
    })
  }

  part
}
