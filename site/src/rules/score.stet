// A score lists the notes of a song, or of one loop alone. Playback and both files are made from
// it. The claims here say which notes it has, and promises.stet has the rules that those keep.
import ./arrangement { arrange }
import ./loops { Loop, Slot, steps_per_bar, steps_per_beat }
import ./mixes { Mix }
import ./phrases
import ./song { PhraseBars, Song, Tempo }
import ./strikes { Bar, announces_jumps, cue, has_all_of, is_from, is_percussion, play, write_bar }
import ./swing { Swing }

// `bars` has the notes as they were written, and `swing` moves them as they're played.
pub data Score { tempo: Tempo, swing: Swing = :off, bars: List<Bar>, form: Form = :solo }

// A song is played in weeks, and a loop that's heard alone has none.
pub type Form = song(Plan) | solo

// `mixes` has each week's mix, and `loops` has all of the song's loops, whether or not they play.
pub data Plan { phrase_bars: PhraseBars, mixes: List<Mix>, loops: List<Loop> }

pub fn Score.steps(self) -> Int { @bars.size * steps_per_bar }

pub fn seconds_per_step(tempo: Tempo) -> F64 { 60.0 / F64(tempo * steps_per_beat) }

pub fn Score.of(song: Song) -> Score {
  claim result.bars.size == song.bars
  claim result.tempo == song.tempo and result.swing == song.swing
  claim result.form is :song(plan) and plan.phrase_bars == song.phrase_bars
  claim result.form is :song(plan) and plan.loops == song.loops
  claim result.form is :song(plan)
    and plan.mixes.size == song.bars.ceil_div(song.phrase_bars)
    and plan.mixes == arrange(song).sections.map(section => section.mix)

  // The loops that are heard in a week are exactly those of its mix.
  claim every week, section in arrange(song).sections {
    every slot: Slot { is_heard(song, result, slot, week) == section.mix.has(slot) }
  }

  // A note's slot tells the truth. It's one of that loop's own notes, in its place.
  claim every number, bar in result.bars {
    every it in bar.played {
      any part in song.loops { is_from(part, song.home_key, cue(song, part, number), it) }
    }
  }

  // A loop that's in a week plays all of its notes, in every bar of that week.
  claim every number, bar in result.bars {
    every part in song.loops {
      if arrange(song).sections[number / song.phrase_bars].mix.has(part.slot) {
        has_all_of(part, song.home_key, cue(song, part, number), bar.played)
      }
    }
  }

  // What the arranger adds can't be taken for a loop, and it stays inside its bar.
  claim every bar in result.bars {
    every strike in bar.added { is_percussion(strike) }
  }

  // It adds a fill before every big jump and a crash after it, and nothing anywhere else.
  claim every number, bar in result.bars { announces_jumps(song, arrange(song), number, bar.added) }

  track = arrange(song)
  score = Score {
    tempo: song.tempo,
    swing: song.swing,
    bars: List.filled_by(song.bars, number => write_bar(song, track, number)),
    form: :song(Plan {
      phrase_bars: song.phrase_bars,
      mixes: track.sections.map(section => section.mix),
      loops: song.loops,
    }),
  }

  prove every week, section in track.sections {
    every part in song.loops {
      if section.mix.has(part.slot) and part.has_notes() { is_heard(song, score, part.slot, week) }
    }
  } by {
    is_heard_in_time(song, score, part, week)
  }

  score
}

// One loop by itself, to listen to while it's being written.
pub fn Score.solo(song: Song, part: Loop) -> Score {
  claim result.swing == song.swing and result.form is :solo

  bars = List.filled_by(part.bars, number => Bar {
    played: play(part, song.home_key, number, part.bars - number),
  })

  Score { tempo: song.tempo, swing: song.swing, bars, form: :solo }
}

// However short a week is, some note of a loop comes round before it's over.
proof fn is_heard_in_time(song: Song, score: Score, part: Loop, week: Size) {
  spec start = week * song.phrase_bars

  require score.bars.size == song.bars
  require start < song.bars and part.has_notes()
  require every number, bar in score.bars {
    if number / song.phrase_bars == week {
      has_all_of(part, song.home_key, cue(song, part, number), bar.played)
    }
  }

  claim is_heard(song, score, part.slot, week)

  bars = min(song.phrase_bars, song.bars - start)
  if part.notes.min_by(note => note.step) is some(first) {
    number = start + first.step / steps_per_bar - part.entry_bar(bars)

    // The loop's first note falls in this bar, which is inside the week.
    prove cue(song, part, number).own_bar == first.step / steps_per_bar
  }
}

// Whether a song's score has a note from this slot, anywhere in a week.
pub spec fn is_heard(song: Song, score: Score, slot: Slot, week: Int) -> Bool {
  any number, bar in score.bars {
    number / song.phrase_bars == week and any it in bar.played { it.slot == slot }
  }
}
