// Writes an arrangement out note by note. Playback and every export are made from a score, so the
// claims here are about the notes that someone hears.
import ./arrangement { arrange, has_loop_left }
import ./loops { Loop, Slot, is_same_tune, steps_per_bar, steps_per_beat }
import ./mixes { Mix }
import ./phrases
import ./ruling { Ruling, is_for, is_marked, may_play }
import ./song { PhraseBars, Song, Tempo }
import ./strikes { Bar, announces_jumps, cue, has_all_of, is_from, is_percussion, play, write_bar }
import ./swing { Swing }

// `mixes` has each week's mix, and `loops` has the loops that those name. Both are empty unless
// the score is a whole song's. `bars` has the notes as they were written, and `swing` moves them as
// they're played.
pub data Score {
  tempo: Tempo,
  swing: Swing = :off,
  bars: List<Bar>,
  phrase_bars: PhraseBars = 4,
  mixes: List<Mix> = [],
  loops: List<Loop> = [],
}

pub fn Score.steps(self) -> Int { @bars.size * steps_per_bar }

pub fn seconds_per_step(tempo: Tempo) -> F64 { 60.0 / F64(tempo * steps_per_beat) }

pub fn Score.of(song: Song) -> Score {
  spec phrase_bars = song.phrase_bars

  claim result.bars.size == song.bars
  claim result.tempo == song.tempo
    and result.swing == song.swing
    and result.phrase_bars == phrase_bars
  claim result.mixes.size == song.bars.ceil_div(phrase_bars)
  claim result.mixes == arrange(song).sections.map(section => section.mix)
  claim result.loops == song.loops

  // Every note is from a loop that the arrangement has in that week.
  claim every number, bar in result.bars {
    every it in bar.played {
      arrange(song).sections[number / phrase_bars].mix.has(it.slot)
    }
  }

  // A note's slot tells the truth. It's one of that loop's own notes, in its place.
  claim every number, bar in result.bars {
    every it in bar.played {
      any part in song.loops { is_from(part, song.home_key, cue(song, part, number), it) }
    }
  }

  // A loop that's in a week plays all of its notes, in every bar of that week.
  claim every number, bar in result.bars {
    every part in song.loops {
      if arrange(song).sections[number / phrase_bars].mix.has(part.slot) {
        has_all_of(part, song.home_key, cue(song, part, number), bar.played)
      }
    }
  }

  // No note is held past the end of its week, or of the song.
  claim every number, bar in result.bars {
    every it in bar.played {
      number * steps_per_bar + it.strike.step + it.strike.length
        <= min((number / phrase_bars + 1) * phrase_bars, song.bars) * steps_per_bar
    }
  }

  // No week has notes from two rivals.
  claim every number, bar in result.bars {
    every other_number, other_bar in result.bars {
      if number / phrase_bars == other_number / phrase_bars { are_at_peace(song, bar, other_bar) }
    }
  }

  // The crowned hook has no note before the week that's under the top of the curve.
  claim every number, bar in result.bars {
    every it in bar.played {
      if song.crowned == it.slot {
        number / phrase_bars >= phrases.under(song, song.curve.summit())
      }
    }
  }

  // Nor is its tune heard before then from any other loop.
  claim every hook in song.loops {
    every part in song.loops {
      if song.crowned == hook.slot and is_same_tune(part, hook) {
        every week in 0..phrases.under(song, song.curve.summit()) {
          not is_heard(result, part.slot, week)
        }
      }
    }
  }

  // A ticked hook has no note before then either, whether or not any hook is crowned.
  claim every number, bar in result.bars {
    every it in bar.played {
      if song.ticked.has(it.slot) {
        number / phrase_bars >= phrases.under(song, song.curve.summit())
      }
    }
  }

  // The loops that are heard in a week are exactly those of its mix.
  claim every week, mix in result.mixes {
    every slot: Slot { is_heard(result, slot, week) == mix.has(slot) }
  }

  // The crowned hook sounds under the top of the curve, if it has a note anywhere.
  claim every part in song.loops {
    if song.crowned == part.slot and not part.notes.is_empty() {
      is_heard(result, part.slot, phrases.under(song, song.curve.summit()))
    }
  }

  // What the arranger adds can't be taken for a loop, and it stays inside its bar.
  claim every bar in result.bars {
    every strike in bar.added { is_percussion(strike) }
  }

  // A fill comes before every big jump and a crash after it, and nothing is added anywhere else.
  claim every number, bar in result.bars { announces_jumps(song, arrange(song), number, bar.added) }

  track = arrange(song)
  score = Score {
    tempo: song.tempo,
    swing: song.swing,
    bars: List.filled_by(song.bars, number => write_bar(song, track, number)),
    phrase_bars: song.phrase_bars,
    mixes: track.sections.map(section => section.mix),
    loops: song.loops,
  }

  prove every week, mix in score.mixes {
    every part in song.loops {
      if mix.has(part.slot) and part.has_notes() { is_heard(score, part.slot, week) }
    }
  } by {
    is_heard_in_time(song, score, part, week)
  }

  score
}

// What's heard in each week of a song that may have marks.
pub proof fn marks_are_obeyed(song: Song, week: Size) {
  require week < phrases.count(song)

  // Every mark that isn't set aside is obeyed.
  claim if Score.of(song) returns score {
    every mark in song.marks {
      if is_for(song, mark, week)
          and not Ruling.of(song, week).set_aside.any(it => it.mark == mark) {
        is_heard(score, mark.slot, week) == (mark.kind == :pinned)
      }
    }
  }

  // The week isn't silent, if any loop that may play in it isn't kept out of it.
  claim if Score.of(song) returns score {
    if has_loop_left(song, week) {
      any slot: Slot { is_heard(score, slot, week) }
    }
  }

  // However marks are set aside, a loop that's kept out is heard only as the peak's crowned hook.
  claim if Score.of(song) returns score {
    every slot: Slot {
      if is_marked(song, slot, week, :kept_out) and is_heard(score, slot, week) {
        song.crowned == slot and week == phrases.peak(song)
      }
    }
  }

  // And a pinned loop that may play is missing only if one of its rivals is heard in its place.
  claim if Score.of(song) returns score {
    every slot: Slot {
      if is_marked(song, slot, week, :pinned) and may_play(song, slot, week) {
        is_heard(score, slot, week) or any rival: Slot {
          song.are_rivals(rival, slot) and is_heard(score, rival, week)
        }
      }
    }
  }
}

// However short a week is, some note of a loop comes round before it's over.
proof fn is_heard_in_time(song: Song, score: Score, part: Loop, week: Size) {
  spec start = week * song.phrase_bars

  require score.bars.size == song.bars and score.phrase_bars == song.phrase_bars
  require start < song.bars and part.has_notes()
  require every number, bar in score.bars {
    if number / song.phrase_bars == week {
      has_all_of(part, song.home_key, cue(song, part, number), bar.played)
    }
  }

  claim is_heard(score, part.slot, week)

  bars = min(song.phrase_bars, song.bars - start)
  if part.notes.min_by(note => note.step) is some(first) {
    number = start + first.step / steps_per_bar - part.entry_bar(bars)

    // The loop's first note falls in this bar, which is inside the week.
    prove cue(song, part, number).own_bar == first.step / steps_per_bar
  }
}

pub spec fn is_heard(score: Score, slot: Slot, week: Int) -> Bool {
  any number, bar in score.bars {
    number / score.phrase_bars == week and any it in bar.played { it.slot == slot }
  }
}

spec fn are_at_peace(song: Song, bar: Bar, other_bar: Bar) -> Bool {
  every one in bar.played {
    every other in other_bar.played {
      one.slot == other.slot or not song.are_rivals(one.slot, other.slot)
    }
  }
}

// Who plays in a week, and the bar that they stop at. A note that's already sounding was cut to
// fit that bar, so it matters as much as the mix does.
pub fn Score.lineup(self, week: Size) -> (Mix, Int)? {
  (try @mixes.get(week), min((week + 1) * @phrase_bars, @bars.size))
}

// One loop by itself, to listen to while it's being written.
pub fn Score.solo(song: Song, part: Loop) -> Score {
  claim result.swing == song.swing and result.mixes.is_empty()

  bars = List.filled_by(part.bars, number => Bar {
    played: play(part, song.home_key, number, part.bars - number),
  })

  Score { tempo: song.tempo, swing: song.swing, bars }
}
