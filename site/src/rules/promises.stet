// What the page promises about the score of every song. SPEC.md's rules come first, and then those
// for marks. Nothing here is run.
import ./arrangement { arrange, has_loop_left }
import ./loops { Slot, is_same_tune, steps_per_bar }
import ./phrases
import ./ruling { Ruling, is_due, is_for, is_marked, may_play }
import ./score { Score, is_heard }
import ./song { Song }
import ./strikes { cue, has_all_of }

pub proof fn has_exactly_the_requested_bars(song: Song) {
  claim if Score.of(song) returns score { score.bars.size == song.bars }
}

pub proof fn parts_enter_and_leave_only_on_phrase_boundaries(song: Song, number: Size) {
  spec week = number / song.phrase_bars

  require number < song.bars

  // A loop that's heard anywhere in this bar's week has all of its notes in this bar.
  claim if Score.of(song) returns score {
    every part in song.loops {
      if is_heard(song, score, part.slot, week) {
        has_all_of(part, song.home_key, cue(song, part, number), score.bars[number].played)
      }
    }
  }

  // No note is held past the end of its week, or of the song.
  claim if Score.of(song) returns score {
    every it in score.bars[number].played {
      number * steps_per_bar + it.strike.step + it.strike.length
        <= min((week + 1) * song.phrase_bars, song.bars) * steps_per_bar
    }
  }
}

pub proof fn rivals_never_play_together(song: Song, week: Int, one: Slot, other: Slot) {
  require one != other and song.are_rivals(one, other)

  claim if Score.of(song) returns score {
    not (is_heard(song, score, one, week) and is_heard(song, score, other, week))
  }
}

pub proof fn hooks_wait_for_the_peak(song: Song, week: Int) {
  require week < phrases.under(song, song.curve.summit())

  // The crowned hook has no note before the week that's under the top of the curve.
  claim if Score.of(song) returns score {
    if song.crowned is some(hook) { not is_heard(song, score, hook, week) }
  }

  // Nor is its tune heard before then from any other loop.
  claim if Score.of(song) returns score {
    every hook in song.loops {
      every part in song.loops {
        if song.crowned == hook.slot and is_same_tune(part, hook) {
          not is_heard(song, score, part.slot, week)
        }
      }
    }
  }

  // A ticked hook has no note before then either, whether or not any hook is crowned.
  claim if Score.of(song) returns score {
    every hook: Slot {
      if song.ticked.has(hook) { not is_heard(song, score, hook, week) }
    }
  }
}

// It sounds under the top of the curve, if it has a note anywhere.
pub proof fn the_crowned_hook_plays_at_the_peak(song: Song) {
  claim if Score.of(song) returns score {
    every part in song.loops {
      if song.crowned == part.slot and not part.notes.is_empty() {
        is_heard(song, score, part.slot, phrases.under(song, song.curve.summit()))
      }
    }
  }
}

// The bar before a climb of 18 places or more has rising noise.
pub proof fn a_fill_comes_before_a_big_jump(song: Song, week: Size) {
  require 0 < week < phrases.count(song)

  claim if Score.of(song) returns score {
    if arrange(song).sections[week].level - arrange(song).sections[week - 1].level >= 18 {
      score.bars[week * song.phrase_bars - 1].added.any(strike => strike.sound == :riser)
    }
  }
}

// What's heard in each week of a song that may have marks.
pub proof fn marks_are_obeyed(song: Song, week: Size) {
  require week < phrases.count(song)

  // Every mark that isn't set aside is obeyed.
  claim if Score.of(song) returns score {
    every mark in song.marks {
      if is_for(song, mark, week)
          and not Ruling.of(song, week).set_aside.any(it => it.mark == mark) {
        is_heard(song, score, mark.slot, week) == (mark.kind == :pinned)
      }
    }
  }

  // The week isn't silent, if any loop that may play in it isn't kept out of it.
  claim if Score.of(song) returns score {
    if has_loop_left(song, week) {
      any slot: Slot { is_heard(song, score, slot, week) }
    }
  }

  // However marks are set aside, a loop that's kept out is heard only as the peak's crowned hook.
  claim if Score.of(song) returns score {
    every slot: Slot {
      if is_marked(song, slot, week, :kept_out) and is_heard(song, score, slot, week) {
        song.crowned == slot and week == phrases.peak(song)
      }
    }
  }

  // And a pinned loop that may play is missing only if one of its rivals is heard in its place.
  claim if Score.of(song) returns score {
    every slot: Slot {
      if is_marked(song, slot, week, :pinned) and may_play(song, slot, week) {
        is_heard(song, score, slot, week) or any rival: Slot {
          song.are_rivals(rival, slot) and is_heard(song, score, rival, week)
        }
      }
    }
  }

  // A pin gives way to another pin, or to the crowned hook at the peak, and each of those is heard.
  if Score.of(song) returns score {
    prove every slot: Slot {
      if Ruling.of(song, week).pinned.has(slot) or is_due(song, slot, week) {
        is_heard(song, score, slot, week)
      }
    }
  }
}
