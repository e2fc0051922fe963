// How long a score's strikes are held. Swing makes some of them late, and the end of a week cuts
// those short.
import ./loops { steps_per_bar }
import ./score { Score }
import ./song { Song }
import ./strikes { Strike }
import ./swing { lateness, ticks_per_step }

// How many ticks a strike lasts, if it begins on the tick `start`. A late one has its whole length,
// unless that would hold it past the end of its week. A loop that's heard alone has no weeks.
pub fn ticks_held(score: Score, strike: Strike, start: Int) -> Int {
  claim if score.form is :solo { result == strike.length * ticks_per_step }

  whole = strike.length * ticks_per_step
  :song(plan) = score.form else return whole
  ticks_per_bar = steps_per_bar * ticks_per_step
  week = start / ticks_per_bar / plan.phrase_bars
  end_bar = min((week + 1) * plan.phrase_bars, score.bars.size)
  min(whole, end_bar * ticks_per_bar - start)
}

// When the notes of a song's bar are played, whatever its swing.
pub proof fn notes_swing_within_their_week(song: Song, number: Size) {
  require number < song.bars

  claim if Score.of(song) returns score {
    every it in score.bars[number].played { is_swung(song, score, number, it.strike) }
  }

  claim if Score.of(song) returns score {
    every strike in score.bars[number].added { is_swung(song, score, number, strike) }
  }

  // No swing takes a note into a week that may be its rival's, or past the end of the song.
  claim if Score.of(song) returns score {
    every it in score.bars[number].played { stays_in_week(song, score, number, it.strike) }
  }

  claim if Score.of(song) returns score {
    every strike in score.bars[number].added { stays_in_week(song, score, number, strike) }
  }

  if Score.of(song) returns score {
    prove every it in score.bars[number].played {
      is_swung(song, score, number, it.strike) and stays_in_week(song, score, number, it.strike)
    } by {
      swings_if_it_fits(song, score, number, it.strike)
    }

    // A fill's strikes fit their week as the loops' do, since each stays inside its bar.
    prove every strike in score.bars[number].added {
      is_swung(song, score, number, strike) and stays_in_week(song, score, number, strike)
    } by {
      swings_if_it_fits(song, score, number, strike)
    }
  }
}

// The arithmetic for one strike, which takes a long search among all of a score's other facts.
proof fn swings_if_it_fits(song: Song, score: Score, number: Size, strike: Strike) {
  require score.swing == song.swing and number < song.bars == score.bars.size
  require score.form is :song(plan) and plan.phrase_bars == song.phrase_bars
  require 0 <= strike.step < steps_per_bar and strike.length >= 1
  require number * steps_per_bar + strike.step + strike.length <= week_end(song, number)

  claim is_swung(song, score, number, strike) and stays_in_week(song, score, number, strike)
}

// A strike is as late as the swing says. It has its whole length, unless it was written to last
// until its week ends, and then it loses just what it's late by.
spec fn is_swung(song: Song, score: Score, number: Int, strike: Strike) -> Bool {
  step = number * steps_per_bar + strike.step
  late = lateness(song.swing, strike.step)
  lost = if step + strike.length == week_end(song, number) { late } else { 0 }
  start = score.swing.start_of(step)
  start == step * ticks_per_step + late
    and ticks_held(score, strike, start) == strike.length * ticks_per_step - lost
}

// A strike begins in its own bar and lasts for some time, but not beyond its week or the song.
spec fn stays_in_week(song: Song, score: Score, number: Int, strike: Strike) -> Bool {
  start = score.swing.start_of(number * steps_per_bar + strike.step)
  start / (steps_per_bar * ticks_per_step) == number
    and start < start + ticks_held(score, strike, start) <= week_end(song, number) * ticks_per_step
}

// The step on which this bar's week ends.
spec fn week_end(song: Song, number: Int) -> Int {
  min((number / song.phrase_bars + 1) * song.phrase_bars, song.bars) * steps_per_bar
}
