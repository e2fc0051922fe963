// Decides whether a song that's edited as it plays can carry on, or has to start its week again.
import ./loops { Loop, Slot }
import ./score { Score, is_heard }
import ./song { Song }

// A score may be edited while this bar of it is playing. If carrying on in the next one would make
// a part enter or leave in the middle of a week, this gives the first bar of that week. It may be
// past the next score's end. A solo has no weeks, so it always carries on.
pub fn restart_for(playing: Score, next: Score, bar: Size) -> Size? {
  claim (result is none) == is_same_week(playing, next, bar)
  claim if result is some(first) { first == week_start(next, bar) }

  :song(after) = next.form else return if playing.form is :solo { none } else { 0 }
  week = bar / after.phrase_bars
  first = week * after.phrase_bars
  :song(before) = playing.form else return first
  if before.phrase_bars != after.phrase_bars { return first }
  if before.mixes.get(week) != after.mixes.get(week) { return first }

  // If neither song has this week, both are over.
  mix = before.mixes.get(week) else return none

  // A note that's already sounding was cut to fit the week, so its end matters as much as its mix.
  end = first + after.phrase_bars
  if min(end, playing.bars.size) != min(end, next.bars.size) { return first }

  // Undo or another tab can put a whole other song in this one's place, with the same slots.
  keeps_loops = before.loops.all(part => {
    not mix.has(part.slot) or after.loops.any(other => other.is_edit_of(part))
  })

  if keeps_loops { none } else { first }
}

// If a song carries on through an edit, its week ends where it would have, and the same loops are
// heard in it. So nothing enters halfway through, and nobody joins a rival who's still sounding.
pub proof fn carrying_on_changes_nobody(song: Song, edited: Song, bar: Size) {
  spec week = bar / song.phrase_bars
  spec end = (week + 1) * song.phrase_bars

  require bar < song.bars

  claim if Score.of(song) returns playing {
    if Score.of(edited) returns next {
      if restart_for(playing, next, bar) is none {
        edited.phrase_bars == song.phrase_bars
          and min(end, edited.bars) == min(end, song.bars)
          and every slot: Slot {
            is_heard(edited, next, slot, week) == is_heard(song, playing, slot, week)
          }
      }
    }
  }

  // They're the same loops, and not just others in the same slots.
  claim if Score.of(song) returns playing {
    if Score.of(edited) returns next {
      if restart_for(playing, next, bar) is none {
        every part in song.loops {
          if is_heard(song, playing, part.slot, week) { lives_on(part, edited.loops) }
        }
      }
    }
  }
}

// The first bar of the week that this bar is in, or of a solo.
pub spec fn week_start(score: Score, bar: Int) -> Int {
  if score.form is :song(plan) { bar - bar % plan.phrase_bars } else { 0 }
}

// Whether this bar's week has the same loops in both scores, and begins and ends on the same bars.
pub spec fn is_same_week(one: Score, other: Score, bar: Int) -> Bool {
  :song(before) = one.form else return other.form is :solo
  :song(after) = other.form else return false
  week = bar / before.phrase_bars
  end = (week + 1) * before.phrase_bars
  before.phrase_bars == after.phrase_bars
    and before.mixes.get(week) == after.mixes.get(week)
    and (week >= before.mixes.size or min(end, one.bars.size) == min(end, other.bars.size))
    and every part in before.loops {
      if week < before.mixes.size and before.mixes[week].has(part.slot) {
        lives_on(part, after.loops)
      }
    }
}

// An edit may change a loop's name or its notes, but one that has neither is another loop.
spec fn lives_on(part: Loop, edited: [Loop]) -> Bool {
  any other in edited {
    other.slot == part.slot
      and other.role() == part.role()
      and (other.name == part.name or other.notes == part.notes)
  }
}
