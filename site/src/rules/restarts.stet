// Decides whether a song that's edited as it plays can carry on, or has to start its week again.
import ./loops { Loop, Slot }
import ./score { Score, is_heard }
import ./song { Song }

// A song may be edited while this bar of it is playing. If carrying on in the new score would make
// a part enter or leave in the middle of a week, this gives the first bar of that week. It
// may be past the new score's end.
pub fn restart_for(playing: Score, next: Score, bar: Size) -> Size? {
  claim (result is none) == is_same_week(playing, next, bar / next.phrase_bars)
  claim if result is some(first) {
    first % next.phrase_bars == 0 and first <= bar < first + next.phrase_bars
  }

  week = bar / next.phrase_bars
  has_same_slots =
    playing.phrase_bars == next.phrase_bars and playing.lineup(week) == next.lineup(week)
  if has_same_slots and keeps_loops(playing, next, week) { return none }
  week * next.phrase_bars
}

// Undo or another tab can put a whole other song in this one's place, with loops in the same slots.
fn keeps_loops(playing: Score, next: Score, week: Size) -> Bool {
  mix = playing.mixes.get(week) else return true
  playing.loops.all(
    part => not mix.has(part.slot) or next.loops.any(other => other.is_edit_of(part))
  )
}

// If a song carries on through an edit, its week ends where it would have, and the same loops are
// heard in it. So nothing enters halfway through, and nobody joins a rival who's still sounding.
pub proof fn carrying_on_changes_nobody(song: Song, edited: Song, bar: Size) {
  spec week = bar / song.phrase_bars
  spec end = (week + 1) * song.phrase_bars

  require bar < song.bars

  claim if Score.of(song) returns playing {
    if Score.of(edited) returns next {
      if restart_for(playing, next, bar) is none {
        edited.phrase_bars == song.phrase_bars
          and min(end, edited.bars) == min(end, song.bars)
          and every slot: Slot { is_heard(next, slot, week) == is_heard(playing, slot, week) }
      }
    }
  }

  // They're the same loops, and not just others in the same slots.
  claim if Score.of(song) returns playing {
    if Score.of(edited) returns next {
      if restart_for(playing, next, bar) is none {
        every part in song.loops {
          if is_heard(playing, part.slot, week) { lives_on(part, edited.loops) }
        }
      }
    }
  }
}

pub spec fn is_same_week(one: Score, other: Score, week: Int) -> Bool {
  end = (week + 1) * one.phrase_bars
  one.phrase_bars == other.phrase_bars
    and one.mixes.get(week) == other.mixes.get(week)
    and (week >= one.mixes.size or min(end, one.bars.size) == min(end, other.bars.size))
    and every part in one.loops {
      if week < one.mixes.size and one.mixes[week].has(part.slot) { lives_on(part, other.loops) }
    }
}

// An edit may change a loop's name or its notes, but one that has neither is another loop.
spec fn lives_on(part: Loop, edited: [Loop]) -> Bool {
  any other in edited {
    other.slot == part.slot
      and other.role() == part.role()
      and (other.name == part.name or other.notes == part.notes)
  }
}
