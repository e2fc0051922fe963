// Turns a song into a track. The claims on `arrange` are the rules that every track keeps.
import ./loops { Loop, Slot, is_same_tune }
import ./meter { Meter }
import ./mixes { Mix }
import ./phrases { Phrase }
import ./ruling { Ruling, can_be_obeyed, is_marked, may_play }
import ./search
import ./song { Song }

// A climb of this many places from one week to the next is announced by a fill.
pub const big_jump = 18

// A week has one mix from its first bar to its last. `level` is its measured energy.
pub data Section { phrase: Phrase, mix: Mix, level: Int }

// There's a section for each week, and `peak` is the number of one of them.
pub data Arrangement { sections: List<Section>, peak: Size }

pub fn Arrangement.has_fill(self, week: Size) -> Bool {
  week + 1 < @sections.size and @sections[week + 1].level - @sections[week].level >= big_jump
}

pub fn arrange(song: Song) -> Arrangement {
  // The sections begin on phrase boundaries, and run without a gap to exactly the last bar.
  claim result.peak < result.sections.size == phrases.count(song)
  claim every week, section in result.sections {
    section.phrase.start == week * song.phrase_bars
      and section.phrase.bars > 0
      and section.phrase.start + section.phrase.bars
        == if week + 1 == result.sections.size { song.bars } else { (week + 1) * song.phrase_bars }
  }

  claim every section in result.sections {
    section.level == Meter(song, Ruling.all(song)).level(section.mix)
  }

  // A section names no loop that's missing, or that has nothing to play.
  claim every section in result.sections { is_playable(song, section.mix) }

  // Rivals never play together.
  claim every section in result.sections { keeps_rivals_apart(song, section.mix) }

  // No ticked hook is heard before the peak. Nor is the crowned one, which is always heard at it.
  claim result.peak == phrases.peak(song)
  claim if song.crowned is some(hook) {
    every week in 0..result.peak { not result.sections[week].mix.has(hook) }
  }

  claim every week in 0..result.peak { keeps_the_secret(song, result.sections[week].mix) }
  claim every part in song.loops {
    if song.crowned == part.slot and part.has_notes() {
      result.sections[result.peak].mix.has(part.slot)
    }
  }

  // Every mark that isn't set aside is obeyed.
  claim every week, section in result.sections {
    keeps_the_marks(Ruling.of(song, week), section.mix)
  }

  // Keeping those rules never leaves a hole, if any loop may play there and isn't kept out.
  claim every week, section in result.sections {
    if has_loop_left(song, week) { is_audible(song, section.mix) }
  }

  rulings = Ruling.all(song)
  meter = Meter(song, rulings)
  proposed = search.propose(song, meter, rulings)
  peak = phrases.peak(song)
  sections = List.filled_by(phrases.count(song), week => {
    mix = vetted(song, proposed[week], week, rulings[week])
    Section { phrase: phrases.at(song, week), mix, level: meter.level(mix) }
  })

  Arrangement { sections, peak }
}

// Whatever the search proposes, the mix that's played is within the rules.
fn vetted(song: Song, proposed: Mix, week: Size, ruling: Ruling) -> Mix {
  spec peak = phrases.peak(song)

  proved require can_be_obeyed(song, week, ruling)

  claim is_playable(song, result)
  claim keeps_rivals_apart(song, result)
  claim if week < peak and song.crowned is some(hook) { not result.has(hook) }
  claim if week < peak { keeps_the_secret(song, result) }
  claim if week == peak and song.peak_hook() is some(hook) { result.has(hook) }
  claim keeps_the_marks(ruling, result)
  claim every slot: Slot {
    if may_play(song, slot, week) and not ruling.kept_out.has(slot) { is_audible(song, result) }
  }

  place = mixes.place_of(week, phrases.peak(song))
  prove every part in song.loops {
    may_play(song, part.slot, week) == mixes.is_free(song, part, place)
  }

  mix = proposed.only_free(song, place)
  is_sound = mixes.holds_together(song, mix, place) and ruling.allows(mix)
  chosen = if is_sound { mix } else { mixes.simplest(song, place, ruling.pinned, ruling.kept_out) }
  prove every slot: Slot {
    if chosen.has(slot) { may_play(song, slot, week) }
  }

  chosen
}

spec fn is_playable(song: Song, mix: Mix) -> Bool {
  every slot: Slot {
    if mix.has(slot) {
      any part in song.loops { part.slot == slot and part.has_notes() }
    }
  }
}

pub spec fn keeps_rivals_apart(song: Song, mix: Mix) -> Bool {
  every one: Slot {
    every other: Slot {
      if one != other and song.are_rivals(one, other) { not (mix.has(one) and mix.has(other)) }
    }
  }
}

pub spec fn has_to_wait(song: Song, part: Loop) -> Bool {
  song.ticked.has(part.slot)
    or any hook in song.loops { song.crowned == hook.slot and is_same_tune(part, hook) }
}

spec fn keeps_the_secret(song: Song, mix: Mix) -> Bool {
  every part in song.loops { not (mix.has(part.slot) and has_to_wait(song, part)) }
}

spec fn keeps_the_marks(ruling: Ruling, mix: Mix) -> Bool {
  every slot: Slot {
    if mix.has(slot) { not ruling.kept_out.has(slot) } else { not ruling.pinned.has(slot) }
  }
}

pub spec fn has_loop_left(song: Song, week: Int) -> Bool {
  opaque
  any slot: Slot {
    may_play(song, slot, week) and not is_marked(song, slot, week, :kept_out)
  }
}

spec fn is_audible(song: Song, mix: Mix) -> Bool {
  any part in song.loops { part.has_notes() and mix.has(part.slot) }
}
