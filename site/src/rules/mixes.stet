// A mix is the set of loops that play in one week. This file says which mixes are allowed where.
import ./loops { Loop, Slot }
import ./song { Song }

// Bit n is set if the loop in slot n plays. That's public only so that a page test can be sent one.
pub data Mix { bits: u16 }

pub fn Mix.silence() -> Mix { Mix { bits: 0 } }

pub fn Mix.has(self, slot: Slot) -> Bool { (@bits & bit(slot)) != 0 }

pub fn Mix.plus(self, slot: Slot) -> Mix {
  claim every other: Slot { result.has(other) == (other == slot or @has(other)) }

  Mix { bits: @bits | bit(slot) }
}

pub fn Mix.has_all_of(self, other: Mix) -> Bool { (@bits & other.bits) == other.bits }

pub fn Mix.has_any_of(self, other: Mix) -> Bool { (@bits & other.bits) != 0 }

// The same mix, less any slot that has no loop that's free to play in this place.
pub fn Mix.only_free(self, song: Song, place: Place) -> Mix {
  claim every slot: Slot {
    if result.has(slot) { has_free_loop(song, slot, place) }
  }

  var mix = Mix.silence()
  for part in song.loops {
    if @has(part.slot) and is_free(song, part, place) { mix = mix.plus(part.slot) }
  }

  mix
}

// How many loops enter or leave between two mixes.
pub fn Mix.changes_to(self, next: Mix) -> Int { (@bits ^ next.bits).count_ones() }

fn bit(slot: Slot) -> u16 { u16(1) << slot }

pub type Place = before_peak | peak | after_peak

pub fn place_of(week: Int, peak: Int) -> Place {
  if week < peak { :before_peak } else if week == peak { :peak } else { :after_peak }
}

// This alone decides who may play in a week, before rivals and marks have their say.
pub fn is_free(song: Song, part: Loop, place: Place) -> Bool {
  part.has_notes() and not (place == :before_peak and song.is_held_back(part))
}

// Every loop that's free to play in this place, even those that are rivals.
pub fn all_free(song: Song, place: Place) -> Mix {
  var mix = Mix.silence()
  for part in song.loops {
    if is_free(song, part, place) { mix = mix.plus(part.slot) }
  }

  mix
}

// The hook that has to play in this place, if any does.
pub fn due_hook(song: Song, place: Place) -> Slot? {
  if place == :peak { song.peak_hook() } else { none }
}

pub spec fn has_free_loop(song: Song, slot: Slot, place: Place) -> Bool {
  any part in song.loops { part.slot == slot and is_free(song, part, place) }
}

// Whether some loops that are each free to play make a mix together.
pub fn holds_together(song: Song, mix: Mix, place: Place) -> Bool {
  if song.rivals.any(((one, other)) => one != other and mix.has(one) and mix.has(other)) {
    return false
  }

  if not song.loops.any(part => part.has_notes() and mix.has(part.slot)) { return false }
  if due_hook(song, place) is some(hook) { mix.has(hook) } else { true }
}

// Every mix that's allowed in this place.
pub fn all_allowed(song: Song, place: Place) -> List<Mix> {
  var mixes: List<Mix> = [Mix.silence()]
  for part in song.loops {
    if is_free(song, part, place) { mixes.append(mixes.map(mix => mix.plus(part.slot))) }
  }

  mixes.filter(mix => holds_together(song, mix, place))
}

// The loops that have to play in a week, or else one that may play alone, or else silence.
pub fn simplest(song: Song, place: Place, pinned: Mix, kept_out: Mix) -> Mix {
  if due_hook(song, place) is some(hook) { return pinned.plus(hook) }
  if song.loops.any(part => pinned.has(part.slot)) { return pinned }
  for part in song.loops {
    if is_free(song, part, place) and not kept_out.has(part.slot) {
      return Mix.silence().plus(part.slot)
    }
  }

  Mix.silence()
}
