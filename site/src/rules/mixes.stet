// A mix is the set of loops that play in one phrase. This file says which mixes are allowed where.
import ./loops { Loop, Slot }
import ./song { Song }

// Bit n is set if the loop in slot n plays. That's public only so that a page test can be sent one.
pub data Mix { bits: u16 }

pub fn Mix.silence() -> Mix { Mix { bits: 0 } }

pub fn Mix.has(self, slot: Slot) -> Bool { (@bits & bit(slot)) != 0 }

pub fn Mix.plus(self, slot: Slot) -> Mix {
  claim every other: Slot { result.has(other) == (other == slot or @has(other)) }

  Mix { bits: @bits | bit(slot) }
}

// The same mix, less any slot that has no loop that's free to play in this place.
pub fn Mix.only_free(self, song: Song, place: Place) -> Mix {
  var mix = Mix.silence()
  for part in song.loops {
    if @has(part.slot) and is_free(song, part, place) { mix = mix.plus(part.slot) }
  }

  mix
}

// How many loops enter or leave between two mixes.
pub fn Mix.changes_to(self, next: Mix) -> Int { (@bits ^ next.bits).count_ones() }

fn bit(slot: Slot) -> u16 { u16(1) << slot }

pub type Place = before_peak | peak | after_peak

pub fn place_of(phrase: Int, peak: Int) -> Place {
  if phrase < peak { :before_peak } else if phrase == peak { :peak } else { :after_peak }
}

pub fn is_free(song: Song, part: Loop, place: Place) -> Bool {
  part.has_notes() and not (place == :before_peak and song.is_held_back(part))
}

// Whether some loops that are each free to play make a mix together.
pub fn holds_together(song: Song, mix: Mix, place: Place) -> Bool {
  if song.rivals.any(((one, other)) => one != other and mix.has(one) and mix.has(other)) {
    return false
  }

  if not song.loops.any(part => part.has_notes() and mix.has(part.slot)) { return false }
  if place == :peak and song.peak_hook() is some(hook) { mix.has(hook) } else { true }
}

// Every mix that's allowed in this place.
pub fn all_allowed(song: Song, place: Place) -> List<Mix> {
  var mixes: List<Mix> = [Mix.silence()]
  for part in song.loops {
    if is_free(song, part, place) { mixes.append(mixes.map(mix => mix.plus(part.slot))) }
  }

  mixes.filter(mix => holds_together(song, mix, place))
}

// One loop that may play alone in this place, or silence if there's none.
pub fn simplest(song: Song, place: Place) -> Mix {
  if place == :peak and song.peak_hook() is some(hook) { return Mix.silence().plus(hook) }
  for part in song.loops {
    if is_free(song, part, place) { return Mix.silence().plus(part.slot) }
  }

  Mix.silence()
}
