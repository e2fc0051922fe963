// Writes out one bar of a score, as strikes. A strike is one sound, so a chord has three.
import ./arrangement { Arrangement }
import ./harmony { Key }
import ./instruments { Drum, Instrument }
import ./loops { Loop, Note, Slot, steps_per_bar, steps_per_beat }
import ./mixes { Mix }
import ./phrases { Phrase }
import ./song { Song }
import ./transitions

pub type Sound = tone(instrument: Instrument, pitch: Int) | drum(Drum) | riser

// `step` counts from the start of its bar, and `velocity` is out of 127, as in MIDI.
pub data Strike { sound: Sound, step: Int, length: Int = 1, velocity: Int = 100 }

// One of a loop's strikes.
pub data Played { slot: Slot, strike: Strike }

// `added` is what the arranger plays over the loops, for a fill or the crash that follows it.
pub data Bar { played: List<Played>, added: List<Strike> = [] }

pub fn Bar.strikes(self) -> List<Strike> { @played.map(it => it.strike) + @added }

pub fn write_bar(song: Song, track: Arrangement, number: Size) -> Bar {
  proved require number < song.bars and track.sections.size == song.bars.ceil_div(song.phrase_bars)
  proved require is_phrase_of(song, number, track.sections[number / song.phrase_bars].phrase)

  claim every strike in result.added { is_percussion(strike) }
  claim announces_jumps(song, track, number, result.added)

  week = number / song.phrase_bars
  section = track.sections[week]
  bars_left = section.phrase.start + section.phrase.bars - number
  var added = List<Strike>()
  if number == section.phrase.start and week > 0 and track.has_fill(week - 1) {
    added.push(transitions.crash())
  }

  if bars_left == 1 and track.has_fill(week) { added.append(transitions.fill()) }
  Bar { played: play_mix(song, section.mix, section.phrase, number), added }
}

fn play_mix(song: Song, mix: Mix, phrase: Phrase, number: Size) -> List<Played> {
  proved require is_phrase_of(song, number, phrase)
  claim every it in result {
    any part in song.loops { is_from(part, song.home_key, cue(song, part, number), it) }
  }

  claim every part in song.loops {
    if mix.has(part.slot) {
      has_all_of(part, song.home_key, cue(song, part, number), result)
    }
  }

  claim every it in result {
    mix.has(it.slot)
      and it.strike.step + it.strike.length <= (phrase.start + phrase.bars - number) * steps_per_bar
  }

  bars_done = number - phrase.start
  var played = List<Played>()
  for part in song.loops {
    if not mix.has(part.slot) { continue }
    own_bar = (part.entry_bar(phrase.bars) + bars_done) % part.bars
    played.append(play(part, song.home_key, own_bar, phrase.bars - bars_done))
  }

  played
}

// What a loop plays in one of its own bars. A long note is cut off when the bars run out.
pub fn play(part: Loop, song_key: Key, own_bar: Int, bars_left: Int) -> List<Played> {
  claim every it in result { is_from(part, song_key, Cue { own_bar, bars_left }, it) }
  claim has_all_of(part, song_key, Cue { own_bar, bars_left }, result)
  claim every it in result {
    it.slot == part.slot and it.strike.step + it.strike.length <= bars_left * steps_per_bar
  }

  var played = List<Played>()
  for note in part.notes {
    if note.step / steps_per_bar != own_bar { continue }
    step = note.step % steps_per_bar
    length = min(note.length, bars_left * steps_per_bar - step)
    for sound in sounds_of(part, note.row, song_key) {
      played.push(Played {
        slot: part.slot,
        strike: Strike { sound, step, length, velocity: accent(step) },
      })
    }
  }

  played
}

pub fn sounds_of(part: Loop, row: Size, song_key: Key) -> List<Sound> {
  require row < part.role().rows
  claim never panics
  claim result.size == if part.role() == :chords { 3 } else { 1 }
  claim every sound in result {
    match sound {
      :tone(instrument, _) => instrument == part.instrument and instrument != :kit
      :drum(drum) => part.instrument == :kit and Int(drum) == row
      :riser => false
    }
  }

  if part.role() == :drums { return [:drum(Drum.all[row])] }
  part.role().pitches(row, part.octave, song_key).map(pitch => Sound.tone(part.instrument, pitch))
}

// A note on the beat is played hardest, which keeps a grid from sounding like a machine gun.
fn accent(step: Int) -> Int {
  if step % steps_per_beat == 0 { 110 } else if step % 2 == 0 { 100 } else { 84 }
}

spec fn is_phrase_of(song: Song, number: Int, phrase: Phrase) -> Bool {
  phrase.start == number / song.phrase_bars * song.phrase_bars
    and phrase.start + phrase.bars == min(phrase.start + song.phrase_bars, song.bars)
}

// Which of a loop's own bars falls in some bar of the song, and how many bars the week has left.
pub spec data Cue { own_bar: Int, bars_left: Int }

pub spec fn cue(song: Song, part: Loop, number: Int) -> Cue {
  start = number / song.phrase_bars * song.phrase_bars
  end = min(start + song.phrase_bars, song.bars)
  Cue {
    own_bar: (part.entry_bar(end - start) + number - start) % part.bars,
    bars_left: end - number,
  }
}

pub spec fn is_from(part: Loop, song_key: Key, at: Cue, it: Played) -> Bool {
  it.slot == part.slot and any note in part.notes {
    note.step / steps_per_bar == at.own_bar
      and sounds_of(part, note.row, song_key).has(it.strike.sound)
      and keeps_time(note, at, it.strike)
  }
}

pub spec fn has_all_of(part: Loop, song_key: Key, at: Cue, played: [Played]) -> Bool {
  every note in part.notes {
    if note.step / steps_per_bar == at.own_bar {
      every sound in sounds_of(part, note.row, song_key) {
        any it in played {
          it.slot == part.slot and it.strike.sound == sound and keeps_time(note, at, it.strike)
        }
      }
    }
  }
}

// A strike begins on its note's step, loud enough to hear, and lasts until the note or the week
// is over.
spec fn keeps_time(note: Note, at: Cue, strike: Strike) -> Bool {
  strike.step == note.step % steps_per_bar
    and strike.length == min(note.length, at.bars_left * steps_per_bar - strike.step)
    and 64 <= strike.velocity <= 127
}

pub spec fn is_percussion(strike: Strike) -> Bool {
  strike.sound is :drum(_) | :riser
    and 0 <= strike.step < strike.step + strike.length <= steps_per_bar
}

pub spec fn announces_jumps(song: Song, track: Arrangement, number: Int, added: [Strike]) -> Bool {
  (is_after, is_before) = (jumps_at(song, track, number), jumps_at(song, track, number + 1))
  added.any(strike => strike.sound == :riser) == is_before
    and added.any(strike => strike.sound == :drum(:crash) and strike.step == 0) == is_after
    and (is_before or added.size == if is_after { 1 } else { 0 })
}

// Whether this bar begins a week that measures at least 18 places above the one before.
spec fn jumps_at(song: Song, track: Arrangement, number: Int) -> Bool {
  week = number / song.phrase_bars
  0 < number < song.bars
    and number % song.phrase_bars == 0
    and track.sections[week].level - track.sections[week - 1].level >= 18
}
