// Measures how much excitement a loop brings, from how busy it is and how high it lies.
import ./harmony { Key, semitones_per_octave }
import ./instruments { Drum }
import ./loops { Loop }

// Any loop that has a note earns this much, since one more voice is exciting in itself.
const presence = 40

// C1. A loop earns nothing for its register at or below this pitch.
const lowest_register = 24
const points_per_octave = 20

// - `density`: the notes that sound in an average bar, in tenths. A chord counts as three.
// - `register`: their average MIDI pitch.
// - `energy`: the points that the loop adds to any week that it plays in.
pub data Measure { density: Int = 0, register: Int = 0, energy: Int = 0 }

pub fn measure(part: Loop, song_key: Key) -> Measure {
  heights = heights_of(part, song_key)
  if heights.is_empty() { return Measure {} }
  density = heights.size * 10 / part.bars
  register = heights.sum() / heights.size
  lift = max(0, register - lowest_register) * points_per_octave / semitones_per_octave
  Measure { density, register, energy: presence + density + lift }
}

// How high each sound in the loop is, as a MIDI pitch.
fn heights_of(part: Loop, song_key: Key) -> List<Int> {
  if part.role() == :drums { return part.notes.map(note => Drum.all[note.row].register) }
  part.notes.flat_map(note => part.role().pitches(note.row, part.octave, song_key))
}
