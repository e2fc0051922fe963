// The instruments that a loop can be played on, and what each row of its grid sounds.
import bytes { Bytes }
import json { Json }
import ./harmony { Key, degrees_per_octave, semitones_per_octave }

pub table Role | label: Str | rows: Size | lowest_c: Int {
  drums        | "Drums"    | 6          | 0
  bass         | "Bass"     | 15         | 24
  chords       | "Chords"   | 7          | 60
  hook         | "Hook"     | 15         | 60
}

pub table Instrument | label: Str       | role: Role {
  kit                | "Drum machine"   | :drums
  round_bass         | "Round bass"     | :bass
  saw_bass           | "Saw bass"       | :bass
  pad                | "Warm pad"       | :chords
  piano              | "Electric piano" | :chords
  stab               | "Synth stab"     | :chords
  pluck              | "Pluck"          | :hook
  bell               | "Bell"           | :hook
  lead               | "Big lead"       | :hook
}

Instrument is Json, Bytes

// `pitch` is the drum's note in General MIDI, and `register` is about how high it sounds. The
// last two have no row in a loop, since only the arranger plays them.
pub table Drum | label: Str | pitch: Int | register: Int {
  kick         | "Kick"     | 36         | 30
  tom          | "Tom"      | 45         | 45
  snare        | "Snare"    | 38         | 60
  clap         | "Clap"     | 39         | 66
  hat          | "Hat"      | 42         | 84
  open_hat     | "Open hat" | 46         | 84
  crash        | "Crash"    | 49         | 84
  high_tom     | "High tom" | 50         | 52
}

// How many octaves a loop is moved from its role's usual range.
pub type Octave = Int where -1 <= it <= 1

// The MIDI pitches that one row of a grid plays. That's three for a chord, and otherwise one.
pub fn Role.pitches(self, row: Size, octave: Octave, song_key: Key) -> List<Int> {
  base = @lowest_c + octave * semitones_per_octave
  match self {
    :drums => [Drum.all[row].pitch]
    :bass | :hook => [base + song_key.semitones(row)]
    :chords => triad(row).map(degree => base + song_key.semitones(degree))
  }
}

// Every triad is folded into one octave, so that its voices move by small steps between chords.
pub fn triad(root: Size) -> List<Size> {
  [root % degrees_per_octave, (root + 2) % degrees_per_octave, (root + 4) % degrees_per_octave]
}

pub fn Role.row_name(self, row: Size, octave: Octave, song_key: Key) -> Text {
  match self {
    :drums => Drum.all[row].label
    :bass | :hook => harmony.pitch_name(@pitches(row, octave, song_key)[0])
    :chords => song_key.chord_name(row)
  }
}

expect Role.chords.pitches(4, 0, Key {}) == [67, 71, 62]
expect Role.bass.row_name(7, 0, Key { tonic: 9, scale: :minor }) == "A1"
expect Role.hook.row_name(2, 1, Key { scale: :minor }) == "E♭5"
expect Role.drums.pitches(2, 1, Key { tonic: 4 }) == [38]
