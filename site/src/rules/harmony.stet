// Notes are written as degrees of the song's scale, so every loop is in key with every other.
import bytes { Bytes }
import json { Json }

pub const degrees_per_octave = 7
pub const semitones_per_octave = 12

pub const note_names: List<Text> = ["C", "C♯", "D", "E♭", "E", "F", "F♯", "G", "A♭", "A", "B♭", "B"]

// A note's place in `note_names`.
pub type PitchClass = Int where 0 <= it < semitones_per_octave

pub type Scale = major | minor | dorian | mixolydian
Scale is Json, Bytes

table intervals(scale: Scale) -> [Int; 7] {
  :major      => [0, 2, 4, 5, 7, 9, 11]
  :minor      => [0, 2, 3, 5, 7, 8, 10]
  :dorian     => [0, 2, 3, 5, 7, 9, 10]
  :mixolydian => [0, 2, 4, 5, 7, 9, 10]
}

pub data Key is Json, Bytes { tonic: PitchClass = 0, scale: Scale = :major }

// How many semitones a degree is above C, where degree 0 is the tonic.
pub fn Key.semitones(self, degree: Size) -> Int {
  // The keys from G up start below C, so that no key takes an instrument far from its range.
  tonic = if @tonic >= 7 { @tonic - semitones_per_octave } else { @tonic }
  octave = degree / degrees_per_octave
  tonic + octave * semitones_per_octave + intervals(@scale)[degree % degrees_per_octave]
}

// The name of the triad on a degree, such as "Am".
pub fn Key.chord_name(self, degree: Size) -> Text {
  root = @semitones(degree)
  quality = match (@semitones(degree + 2) - root, @semitones(degree + 4) - root) {
    (3, 6) => "dim"
    (3, _) => "m"
    else => ""
  }

  "{note_names[root.floor_mod(semitones_per_octave)]}{quality}"
}

// The name of a MIDI pitch, where 60 is "C4".
pub fn pitch_name(pitch: Int) -> Text {
  "{note_names[pitch.floor_mod(semitones_per_octave)]}{pitch / semitones_per_octave - 1}"
}

expect pitch_name(60) == "C4" and pitch_name(69) == "A4" and pitch_name(35) == "B1"

test "the chords of A minor have their usual names" {
  a_minor = Key { tonic: 9, scale: :minor }
  names = List.filled_by(7, degree => a_minor.chord_name(degree))
  expect names == ["Am", "Bdim", "C", "Dm", "Em", "F", "G"]
}
