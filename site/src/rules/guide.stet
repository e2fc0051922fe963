// Shows which notes go with the song's chords, for someone who's writing a bass line or a hook.
import ./harmony { degrees_per_octave }
import ./instruments { triad }
import ./loops { Loop, Note }
import ./song { Song }

// The stretches of a loop's grid that belong to the chord of the moment. The chords are those of
// the first loop that it could play with, and that comes round at least as often as it does.
pub fn chord_tones(song: Song, part: Loop) -> List<Note> {
  if part.role() is :drums | :chords { return [] }
  backing = song.loops.first_where(other => {
    other.role() == :chords
      and other.has_notes()
      and other.bars <= part.bars
      and not song.are_rivals(part.slot, other.slot)
  }) else return []

  var tones = List<Note>()
  for chord in backing.resized(part.bars).notes {
    for row in 0..part.role().rows {
      if triad(chord.row).has(row % degrees_per_octave) { tones.push(Note { ..chord, row }) }
    }
  }

  tones
}
