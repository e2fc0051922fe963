// What each loop should play, worked out slowly from README.md and the usual facts of music. It's
// given the arrangement, and shares no other code or table with the score that it checks.
import ./arrangement { Arrangement }
import ./harmony { Key }
import ./loops { Loop }
import ./song { Song }

// `start` and `end` are in sixteenths from the start of the song, or in sixths of one once they've
// been swung. `pitch` is MIDI's.
pub data Heard { start: Int, pitch: Int, end: Int, velocity: Int }
Heard is Ordered

pub fn notes_of(song: Song, track: Arrangement, part: Loop) -> List<Heard> {
  var heard = List<Heard>()
  for week, section in track.sections {
    if not section.mix.has(part.slot) { continue }
    first = week * song.phrase_bars * 16
    last = min(first + song.phrase_bars * 16, song.bars * 16)

    // A loop that wouldn't be heard in a short week skips the empty bars that it begins with.
    var skipped = 0
    if part.has_notes() and part.notes.all(note => first + note.step >= last) {
      while part.notes.all(note => note.step >= skipped + 16) { skipped += 16 }
    }

    for note in part.notes {
      var start = first + note.step - skipped
      while start < last {
        velocity = [110, 84, 100, 84][start % 4]
        for pitch in pitches(part, note.row, song.home_key) {
          heard.push(Heard { start, pitch, end: min(start + note.length, last), velocity })
        }

        start += part.bars * 16
      }
    }
  }

  heard.sorted()
}

// When the written notes are played, in sixths of a sixteenth.
pub fn swung(song: Song, written: [Heard]) -> List<Heard> {
  sixths = match song.swing {
    :off => 0
    :light => 1
    :medium => 2
    :hard => 3
  }

  written.map(note => {
    late = [0, sixths, 0, sixths][note.start % 4]
    ends_week = note.end % (song.phrase_bars * 16) == 0 or note.end == song.bars * 16
    Heard {
      ..note,
      start: note.start * 6 + late,
      end: note.end * 6 + if ends_week { 0 } else { late },
    }
  })
}

fn pitches(part: Loop, row: Int, song_key: Key) -> List<Int> {
  tonic = [0, 1, 2, 3, 4, 5, 6, -5, -4, -3, -2, -1][song_key.tonic] + 12 * part.octave
  match part.instrument {
    :kit => [[36, 45, 38, 39, 42, 46][row]]
    :round_bass | :saw_bass => [24 + tonic + climb(song_key, row)]
    :pluck | :bell | :lead => [60 + tonic + climb(song_key, row)]
    :pad | :piano | :stab => [0, 2, 4].map(up => 60 + tonic + climb(song_key, (row + up) % 7))
  }
}

// Each scale is the major one's pattern of tones and semitones, begun at a different place.
fn climb(song_key: Key, degrees: Int) -> Int {
  mode = match song_key.scale {
    :major => 0
    :dorian => 1
    :mixolydian => 4
    :minor => 5
  }

  var semitones = 0
  for degree in 0..degrees { semitones += [2, 2, 1, 2, 2, 2, 1][(mode + degree) % 7] }
  semitones
}
