// A short way to write loops in the source, for the starter kits and for tests.
import ./loops { Note }

// Reads a drum pattern for each row, starting with the kick's. An "x" is a hit.
pub fn hits(rows: [Str]) -> List<Note> {
  var notes = List<Note>()
  for row, pattern in rows {
    for step, symbol in pattern.replace(" ", "").bytes {
      if symbol == 'x' { notes.push(Note { row, step }) }
    }
  }

  notes
}

// Reads a line of notes, with a symbol for each sixteenth. A hexadecimal digit is a note on that
// row, "-" holds the note before it, and "." is a rest. Spaces are only there for the eye.
pub fn line(pattern: Str) -> List<Note> {
  var notes = List<Note>()
  for step, symbol in pattern.replace(" ", "").bytes {
    if symbol == '-' { notes[notes.size - 1].length += 1 }
    if symbol.to_digit(16) is some(row) { notes.push(Note { row, step }) }
  }

  notes
}

expect hits(["x.", "", ". x"]) == [Note { row: 0, step: 0 }, Note { row: 2, step: 1 }]
expect line("2-- .a") == [Note { row: 2, step: 0, length: 3 }, Note { row: 10, step: 4 }]
