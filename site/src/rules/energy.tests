import ./instruments { Instrument }
import ./loops { Note }

fn playing(instrument: Instrument, rows: [Size]) -> Loop {
  notes = List.filled_by(rows.size, step => Note { row: rows[step], step })
  Loop { slot: 0, name: "", instrument, bars: 2, notes }
}

test "a loop with no notes has no energy" {
  expect measure(playing(:lead, []), Key {}) == Measure {}
}

test "a melody is measured by its notes to the bar and their average pitch" {
  // C4, C5 and C6 average C5, which is four octaves above C1.
  expect measure(playing(:lead, [0, 7, 14]), Key {})
    == Measure { density: 15, register: 72, energy: 40 + 15 + 80 }
}

test "a chord counts as three notes" {
  expect measure(playing(:pad, [0]), Key {}) == Measure { density: 15, register: 63, energy: 120 }
}

test "drums are measured by how high they sound" {
  expect measure(playing(:kit, [0, 4]), Key {})
    == Measure { density: 10, register: 57, energy: 105 }
}

test "a loop gains energy by being busier, and by being higher" {
  plain = playing(:saw_bass, [7, 7])
  energy = measure(plain, Key {}).energy
  expect measure(playing(:saw_bass, [7, 7, 7]), Key {}).energy > energy
  expect measure(Loop { ..plain, octave: 1 }, Key {}).energy > energy
}
