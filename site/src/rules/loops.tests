fn bass_line(take notes: List<Note>) -> Loop {
  Loop { slot: 0, name: "Bass", instrument: :round_bass, bars: 2, notes }
}

test "a note replaces those that it overlaps, and leaves its neighbors" {
  var part = bass_line([
    Note { row: 0, step: 0, length: 2 },
    Note { row: 0, step: 3 },
    Note { row: 1, step: 3 },
    Note { row: 0, step: 6 },
  ])
  part.write(Note { row: 0, step: 2, length: 4 })
  expect part.notes.map(note => (note.row, note.step)) == [(0, 0), (1, 3), (0, 6), (0, 2)]
  expect part.note_at(0, 5) == Note { row: 0, step: 2, length: 4 }
  expect part.note_at(1, 5) is none
}

test "a loop that grows repeats itself" {
  part = bass_line([Note { row: 0, step: 20 }])
  expect part.resized(4).notes.map(note => note.step) == [20, 52]
}

test "a loop that shrinks is cut short" {
  part = bass_line([Note { row: 0, step: 12, length: 8 }, Note { row: 1, step: 16 }])
  expect part.resized(1).notes == [Note { row: 0, step: 12, length: 4 }]
}

test "a click's note stops short of the next one, but a drag's takes its place" {
  part = bass_line([Note { row: 0, step: 6 }])
  expect part.brushed(0, 4, 4, 8).notes
    == [Note { row: 0, step: 6 }, Note { row: 0, step: 4, length: 2 }]
  expect part.brushed(0, 9, 4, 8).notes == [Note { row: 0, step: 4, length: 6 }]
}

test "a tune is its rows and steps, however long the loop or its notes are" {
  part = bass_line([Note { row: 0, step: 0 }, Note { row: 2, step: 20 }])
  held = [Note { row: 2, step: 20, length: 8 }, Note { row: 0, step: 0, length: 4 }]
  expect part.has_tune_of(part.resized(4)) and part.has_tune_of(bass_line(held))
  expect not part.has_tune_of(part.resized(1)) and not part.resized(1).has_tune_of(part)
  expect not part.has_tune_of(Loop { ..part, instrument: :lead })
}

test "a note that's stretched stops at the next one, and a drum's hit stays as it is" {
  (first, next) = (Note { row: 0, step: 4 }, Note { row: 0, step: 6 })
  part = bass_line([first, next])
  expect part.stretched(first, 5).notes == [next, Note { ..first, length: 2 }]
  expect part.stretched(first, -1) == part
  beat = Loop { ..part, instrument: :kit }
  expect beat.stretched(first, 1) == beat
}
