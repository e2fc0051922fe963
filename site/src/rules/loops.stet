// A loop is a few bars of notes on a grid of sixteenths. `loop` is a keyword, so a value of this
// type is called a `part` throughout.
import bytes { Bytes }
import json { Json }
import ./instruments { Instrument, Octave, Role }

pub const steps_per_beat = 4
pub const steps_per_bar = 16
pub const max_loops = 10
pub const max_name_bytes = 160

// In steps. Every loop comes round a whole number of times in this many.
const longest_loop = 4 * steps_per_bar

// A loop's number within its song.
pub type Slot = Int where 0 <= it < max_loops

pub type Name = Text where it.size <= max_name_bytes
pub type LoopBars = Int where it == 1 or it == 2 or it == 4

// Tidies what someone has typed as a name. It's none if they left it blank.
pub fn to_name(typed: Str) -> Name? {
  if typed.is_blank() { none } else { Name.of(typed.trim().first_bytes(max_name_bytes)) }
}

// `row` counts from the bottom of the grid. `step` and `length` are in sixteenths.
pub data Note is Json, Bytes { row: Size, step: Size, length: Size = 1 } where length >= 1

pub fn Note.end(self) -> Int { @step + @length }

pub fn Note.overlaps(self, other: Note) -> Bool {
  @row == other.row and @step < other.end() and other.step < @end()
}

pub data Loop is Json, Bytes {
  key slot: Slot,
  name: Name,
  instrument: Instrument,
  bars: LoopBars = 1,
  octave: Octave = 0,
  notes: List<Note> = [],
} where notes.all(note => note.row < instrument.role.rows and note.end() <= bars * steps_per_bar)

pub fn Loop.role(self) -> Role { @instrument.role }

pub fn Loop.steps(self) -> Size { @bars * steps_per_bar }

pub fn Loop.has_notes(self) -> Bool { not @notes.is_empty() }

// Which of its own bars a loop begins a week with. That's its first, unless the week is so short
// that it would be over before the loop's first note.
pub fn Loop.entry_bar(self, week_bars: Int) -> Size {
  spec is_in_time = any note in @notes { note.step < week_bars * steps_per_bar }
  claim if is_in_time or @notes.is_empty() {
    result == 0
  } else {
    every note in @notes { note.step / steps_per_bar >= result }
      and any note in @notes { note.step / steps_per_bar == result }
  }

  first_note = @notes.min_by(note => note.step) else return 0
  rests = first_note.step / steps_per_bar
  if rests < week_bars { 0 } else { rests }
}

// One edit can rename a loop or rewrite it, but can't do both.
pub fn Loop.is_edit_of(self, earlier: Loop) -> Bool {
  @slot == earlier.slot
    and @role() == earlier.role()
    and (@name == earlier.name or @notes == earlier.notes)
}

// Two loops have the same tune if, as they go round, they strike the same rows on the same steps.
// A listener would know it on another sound, in another octave, or with its notes held longer.
pub spec fn is_same_tune(one: Loop, other: Loop) -> Bool {
  one.role() == other.role() and every row: Size {
    every step in 0..64 { begins_note(one, row, step) == begins_note(other, row, step) }
  }
}

spec fn begins_note(part: Loop, row: Int, step: Int) -> Bool {
  any note in part.notes { note.row == row and note.step == step % (part.bars * 16) }
}

// The arranger asks this of every loop in every week, so it can't search for each note in turn.
pub fn Loop.has_tune_of(self, other: Loop) -> Bool {
  claim result == is_same_tune(self, other)

  if @role() != other.role() { return false }
  (own, others) = (@rows_struck(), other.rows_struck())
  for step in 0..longest_loop {
    if own[step % @steps()] != others[step % other.steps()] { return false }
  }

  true
}

// For each of the loop's steps, the rows where a note begins. Bit n stands for row n.
fn Loop.rows_struck(self) -> List<u16> {
  claim result.size == @steps()
  claim every step, rows in result {
    every row in 0..16 {
      ((rows >> row) & 1 == 1) == any note in @notes { note.row == row and note.step == step }
    }
  }

  var struck = List.filled(@steps(), u16(0))
  for note in @notes { struck[note.step] |= u16(1) << note.row }
  struck
}

pub fn Loop.note_at(self, row: Size, step: Size) -> Note? {
  @notes.first_where(note => note.overlaps(Note { row, step }))
}

// Writes a note, in place of any that it overlaps.
pub fn Loop.write(edit self, note: Note) {
  require note.row < @role().rows and note.end() <= @steps()

  @erase(note)
  @notes.push(note)
}

// Removes every note that overlaps `span`.
pub fn Loop.erase(edit self, span: Note) { @notes.retain(note => not note.overlaps(span)) }

// The loop after a drag along one row. A drag that starts on a note erases. Any other lays down a
// run of drum hits or one long note, and a click writes a note of up to `usual_length`.
pub fn Loop.brushed(self, row: Size, from: Size, to: Size, usual_length: Size) -> Loop {
  span = Note { row, step: min(from, to), length: (to - from).abs() + 1 }
  var part = self
  if @note_at(row, from) is not none {
    part.erase(span)
  } else if @role() == :drums {
    for step in span.step..span.end() { part.write(Note { row, step }) }
  } else if from == to {
    part.write(Note { ..span, length: min(usual_length, @room_at(row, from)) })
  } else {
    part.write(span)
  }

  part
}

// The loop with one of its notes made longer or shorter, as far as there's room. A drum's hit has
// no length to change.
pub fn Loop.stretched(self, note: Note, change: Int) -> Loop {
  length = (note.length + change).clamp(1, @room_at(note.row, note.step))
  var part = self
  if @role() != :drums and length != note.length { part.write(Note { ..note, length }) }
  part
}

// How many steps there are until the row's next note, or the end of the loop.
fn Loop.room_at(self, row: Size, step: Size) -> Size {
  later = @notes.filter(note => note.row == row and note.step > step)
  (later.map(note => note.step).min() else @steps()) - step
}

// A loop that grows repeats itself to fill the new bars, and one that shrinks is cut short.
pub fn Loop.resized(self, bars: LoopBars) -> Loop {
  steps = bars * steps_per_bar
  var notes = List<Note>()
  for repeat in 0..bars.ceil_div(@bars) {
    for note in @notes {
      step = note.step + repeat * @steps()
      if step < steps {
        notes.push(Note { ..note, step, length: min(note.length, steps - step) })
      }
    }
  }

  Loop { ..self, bars, notes }
}
