// Swing makes the second and fourth sixteenth of every beat late.
import bytes { Bytes }
import json { Json }

// Notes are written in steps, and are played in ticks, which are fine enough for every swing.
pub const ticks_per_step = 24

pub table Swing | label: Str | ticks_late: Int {
  off           | "Off"      | 0
  light         | "Light"    | 4
  medium        | "Medium"   | 8
  hard          | "Hard"     | 12
}

Swing is Json, Bytes

// The tick on which the notes of a step begin. Both count from the start of the score.
pub fn Swing.start_of(self, step: Size) -> Int {
  claim result == step * ticks_per_step + lateness(self, step)

  step * ticks_per_step + if step % 2 == 1 { @ticks_late } else { 0 }
}

// How many ticks late a step is, in the words of README.md.
pub spec fn lateness(swing: Swing, step: Int) -> Int {
  if step % 4 == 0 or step % 4 == 2 { return 0 }
  match swing {
    :off => 0
    :light => ticks_per_step / 6
    :medium => ticks_per_step / 3
    :hard => ticks_per_step / 2
  }
}
