import ./loops { Loop }
import ./marks { MarkKind }
import ./samples { quintet }

// The marks are given in order, all in one week. The peak is the second week of three.
fn ruling_on(take song: Song, week: Size, marks: [(Slot, MarkKind)]) -> Ruling {
  for (slot, kind) in marks { song.set_mark(slot, week, kind) }
  Ruling.all(song)[week]
}

fn hill() -> Song { quintet([30, 96, 60]) }

fn reasons(ruling: Ruling) -> List<(Slot, Reason)> {
  ruling.set_aside.map(it => (it.mark.slot, it.reason))
}

test "a pin on a loop with no notes is set aside, and doesn't outrank its rival's" {
  var song = hill()
  song.loops[4].notes.clear()
  week = each(0..3)
  ruling = ruling_on(song, week, [(3, :pinned), (4, :pinned)])
  expect reasons(ruling) == [(4, :no_notes)] and ruling.pinned == Mix.silence().plus(3)
  expect ruling_on(song, week, [(4, :kept_out)]) == Ruling { kept_out: Mix.silence().plus(4) }
}

test "a pin on a crowned hook, a ticked one or a copy is set aside only before the peak" {
  var song = Song { ..hill(), rivals: [], ticked: [3] }
  song.loops.push(Loop { ..song.loops[4], slot: 5 })
  slot: Slot = each(3, 4, 5)
  expect reasons(ruling_on(song, 0, [(slot, :pinned)])) == [(slot, :has_to_wait)]
  expect reasons(ruling_on(song, 0, [(slot, :kept_out)])).is_empty()
  expect ruling_on(song, each(1, 2), [(slot, :pinned)])
    == Ruling { pinned: Mix.silence().plus(slot) }
}

test "the crowned hook can't be kept from the peak, but can from a later week" {
  marks: List<(Slot, MarkKind)> = [(4, :kept_out), (3, :pinned)]
  expect reasons(ruling_on(hill(), 1, marks)) == [(3, :crowned_rival(4)), (4, :is_crowned)]
  expect reasons(ruling_on(hill(), 2, marks)).is_empty()
}

test "a pin that's set aside outranks no other, so both ends of a chain of rivals can play" {
  song = Song { ..hill(), rivals: [(0, 1), (1, 2)] }
  ruling = ruling_on(song, 0, [(0, :pinned), (1, :pinned), (2, :pinned)])
  expect reasons(ruling) == [(1, :newer_rival(2))]
  expect ruling.pinned == Mix.silence().plus(0).plus(2)
  expect reasons(ruling_on(song, 0, [(0, :pinned), (2, :pinned), (1, :pinned)]))
    == [(2, :newer_rival(1)), (0, :newer_rival(1))]
}

test "a mark beyond the song's end, or late in an eight-bar week, is neither obeyed nor set aside" {
  var song = quintet([30, 30, 96, 60, 60, 60])
  for week in [1, 4] { song.set_mark(4, week, :pinned) }
  expect Ruling.all(Song { ..song, bars: 16, phrase_bars: 8 }) == [Ruling {}, Ruling {}]
}
