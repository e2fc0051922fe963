fn trio() -> Song {
  var song = Song { title: "", curve: Curve.flat(50) }
  song.put(Loop { slot: 0, name: "Tune", instrument: :lead })
  song.put(Loop { slot: 1, name: "Beat", instrument: :kit })
  song.put(Loop { slot: 2, name: "Pad", instrument: :pad })
  song
}

test "loops are kept in the order of their roles" {
  var song = trio()
  song.put(Loop { slot: 3, name: "Hats", instrument: :kit })
  song.put(Loop { slot: 1, name: "Kick", instrument: :kit })
  expect song.loops.map(part => part.name) == ["Kick", "Hats", "Pad", "Tune"]
}

test "a rivalry goes both ways, and either side can end it" {
  var song = trio()
  song.set_rivals(0, 2, true)
  expect song.are_rivals(2, 0) and not song.are_rivals(0, 1)
  song.set_rivals(2, 0, false)
  expect not song.are_rivals(0, 2)
}

test "a loop that's removed leaves nothing for the next one in its slot" {
  var song = Song { ..trio(), rivals: [(0, 1), (2, 0), (1, 2)], crowned: 0 }
  song.remove(0)
  expect song.free_slot() == 0
  expect song.rivals == [(1, 2)] and song.crowned is none
}

test "a variation is ticked if its original is crowned or ticked" {
  (original, ticked) = each<(Song, List<Slot>)>(
    (trio(), []),
    (Song { ..trio(), crowned: 0 }, [3]),
    (Song { ..trio(), ticked: [0] }, [0, 3]),
  )

  var song = original
  song.add_variation(copy song.loops[2], 3)
  expect song.ticked == ticked
}

test "crowning a ticked hook ticks no other if none had the crown" {
  var song = Song { ..trio(), ticked: [0] }
  song.crown(0)
  expect song.crowned == 0 and song.ticked.is_empty()
}

// A loop's marks as its lane would show them, with "P" for a pin and "x" for one that keeps it out.
fn lane_of(song: Song, slot: Slot) -> Text {
  List
    .filled_by(song.bars.ceil_div(song.phrase_bars), week => match song.mark_at(slot, week) {
      some(:pinned) => "P"
      some(:kept_out) => "x"
      none => "."
    })
    .join("")
}

test "a mark replaces the one in its cell, and is the newest" {
  var song = Song { ..trio(), bars: 8 }
  for slot in 0..3 { song.set_mark(slot, 1, :pinned) }
  song.set_mark(0, 1, :kept_out)
  song.set_mark(2, 1, none)
  expect song.marks.map(mark => mark.slot) == [1, 0]
  expect [0, 1, 2].map(slot => lane_of(song, slot)) == [".x", ".P", ".."]
}

test "an eight-bar week has the mark of its first four bars, and marking it covers all eight" {
  var song = Song { ..trio(), bars: 32 }
  for week in [0, 1, 3, 5, 6] { song.set_mark(0, week, :kept_out) }
  song.phrase_bars = 8
  expect lane_of(song, 0) == "x..x"
  song.set_mark(0, 0, none)
  song.set_mark(0, 1, :pinned)
  song.phrase_bars = 4
  expect lane_of(song, 0) == "..PP.xx."
}

test "marks beyond the song's end come back, even if its short last week was marked meanwhile" {
  var song = Song { ..trio(), bars: 24 }
  for week in 3..6 { song.set_mark(0, week, :kept_out) }
  (bars, expected) = each((12, "..Pxxx"), (13, "..PPxx"))
  song = Song { ..song, bars, phrase_bars: 8 }
  song.set_mark(0, 1, :pinned)
  song.set_mark(0, 2, none)
  expect lane_of(Song { ..song, bars: 24, phrase_bars: 4 }, 0) == expected
}

test "a removed loop takes its marks with it, and a variation has none" {
  var song = Song { ..trio(), bars: 8 }
  for slot in 0..2 { song.set_mark(slot, 0, :pinned) }
  song.remove(0)
  song.add_variation(copy song.loops[0], 0)
  expect lane_of(song, 0) == ".." and lane_of(song, 1) == "P."
}
