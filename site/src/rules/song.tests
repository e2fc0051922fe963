fn trio() -> Song {
  var song = Song { title: "", curve: Curve.flat(50) }
  song.put(Loop { slot: 0, name: "Tune", instrument: :lead })
  song.put(Loop { slot: 1, name: "Beat", instrument: :kit })
  song.put(Loop { slot: 2, name: "Pad", instrument: :pad })
  song
}

test "loops are kept in the order of their roles" {
  var song = trio()
  song.put(Loop { slot: 3, name: "Hats", instrument: :kit })
  song.put(Loop { slot: 1, name: "Kick", instrument: :kit })
  expect song.loops.map(part => part.name) == ["Kick", "Hats", "Pad", "Tune"]
}

test "a rivalry goes both ways, and either side can end it" {
  var song = trio()
  song.set_rivals(0, 2, true)
  expect song.are_rivals(2, 0) and not song.are_rivals(0, 1)
  song.set_rivals(2, 0, false)
  expect not song.are_rivals(0, 2)
}

test "a loop that's removed leaves nothing for the next one in its slot" {
  var song = Song { ..trio(), rivals: [(0, 1), (2, 0), (1, 2)], reserved: 0 }
  song.remove(0)
  expect song.free_slot() == 0
  expect song.rivals == [(1, 2)] and song.reserved is none
}

test "a variation is ticked if its original is reserved or ticked" {
  (original, ticked) = each<(Song, List<Slot>)>(
    (trio(), []),
    (Song { ..trio(), reserved: 0 }, [3]),
    (Song { ..trio(), ticked: [0] }, [0, 3]),
  )

  var song = original
  song.add_variation(copy song.loops[2], 3)
  expect song.ticked == ticked
}

test "crowning a ticked hook ticks no other if none had the crown" {
  var song = Song { ..trio(), ticked: [0] }
  song.reserve(0)
  expect song.reserved == 0 and song.ticked.is_empty()
}
